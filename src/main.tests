// These tests run the real main against two fake servers, on a simulated machine. They cover the
// command line and what's published. Those in runs/ cover the rest, with the helpers from here.
import file_details
import server/scenarios {
  Behavior, Peers, main_host, peer_address, read_file, run_command, set_peer_behavior, write_file,
}
import ./test_helpers/fake_servers { FakeServers }
import ./test_helpers/records { only_page }

with scenarios
with Peers = FakeServers.new()

pub fn with_servers(scene: fn()) {
  variables: [Str] = [
    "MODERATION_URL={peer_address("moderation")}",
    "MODERATION_TOKEN=moderation-placeholder",
    "APPEALS_URL={peer_address("appeals")}",
    "APPEALS_TOKEN=appeals-placeholder",
  ]
  scenarios.run(main, autostart: false, settings: variables, scene)
}

fn without_settings(scene: fn()) { scenarios.run(main, autostart: false, scene) }

// The servers list just these complaints, and no appeals.
pub fn with_complaints(records: [Text], scene: fn()) {
  with_servers(() => {
    set_peer_behavior("moderation", Behavior { body: only_page(records) })
    set_peer_behavior("appeals", Behavior { body: only_page([]) })
    scene()
  })
}

pub const command = "2026-Q4 --cutoff 2027-01-07T00:00:00Z --public table.csv --private why.csv"

pub fn either_way() -> Text { each("{command}", "{command} --subtotals") }

pub const expected_table = """
  \u{feff}quarter,cutoff,reason,decision,North,South,total
  2026-Q4,2027-01-07T00:00:00Z,spam,upheld,hidden,hidden,10
  2026-Q4,2027-01-07T00:00:00Z,spam,dismissed,hidden,hidden,6
  2026-Q4,2027-01-07T00:00:00Z,spam,undecided,0,0,0
  2026-Q4,2027-01-07T00:00:00Z,total,all,6,10,16

  """

pub const expected_explanation = """
  \u{feff}quarter,cutoff,reason,decision,region,count,why hidden
  2026-Q4,2027-01-07T00:00:00Z,spam,upheld,North,5,{protects}
  2026-Q4,2027-01-07T00:00:00Z,spam,upheld,South,5,{protects}
  2026-Q4,2027-01-07T00:00:00Z,spam,dismissed,North,1,fewer than 5 cases
  2026-Q4,2027-01-07T00:00:00Z,spam,dismissed,South,5,{protects}

  """
const protects = "protects the small count at spam / dismissed / North"

pub fn expect_published() {
  expect read_file("table.csv") == expected_table
  expect read_file("why.csv") == expected_explanation
}

pub fn expect_refused(arguments: Str, exit_code: Int, message: Str, detail: Str = "") {
  run = run_command(arguments)
  expect run.exit_code == exit_code and run.stderr.contains(message) and run.stderr.contains(detail)
  expect read_file("table.csv") is none and read_file("why.csv") is none
}

pub fn mode_of(file: Path) -> Int? {
  main_host().run_function(() => file_details.metadata(file, follow: true)?.mode)
}

pub fn set_mode(file: Path, mode: Int) {
  main_host().run_function(() => file_details.chmod(file, mode))
}

// ## What's published

test "it joins every page of both servers" {
  with_servers(() => {
    expect run_command(command) == scenarios.CommandResult {}
    expect_published()
  })
}

test "--subtotals adds totals by reason and by decision, and explains those that it hides" {
  with_servers(() => {
    expect run_command(each("{command} --subtotals", "--subtotals {command}"))
      == scenarios.CommandResult {}
    expect read_file("table.csv") == """
      \u{feff}quarter,cutoff,reason,decision,North,South,total
      2026-Q4,2027-01-07T00:00:00Z,spam,upheld,hidden,hidden,10
      2026-Q4,2027-01-07T00:00:00Z,spam,dismissed,hidden,hidden,6
      2026-Q4,2027-01-07T00:00:00Z,spam,undecided,0,0,0
      2026-Q4,2027-01-07T00:00:00Z,spam,all,6,10,16
      2026-Q4,2027-01-07T00:00:00Z,total,upheld,hidden,hidden,10
      2026-Q4,2027-01-07T00:00:00Z,total,dismissed,hidden,hidden,6
      2026-Q4,2027-01-07T00:00:00Z,total,undecided,0,0,0
      2026-Q4,2027-01-07T00:00:00Z,total,all,6,10,16

      """
    why = "protects the small count at total / dismissed / North"
    expect read_file("why.csv") == """
      \u{feff}quarter,cutoff,reason,decision,region,count,why hidden
      2026-Q4,2027-01-07T00:00:00Z,spam,upheld,North,5,{why}
      2026-Q4,2027-01-07T00:00:00Z,spam,upheld,South,5,{why}
      2026-Q4,2027-01-07T00:00:00Z,spam,dismissed,North,1,fewer than 5 cases
      2026-Q4,2027-01-07T00:00:00Z,spam,dismissed,South,5,{why}
      2026-Q4,2027-01-07T00:00:00Z,total,upheld,North,5,{why}
      2026-Q4,2027-01-07T00:00:00Z,total,upheld,South,5,{why}
      2026-Q4,2027-01-07T00:00:00Z,total,dismissed,North,1,fewer than 5 cases
      2026-Q4,2027-01-07T00:00:00Z,total,dismissed,South,5,{why}

      """
  })
}

test "--percent adds a column to the table, and nothing to the explanation" {
  with_servers(() => {
    expect run_command(each("{command} --percent", "--percent {command}"))
      == scenarios.CommandResult {}
    expect read_file("table.csv") == """
      \u{feff}quarter,cutoff,reason,decision,North,South,total,percent
      2026-Q4,2027-01-07T00:00:00Z,spam,upheld,hidden,hidden,10,62.5
      2026-Q4,2027-01-07T00:00:00Z,spam,dismissed,hidden,hidden,6,37.5
      2026-Q4,2027-01-07T00:00:00Z,spam,undecided,0,0,0,0.0
      2026-Q4,2027-01-07T00:00:00Z,total,all,6,10,16,100.0

      """
    expect read_file("why.csv") == expected_explanation
  })
}

test "--percent works with --subtotals" {
  with_servers(() => {
    expect run_command("--percent {command} --subtotals") == scenarios.CommandResult {}
    expect read_file("table.csv") is some(saved)
      and saved.contains("spam,all,6,10,16,100.0\n")
      and saved.contains("total,upheld,hidden,hidden,10,62.5\n")
  })
}

test "a higher threshold hides more" {
  with_servers(() => {
    expect run_command("{command} --threshold 7").exit_code == 0
    expect read_file("table.csv") is some(saved) and saved.contains("total,all,hidden,hidden,16")
    expect read_file("why.csv") is some(why)
      and why.contains("total,all,North,6,fewer than 7 cases")
  })
}

test "a later cutoff counts a reversal at that very moment, and is written in UTC" {
  with_servers(() => {
    expect run_command(command.replace("07T00:00:00Z", "08T01:00:00+01:00")).exit_code == 0
    expect read_file("why.csv") is some(why)
      and why.contains("2026-Q4,2027-01-08T00:00:00Z,spam,dismissed,North,2,fewer than 5 cases")
  })
}

test "another quarter has none of these cases" {
  with_servers(() => {
    expect run_command(command.replace("Q4", "Q3")).exit_code == 0
    expect read_file("table.csv") is some(saved)
      and saved.lines()[1..] == ["2026-Q3,2027-01-07T00:00:00Z,total,all,0"]
  })
}

// ## Starting

fn with_cutoff(cutoff: Str) -> Text { command.replace("2027-01-07T00:00:00Z", cutoff) }

// A run that can't start saves nothing, and leaves an earlier explanation alone.
fn expect_no_start(arguments: Str, message: Str) {
  expect_refused(arguments, 2, message)

  write_file("why.csv", "an earlier explanation\n")
  set_mode("why.csv", 0o644)
  run = run_command(arguments)
  expect run.exit_code == 2 and run.stdout == "" and run.stderr.contains(message)
  expect read_file("why.csv") == "an earlier explanation\n" and mode_of("why.csv") == 0o644
}

test "a wrong command line is refused, with the settings or without" {
  (wrong, message) = each(
    (command.replace("Q4", "Q5"), "QUARTER must be a quarter, such as 2026-Q4"),
    (with_cutoff("yesterday"), "--cutoff"),
    (with_cutoff("2027-01-07"), "--cutoff"),
    (with_cutoff("2026-12-31T00:00:00Z"), "before the end of the quarter"),
    (with_cutoff("2026-12-31T23:59:59Z"), "before the end of the quarter"),
    (with_cutoff("2027-01-01T00:30:00+01:00"), "before the end of the quarter"),
    (command.replace("table.csv", "-"), "--public"),
    (command.replace("table.csv", "why.csv"), "separate"),
    (command.replace(" --private why.csv", ""), "--private"),
    ("{command} --threshold 1", "--threshold"),
    ("{command} --threshold 2", "--threshold"),
    ("{command} --threshold 4.5", "--threshold"),
    ("{command} --subtotals yes", "arguments"),
    ("{command} --percent 1", "arguments"),
    ("{command} --percent=yes", "value"),
  )

  // The same mistakes are refused beside either flag, unless they already have it.
  flag = each("", "--subtotals", "--percent")
  arguments = if wrong.contains(flag) { wrong } else { "{wrong} {flag}" }
  if each(true, false) {
    with_servers(() => expect_no_start(arguments, message))
  } else {
    without_settings(() => expect_no_start(arguments, message))
  }
}

test "a right command line gets as far as naming a missing setting" {
  arguments = each(
    "{command}",
    with_cutoff("2026-12-31T19:00:00-05:00"),
    "{command} --threshold 3",
    "{command} --subtotals",
    "--subtotals {command}",
    "{command} --percent",
    "--percent {command} --subtotals",
    "{command} --threshold 10 --subtotals --percent",
  )
  without_settings(() => expect_no_start(arguments, "MODERATION_URL"))
}
