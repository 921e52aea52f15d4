// These tests run the real main against two fake servers, on a simulated machine.
import csv
import file_details
import io
import server/scenarios {
  Behavior, Peers, check_concurrent, main_host, peer_address, read_file, run_command, write_file,
  set_peer, set_peer_behavior,
}
import ./cases { Decision }
import ./test_helpers/fake_servers { FakeServers, Flaw }
import ./test_helpers/records { Group, complaint, complaints_in, group, merge, only_page, reversal }

with scenarios

with Peers = FakeServers.new()

fn with_servers(scene: fn()) {
  variables: [Str] = [
    "MODERATION_URL={peer_address("moderation")}",
    "MODERATION_TOKEN=moderation-placeholder",
    "APPEALS_URL={peer_address("appeals")}",
    "APPEALS_TOKEN=appeals-placeholder",
  ]
  scenarios.run(main, autostart: false, settings: variables, scene)
}

// The servers list just these complaints, and no appeals.
fn with_complaints(records: [Text], scene: fn()) {
  with_servers(() => {
    set_peer_behavior("moderation", Behavior { body: only_page(records) })
    set_peer_behavior("appeals", Behavior { body: only_page([]) })
    scene()
  })
}

const command = "2026-Q4 --cutoff 2027-01-07T00:00:00Z --public table.csv --private why.csv"

fn either_way() -> Text { each("{command}", "{command} --subtotals") }

const expected_table = """
  \u{feff}quarter,cutoff,reason,decision,North,South,total
  2026-Q4,2027-01-07T00:00:00Z,spam,upheld,hidden,hidden,10
  2026-Q4,2027-01-07T00:00:00Z,spam,dismissed,hidden,hidden,6
  2026-Q4,2027-01-07T00:00:00Z,spam,undecided,0,0,0
  2026-Q4,2027-01-07T00:00:00Z,total,all,6,10,16

  """

const expected_explanation = """
  \u{feff}quarter,cutoff,reason,decision,region,count,why hidden
  2026-Q4,2027-01-07T00:00:00Z,spam,upheld,North,5,{protects}
  2026-Q4,2027-01-07T00:00:00Z,spam,upheld,South,5,{protects}
  2026-Q4,2027-01-07T00:00:00Z,spam,dismissed,North,1,fewer than 5 cases
  2026-Q4,2027-01-07T00:00:00Z,spam,dismissed,South,5,{protects}

  """
const protects = "protects the small count at spam / dismissed / North"

fn expect_published() {
  expect read_file("table.csv") == expected_table
  expect read_file("why.csv") == expected_explanation
}

fn expect_refused(arguments: Str, exit_code: Int, message: Str, detail: Str = "") {
  run = run_command(arguments)
  expect run.exit_code == exit_code and run.stderr.contains(message) and run.stderr.contains(detail)
  expect read_file("table.csv") is none and read_file("why.csv") is none
}

fn mode_of(file: Path) -> Int? {
  main_host().run_function(() => file_details.metadata(file, follow: true)?.mode)
}

fn set_mode(file: Path, mode: Int) {
  main_host().run_function(() => file_details.chmod(file, mode))
}

// ## Reading the servers

test "it joins every page of both servers" {
  with_servers(() => {
    expect run_command(command) == scenarios.CommandResult {}
    expect_published()
  })
}

test "--subtotals adds totals by reason and by decision, and explains those that it hides" {
  with_servers(() => {
    expect run_command(each("{command} --subtotals", "--subtotals {command}"))
      == scenarios.CommandResult {}
    expect read_file("table.csv") == """
      \u{feff}quarter,cutoff,reason,decision,North,South,total
      2026-Q4,2027-01-07T00:00:00Z,spam,upheld,hidden,hidden,10
      2026-Q4,2027-01-07T00:00:00Z,spam,dismissed,hidden,hidden,6
      2026-Q4,2027-01-07T00:00:00Z,spam,undecided,0,0,0
      2026-Q4,2027-01-07T00:00:00Z,spam,all,6,10,16
      2026-Q4,2027-01-07T00:00:00Z,total,upheld,hidden,hidden,10
      2026-Q4,2027-01-07T00:00:00Z,total,dismissed,hidden,hidden,6
      2026-Q4,2027-01-07T00:00:00Z,total,undecided,0,0,0
      2026-Q4,2027-01-07T00:00:00Z,total,all,6,10,16

      """
    why = "protects the small count at total / dismissed / North"
    expect read_file("why.csv") == """
      \u{feff}quarter,cutoff,reason,decision,region,count,why hidden
      2026-Q4,2027-01-07T00:00:00Z,spam,upheld,North,5,{why}
      2026-Q4,2027-01-07T00:00:00Z,spam,upheld,South,5,{why}
      2026-Q4,2027-01-07T00:00:00Z,spam,dismissed,North,1,fewer than 5 cases
      2026-Q4,2027-01-07T00:00:00Z,spam,dismissed,South,5,{why}
      2026-Q4,2027-01-07T00:00:00Z,total,upheld,North,5,{why}
      2026-Q4,2027-01-07T00:00:00Z,total,upheld,South,5,{why}
      2026-Q4,2027-01-07T00:00:00Z,total,dismissed,North,1,fewer than 5 cases
      2026-Q4,2027-01-07T00:00:00Z,total,dismissed,South,5,{why}

      """
  })
}

test "--percent adds a column to the table, and nothing to the explanation" {
  with_servers(() => {
    expect run_command(each("{command} --percent", "--percent {command}"))
      == scenarios.CommandResult {}
    expect read_file("table.csv") == """
      \u{feff}quarter,cutoff,reason,decision,North,South,total,percent
      2026-Q4,2027-01-07T00:00:00Z,spam,upheld,hidden,hidden,10,62.5
      2026-Q4,2027-01-07T00:00:00Z,spam,dismissed,hidden,hidden,6,37.5
      2026-Q4,2027-01-07T00:00:00Z,spam,undecided,0,0,0,0.0
      2026-Q4,2027-01-07T00:00:00Z,total,all,6,10,16,100.0

      """
    expect read_file("why.csv") == expected_explanation
  })
}

test "--percent works with --subtotals" {
  with_servers(() => {
    expect run_command("--percent {command} --subtotals") == scenarios.CommandResult {}
    expect read_file("table.csv") is some(saved)
      and saved.contains("spam,all,6,10,16,100.0\n")
      and saved.contains("total,upheld,hidden,hidden,10,62.5\n")
  })
}

test "a higher threshold hides more" {
  with_servers(() => {
    expect run_command("{command} --threshold 7").exit_code == 0
    expect read_file("table.csv") is some(saved) and saved.contains("total,all,hidden,hidden,16")
    expect read_file("why.csv") is some(why)
      and why.contains("total,all,North,6,fewer than 7 cases")
  })
}

test "a later cutoff counts a reversal at that very moment, and is written in UTC" {
  with_servers(() => {
    expect run_command(command.replace("07T00:00:00Z", "08T01:00:00+01:00")).exit_code == 0
    expect read_file("why.csv") is some(why)
      and why.contains("2026-Q4,2027-01-08T00:00:00Z,spam,dismissed,North,2,fewer than 5 cases")
  })
}

test "another quarter has none of these cases" {
  with_servers(() => {
    expect run_command(command.replace("Q4", "Q3")).exit_code == 0
    expect read_file("table.csv") is some(saved)
      and saved.lines()[1..] == ["2026-Q3,2027-01-07T00:00:00Z,total,all,0"]
  })
}

test "a page is tried four times, and no more" {
  server = each("moderation", "appeals")
  with_servers(() => {
    Peers.fail_next(server, 4)
    expect_refused(command, 1, "the {server} server's listing")

    Peers.fail_next(server, 3)
    expect run_command(command).exit_code == 0
    expect_published()
  })
}

test "nothing is published if either listing lacks a record" {
  server = each("moderation", "appeals")
  with_servers(() => {
    Peers.spoil(server, :lost_record, 2)
    expect_refused(command, 1, "the {server} server's listing: its total is")
  })
}

test "nothing is published if any page of either listing is damaged, or differs from the rest" {
  (server, flaw, page) = (each("moderation", "appeals"), each(Flaw.all), each(0, 1, 2))
  with_servers(() => {
    Peers.spoil(server, flaw, page)
    expect_refused(command, 1, "the {server} server's listing: ", flaw.message)
  })
}

test "each server's snapshot has to reach the cutoff, and needn't go further" {
  server = each("moderation", "appeals")
  with_servers(() => {
    Peers.take_snapshot(server, "2027-01-06T23:59:59.999Z")
    expect_refused(command, 1, "the {server} server's listing: it only goes up to")

    Peers.take_snapshot(server, "2027-01-07T00:00:00Z")
    expect run_command(command).exit_code == 0
    expect_published()
  })
}

test "nothing is published if either server refuses or is down" {
  (server, status) = (each("moderation", "appeals"), each(401, 404, 503))
  with_servers(() => {
    set_peer(server, :status(status))
    expect_refused(command, 1, "the {server} server's listing")
  })
}

test "nothing is published from a listing that's old, damaged or has a strange record" {
  record = complaint("n0", "North", :upheld)
  (body, message) = each(
    (only_page([record], as_of: "2027-01-06T00:00:00Z"), "before the cutoff"),
    (only_page([record]).replace("null}]}", "null}"), "the moderation server's listing"),
    (only_page([record.replace("merged", "merged_into")]), "Did you mean merged?"),
    (only_page([complaint("n0", " ", :upheld)]), "can't be blank"),
    (only_page([record]), "appeal a1 is about case twin"),
    (
      only_page([complaint("n0", "North", :upheld, merged: merge("gone"))]),
      "merged into case gone",
    ),
    (only_page([complaint("n0", "North", :upheld, merged: merge("n0"))]), "lead back to it"),
  )
  with_servers(() => {
    set_peer_behavior("moderation", Behavior { body })
    expect_refused(command, 1, message)
  })
}

test "nothing is published from an appeal that's strange, or that has no decision to reverse" {
  record = reversal("a1", "n0", "2027-01-05")
  (strange, message) = each(
    (record.replace("reversed_to_dismissed", "reversed"), "the appeals server's listing"),
    (record.replace("2027-01-05", "2027-02-30"), "the appeals server's listing"),
    (record.replace("n0", "gone"), "appeal a1 is about case gone"),
    (
      record.replace("2027-01-05", "2026-11-02"),
      "appeal a1 is about case n0, but the moderation server lists no decision",
    ),
  )
  with_servers(() => {
    set_peer_behavior("appeals", Behavior { body: only_page([strange]) })
    expect_refused(command, 1, message)
  })
}

test "a case isn't published as undecided when an appeal has affirmed its decision" {
  undecided = complaint("n0", "North", :undecided)
  affirmed = reversal("a1", "n0", "2027-01-05").replace("reversed_to_dismissed", "affirmed")
  with_servers(() => {
    set_peer_behavior("moderation", Behavior { body: only_page([undecided]) })
    set_peer_behavior("appeals", Behavior { body: only_page([affirmed]) })
    expect_refused(command, 1, "case n0", "lists no decision before it")
  })
}

// ## Tiny regions

fn warning_about(region: Str) -> Text {
  "figures: warning: {region} has very few cases, so its zeros may tell what its cases were about\n"
}

fn islet_and_north(on_islet: Int) -> List<Text> {
  complaints_in([
    group("abuse", :upheld, "Islet", on_islet),
    group("abuse", :upheld, "North", 50),
    group("abuse", :dismissed, "North", 30),
    group("spam", :upheld, "North", 90),
    group("spam", :dismissed, "North", 50),
  ])
}

test "every run warns of a region with a small total, and of no other" {
  arguments = either_way()
  (on_islet, stderr) = each((1, warning_about("Islet")), (4, warning_about("Islet")), (5, ""))
  with_complaints(islet_and_north(on_islet), () => {
    for _ in 0..2 {
      expect run_command(arguments) == scenarios.CommandResult { stderr }
    }
  })
}

test "a warning names a region as its column does" {
  records =
    complaints_in([group("spam", :upheld, "North", 20), group("spam", :upheld, "percent", 2)])
  (arguments, named, lines) = each(
    (
      "{command} --percent",
      `"percent (region)"`,
      [
        "reason,decision,North,percent (region),total,percent",
        "spam,upheld,hidden,hidden,22,100.0",
        "spam,dismissed,0,0,0,0.0",
        "spam,undecided,0,0,0,0.0",
        "total,all,hidden,hidden,22,100.0",
      ],
    ),
    (
      "{command}",
      "percent",
      [
        "reason,decision,North,percent,total",
        "spam,upheld,hidden,hidden,22",
        "spam,dismissed,0,0,0",
        "spam,undecided,0,0,0",
        "total,all,hidden,hidden,22",
      ],
    ),
  )
  with_complaints(records, () => {
    expect run_command(arguments) == scenarios.CommandResult { stderr: warning_about(named) }
    expect read_file("table.csv") is some(saved)
      and csv.rows(saved, ',').map(row => row[2..].join(",")) == lines.map(line => "{line}")
  })
}

test "a run that fails warns of no region" {
  arguments = either_way()
  with_complaints(islet_and_north(1), () => {
    write_file("table.csv", "earlier")
    run = run_command(arguments)
    expect run.exit_code == 3 and not run.stderr.contains("Islet")
  })
}

test "a tiny region is published like any other" {
  arguments = either_way()
  with_complaints(islet_and_north(1), () => {
    expect run_command(arguments).exit_code == 0
    expect read_file("table.csv") is some(saved)
      and saved.contains(",abuse,upheld,hidden,hidden,51\n")
      and saved.contains(",total,all,hidden,hidden,221\n")
  })
}

// Each region as it's sent, and as a warning names it, in the columns' order.
table Region | sent: Str      | named: Str {
  islet      | "Islet"        | "Islet"
  two_lines  | `North\nSouth` | `"North\x0aSouth"`
  quebec     | "Québec"       | `"Québec"`
  total      | "total"        | `"total (region)"`
}

type Reason = abuse | spam
type Amount = Int where 1 <= it <= 3
type SmallThreshold = Int where 3 <= it <= 7

test "the warnings name just the regions with a small total, a line each, in the columns' order" (
  drawn: List<(Reason, Decision, Region, Amount)>,
  threshold: SmallThreshold,
  has_subtotals: Bool,
) {
  groups = drawn.map(((reason, decision, region, count)) => {
    group(reason.name, decision, region.sent, count)
  })

  stderr = Region.all
    .filter(region => 0 < drawn.sum(each => if each.2 == region { each.3 } else { 0 }) < threshold)
    .map(region => warning_about(region.named))
    .join("")
  options = "--threshold {threshold}" + if has_subtotals { " --subtotals" } else { "" }
  with_complaints(complaints_in(groups + [group("spam", :upheld, "West", 7)]), () => {
    expect run_command("{command} {options}") == scenarios.CommandResult { stderr }
  })
}

// ## Quarters of single cases

// One upheld case of spam in each of this many regions.
fn singles(regions: Size) -> List<Group> {
  List.filled_by(regions, n => group("spam", :upheld, "R{n}", 1))
}

fn expect_too_thin(arguments: Str) {
  stderr = "figures: the quarter's cases are too thinly spread to publish\n"
  expect run_command(arguments) == scenarios.CommandResult { exit_code: 4, stderr }
  expect read_file("table.csv") is none and read_file("why.csv") is none
}

test "single cases are refused, from one less than the threshold" {
  arguments = either_way()
  (groups, threshold) = each(
    (singles(5), ""),
    (singles(4), ""),
    (["a", "b", "c", "d"].map(reason => group(reason, :upheld, "North", 1)), ""),
    (singles(9), " --threshold 10"),
  )
  with_complaints(complaints_in(groups), () => expect_too_thin(arguments + threshold))
}

test "single cases exit with 4 even if other files are in the way, and leave those as they were" {
  arguments = either_way()
  files: [Path] = ["table.csv", "why.csv"]
  with_complaints(complaints_in(singles(4)), () => {
    for file in files {
      write_file(file.display(), "earlier")
      set_mode(file, 0o644)
    }

    expect run_command(arguments).exit_code == 4
    for file in files {
      expect read_file(file.display()) == "earlier" and mode_of(file) == 0o644
    }
  })
}

test "fewer single cases than that are published, with a warning each" {
  arguments = either_way()
  (regions, threshold) = each((0, ""), (3, ""), (8, " --threshold 10"))
  with_complaints(complaints_in(singles(regions)), () => {
    stderr = singles(regions).map(single => warning_about(single.region)).join("")
    expect run_command(arguments + threshold) == scenarios.CommandResult { stderr }
    expect read_file("table.csv") is not none and read_file("why.csv") is not none
  })
}

test "one plain cell of 2 is enough, and subtotals then show the quarter's total" {
  arguments = either_way()
  with_complaints(complaints_in(singles(5) + [group("spam", :upheld, "West", 2)]), () => {
    expect run_command(arguments).exit_code == 0
    expect read_file("table.csv") is some(saved)
      and saved.ends_with(",total,all{",hidden".repeat(6)},7\n")
  })
}

test "complaints that were merged are a single case" {
  arguments = either_way()
  twins = List.filled_by(4, n => complaint("twin{n}", "North", :upheld, merged: merge("first")))
  records = [complaint("first", "North", :upheld)] + twins + complaints_in(singles(3))
  with_complaints(records, () => expect_too_thin(arguments))
}

test "a listing that's refused exits with 1, even if its cases are too thinly spread" {
  arguments = either_way()
  with_servers(() => {
    stray = only_page([reversal("a1", "gone", "2027-01-05")])
    set_peer_behavior("moderation", Behavior { body: only_page(complaints_in(singles(5))) })
    set_peer_behavior("appeals", Behavior { body: each(stray, "") })
    expect_refused(arguments, 1, "appeal")
  })
}

// A reader knows that a hidden total is small, unless every count is 1. So there has to be room for
// a 2 among the hidden plain cells, without making their total too large to be small.
test "the first promise about totals never tells a reader that every hidden count is 1" (
  drawn: List<(Reason, Decision, Region)>,
  threshold: SmallThreshold,
) {
  // Half of the quarters have no two cases alike.
  cases = if each(false, true) { drawn } else { Set.of(drawn).keys() }
  groups = cases.map(((reason, decision, region)) => group(reason.name, decision, region.name, 1))
  with_complaints(complaints_in(groups), () => {
    run = run_command("{command} --subtotals --threshold {threshold}")
    expect run.exit_code == if read_file("table.csv") is none { 4 } else { 0 }
    saved = read_file("table.csv") else return
    rows = csv.rows(saved, ',')[1..]
    plain = rows.filter(row => row[2] != "total" and row[3] != "all")
    hidden = plain.sum(row => row[4..row.size - 1].count(figure => figure == "hidden"))
    if saved.ends_with(",hidden\n") { expect hidden + 1 < threshold }
  })
}

// ## Saving

test "whatever fails, a table is whole and explained, and running again finishes the job" {
  with_servers(() => {
    run = simulate(() => run_command(command))
    if run.exit_code == 0 or read_file("table.csv") is not none { expect_published() }

    expect run_command(command).exit_code == 0
    expect_published()
  })
}

test "a file with other contents is never replaced, and then nothing else is saved" {
  (taken, other) = each(("table.csv", "why.csv"), ("why.csv", "table.csv"))
  with_servers(() => {
    write_file(taken, "earlier")
    run = run_command(command)
    expect run.exit_code == 3 and run.stderr.contains("won't be replaced")
    expect read_file(taken) == "earlier" and read_file(other) is none
  })
}

test "a table without subtotals isn't replaced by one with them" {
  with_servers(() => {
    expect run_command(command).exit_code == 0
    expect run_command("{command} --subtotals").exit_code == 3
    expect_published()
  })
}

test "a table without percentages isn't replaced by one with them" {
  with_servers(() => {
    expect run_command(command).exit_code == 0
    expect run_command("{command} --percent").exit_code == 3
    expect_published()
  })
}

test "two runs at once never mix one's table with the other's explanation" {
  second =
    each(command, command + " --threshold 7", command + " --subtotals", command + " --percent")
  with_servers(() => check_concurrent(command, second))
}

test "the explanation can't be saved as the table" {
  with_servers(() => {
    expect_refused(command.replace("why.csv", "table.csv"), 2, "separate files")
    expect_refused(command.replace("why.csv", "./table.csv"), 3, "separate files")
  })
}

test "whatever fails, two names for one file never leave the explanation in the table's place" {
  with_servers(() => {
    _ = simulate(() => run_command(command.replace("why.csv", "./table.csv")))
    expect read_file("table.csv") is none
  })
}

test "nor do two names that differ in case, on a disk that ignores it" {
  on_a_mac(() => {
    _ = simulate(() => run_command(command.replace("why.csv", "Table.csv")))
    expect read_file("table.csv") is none and read_file("Table.csv") is none
  })
}

// Runs the command on a disk that ignores case and how accents are encoded, as a Mac's does.
fn on_a_mac(scene: fn()) {
  with_servers(() => {
    main_host().edit_disk(disk => disk.ignores_case = true)
    write_file("out/other", "")
    write_file("private/other", "")
    scene()
  })
}

test "however one file is spelled twice, the explanation is never written to it" {
  folder = each("out", "OUT", "./out", "./Out", "Out/.", "private/../Out")
  name = each("\u{e9}t\u{e9}.csv", "\u{c9}t\u{e9}.CSV", "e\u{301}te\u{301}.csv")
  on_a_mac(() => {
    // Any attempt to save would be reported as a full disk.
    main_host().edit_disk(disk => disk.free_bytes = 0)
    arguments = command
      .replace("table.csv", "./out/./\u{e9}t\u{e9}.csv")
      .replace("why.csv", "{folder}/{name}")
    expect_refused(arguments, 3, "separate files")
  })
}

test "the two files may have one name in different folders" {
  on_a_mac(() => {
    expect run_command(command.replace("table", "out/q4").replace("why", "private/q4")).exit_code
      == 0
    expect read_file("out/q4.csv") == expected_table
  })
}

test "no table is published if its explanation can't be saved" {
  with_servers(() => expect_refused(command.replace("why.csv", "missing/why.csv"), 3, "missing"))
}

// ## Who can read the explanation

fn forty_ten_and_two() -> List<Text> {
  complaints_in([
    group("spam", :upheld, "North", 40),
    group("spam", :dismissed, "North", 10),
    group("spam", :undecided, "North", 2),
  ])
}

test "an explanation that's already there is made private, whether or not its table is" {
  (arguments, has_table) = (either_way(), each(true, false))
  with_complaints(forty_ten_and_two(), () => {
    expect run_command(arguments).exit_code == 0
    saved = (read_file("table.csv"), read_file("why.csv"))
    set_mode("why.csv", 0o644)
    if not has_table { main_host().run_function(() => io.remove("table.csv")) }

    expect run_command(arguments) == scenarios.CommandResult {}
    expect (read_file("table.csv"), read_file("why.csv")) == saved
    expect mode_of("why.csv") == 0o600
  })
}

test "an explanation with other contents keeps its permissions" {
  arguments = either_way()
  with_complaints(forty_ten_and_two(), () => {
    write_file("why.csv", "earlier")
    set_mode("why.csv", 0o644)
    expect run_command(arguments).exit_code == 3
    expect read_file("why.csv") == "earlier" and mode_of("why.csv") == 0o644
  })
}

fn is_private(file: Path) -> Bool { mode_of(file) is some(mode) and (mode & 0o077) == 0 }

type Found = nothing | copy_of_it | link_to_copy
type Mode = Int where 0o400 <= it <= 0o777

fn leave_explanation(found: Found, mode: Mode) {
  file: Path = match found {
    :nothing => return
    :copy_of_it => "why.csv"
    :link_to_copy => "copy.csv"
  }

  main_host().run_function(() => {
    io.save(file, expected_explanation)
    file_details.chmod(file, mode)
    io.sync(file)
    if found == :link_to_copy { file_details.make_symlink(file, "why.csv") }
  })
}

test "whatever was there, the explanation ends up private, or there's a warning if it can't" (
  found: Found,
  mode: Mode,
  disk_ignores_modes: Bool,
) {
  with_servers(() => {
    if disk_ignores_modes {
      main_host().edit_disk(disk => disk.fixed_mode = mode | 0o644)
    }

    leave_explanation(found, mode)
    run = run_command(command)
    expect run.exit_code == 0 and read_file("table.csv") == expected_table
    expect main_host().run_function(() => io.read_text("why.csv")) == expected_explanation
    expect is_private("why.csv") != disk_ignores_modes
    expect run.stderr.contains("why.csv") == disk_ignores_modes
  })
}

test "whatever fails, no table is saved until its explanation is private, or there's a warning" {
  with_servers(() => {
    leave_explanation(:copy_of_it, 0o644)
    run = simulate(() => run_command(command))
    if run.exit_code == 0 or read_file("table.csv") is not none {
      expect is_private("why.csv") or run.stderr.contains("warning")
    }
  })
}

// ## Starting

fn without_settings(scene: fn()) { scenarios.run(main, autostart: false, scene) }

fn with_cutoff(cutoff: Str) -> Text { command.replace("2027-01-07T00:00:00Z", cutoff) }

// A run that can't start saves nothing, and leaves an earlier explanation alone.
fn expect_no_start(arguments: Str, message: Str) {
  expect_refused(arguments, 2, message)

  write_file("why.csv", "an earlier explanation\n")
  set_mode("why.csv", 0o644)
  run = run_command(arguments)
  expect run.exit_code == 2 and run.stdout == "" and run.stderr.contains(message)
  expect read_file("why.csv") == "an earlier explanation\n" and mode_of("why.csv") == 0o644
}

test "a wrong command line is refused, with the settings or without" {
  (wrong, message) = each(
    (command.replace("Q4", "Q5"), "QUARTER must be a quarter, such as 2026-Q4"),
    (with_cutoff("yesterday"), "--cutoff"),
    (with_cutoff("2027-01-07"), "--cutoff"),
    (with_cutoff("2026-12-31T00:00:00Z"), "before the end of the quarter"),
    (with_cutoff("2026-12-31T23:59:59Z"), "before the end of the quarter"),
    (with_cutoff("2027-01-01T00:30:00+01:00"), "before the end of the quarter"),
    (command.replace("table.csv", "-"), "--public"),
    (command.replace("table.csv", "why.csv"), "separate"),
    (command.replace(" --private why.csv", ""), "--private"),
    ("{command} --threshold 1", "--threshold"),
    ("{command} --threshold 2", "--threshold"),
    ("{command} --threshold 4.5", "--threshold"),
    ("{command} --subtotals yes", "arguments"),
    ("{command} --percent 1", "arguments"),
    ("{command} --percent=yes", "value"),
  )

  // The same mistakes are refused beside either flag, unless they already have it.
  flag = each("", "--subtotals", "--percent")
  arguments = if wrong.contains(flag) { wrong } else { "{wrong} {flag}" }
  if each(true, false) {
    with_servers(() => expect_no_start(arguments, message))
  } else {
    without_settings(() => expect_no_start(arguments, message))
  }
}

test "a right command line gets as far as naming a missing setting" {
  arguments = each(
    "{command}",
    with_cutoff("2026-12-31T19:00:00-05:00"),
    "{command} --threshold 3",
    "{command} --subtotals",
    "--subtotals {command}",
    "{command} --percent",
    "--percent {command} --subtotals",
    "{command} --threshold 10 --subtotals --percent",
  )
  without_settings(() => expect_no_start(arguments, "MODERATION_URL"))
}
