// Runs of main on quarters with so few cases that there's a warning, or a refusal.
import csv
import server/scenarios { Behavior, Peers, read_file, run_command, set_peer_behavior, write_file }
import ../cases { Decision }
import ../main {
  command, either_way, expect_refused, mode_of, set_mode, with_complaints, with_servers,
}
import ../test_helpers/fake_servers { FakeServers }
import ../test_helpers/records {
  Group, complaint, complaints_in, group, merge, only_page, reversal,
}

with scenarios
with Peers = FakeServers.new()

// ## Tiny regions

fn warning_about(region: Str) -> Text {
  "figures: warning: {region} has very few cases, so its zeros may tell what its cases were about\n"
}

fn islet_and_north(on_islet: Int) -> List<Text> {
  complaints_in([
    group("abuse", :upheld, "Islet", on_islet),
    group("abuse", :upheld, "North", 50),
    group("abuse", :dismissed, "North", 30),
    group("spam", :upheld, "North", 90),
    group("spam", :dismissed, "North", 50),
  ])
}

test "every run warns of a region with a small total, and of no other" {
  arguments = either_way()
  (on_islet, stderr) = each((1, warning_about("Islet")), (4, warning_about("Islet")), (5, ""))
  with_complaints(islet_and_north(on_islet), () => {
    for _ in 0..2 {
      expect run_command(arguments) == scenarios.CommandResult { stderr }
    }
  })
}

test "a warning names a region as its column does" {
  records =
    complaints_in([group("spam", :upheld, "North", 20), group("spam", :upheld, "percent", 2)])
  (arguments, named, lines) = each(
    (
      "{command} --percent",
      `"percent (region)"`,
      [
        "reason,decision,North,percent (region),total,percent",
        "spam,upheld,hidden,hidden,22,100.0",
        "spam,dismissed,0,0,0,0.0",
        "spam,undecided,0,0,0,0.0",
        "total,all,hidden,hidden,22,100.0",
      ],
    ),
    (
      "{command}",
      "percent",
      [
        "reason,decision,North,percent,total",
        "spam,upheld,hidden,hidden,22",
        "spam,dismissed,0,0,0",
        "spam,undecided,0,0,0",
        "total,all,hidden,hidden,22",
      ],
    ),
  )
  with_complaints(records, () => {
    expect run_command(arguments) == scenarios.CommandResult { stderr: warning_about(named) }
    expect read_file("table.csv") is some(saved)
      and csv.rows(saved, ',').map(row => row[2..].join(",")) == lines.map(line => "{line}")
  })
}

test "a run that fails warns of no region" {
  arguments = either_way()
  with_complaints(islet_and_north(1), () => {
    write_file("table.csv", "earlier")
    run = run_command(arguments)
    expect run.exit_code == 3 and not run.stderr.contains("Islet")
  })
}

test "a tiny region is published like any other" {
  arguments = either_way()
  with_complaints(islet_and_north(1), () => {
    expect run_command(arguments).exit_code == 0
    expect read_file("table.csv") is some(saved)
      and saved.contains(",abuse,upheld,hidden,hidden,51\n")
      and saved.contains(",total,all,hidden,hidden,221\n")
  })
}

// Each region as it's sent, and as a warning names it, in the columns' order.
table Region | sent: Str      | named: Str {
  islet      | "Islet"        | "Islet"
  two_lines  | `North\nSouth` | `"North\x0aSouth"`
  quebec     | "Québec"       | `"Québec"`
  total      | "total"        | `"total (region)"`
}

type Reason = abuse | spam
type Amount = Int where 1 <= it <= 3
type SmallThreshold = Int where 3 <= it <= 7

test "the warnings name just the regions with a small total, a line each, in the columns' order" (
  drawn: List<(Reason, Decision, Region, Amount)>,
  threshold: SmallThreshold,
  has_subtotals: Bool,
) {
  groups = drawn.map(((reason, decision, region, count)) => {
    group(reason.name, decision, region.sent, count)
  })

  stderr = Region.all
    .filter(region => 0 < drawn.sum(each => if each.2 == region { each.3 } else { 0 }) < threshold)
    .map(region => warning_about(region.named))
    .join("")
  options = "--threshold {threshold}" + if has_subtotals { " --subtotals" } else { "" }
  with_complaints(complaints_in(groups + [group("spam", :upheld, "West", 7)]), () => {
    expect run_command("{command} {options}") == scenarios.CommandResult { stderr }
  })
}

// ## Quarters of single cases

// One upheld case of spam in each of this many regions.
fn singles(regions: Size) -> List<Group> {
  List.filled_by(regions, n => group("spam", :upheld, "R{n}", 1))
}

fn expect_too_thin(arguments: Str) {
  stderr = "figures: the quarter's cases are too thinly spread to publish\n"
  expect run_command(arguments) == scenarios.CommandResult { exit_code: 4, stderr }
  expect read_file("table.csv") is none and read_file("why.csv") is none
}

test "single cases are refused, from one less than the threshold" {
  arguments = either_way()
  (groups, threshold) = each(
    (singles(5), ""),
    (singles(4), ""),
    (["a", "b", "c", "d"].map(reason => group(reason, :upheld, "North", 1)), ""),
    (singles(9), " --threshold 10"),
  )
  with_complaints(complaints_in(groups), () => expect_too_thin(arguments + threshold))
}

test "single cases exit with 4 even if other files are in the way, and leave those as they were" {
  arguments = either_way()
  files: [Path] = ["table.csv", "why.csv"]
  with_complaints(complaints_in(singles(4)), () => {
    for file in files {
      write_file(file.display(), "earlier")
      set_mode(file, 0o644)
    }

    expect run_command(arguments).exit_code == 4
    for file in files {
      expect read_file(file.display()) == "earlier" and mode_of(file) == 0o644
    }
  })
}

test "fewer single cases than that are published, with a warning each" {
  arguments = either_way()
  (regions, threshold) = each((0, ""), (3, ""), (8, " --threshold 10"))
  with_complaints(complaints_in(singles(regions)), () => {
    stderr = singles(regions).map(single => warning_about(single.region)).join("")
    expect run_command(arguments + threshold) == scenarios.CommandResult { stderr }
    expect read_file("table.csv") is not none and read_file("why.csv") is not none
  })
}

test "one plain cell of 2 is enough, and subtotals then show the quarter's total" {
  arguments = either_way()
  with_complaints(complaints_in(singles(5) + [group("spam", :upheld, "West", 2)]), () => {
    expect run_command(arguments).exit_code == 0
    expect read_file("table.csv") is some(saved)
      and saved.ends_with(",total,all{",hidden".repeat(6)},7\n")
  })
}

test "complaints that were merged are a single case" {
  arguments = either_way()
  twins = List.filled_by(4, n => complaint("twin{n}", "North", :upheld, merged: merge("first")))
  records = [complaint("first", "North", :upheld)] + twins + complaints_in(singles(3))
  with_complaints(records, () => expect_too_thin(arguments))
}

test "a listing that's refused exits with 1, even if its cases are too thinly spread" {
  arguments = either_way()
  with_servers(() => {
    stray = only_page([reversal("a1", "gone", "2027-01-05")])
    set_peer_behavior("moderation", Behavior { body: only_page(complaints_in(singles(5))) })
    set_peer_behavior("appeals", Behavior { body: each(stray, "") })
    expect_refused(arguments, 1, "appeal")
  })
}

// A reader knows that a hidden total is small, unless every count is 1. So there has to be room for
// a 2 among the hidden plain cells, without making their total too large to be small.
test "the first promise about totals never tells a reader that every hidden count is 1" (
  drawn: List<(Reason, Decision, Region)>,
  threshold: SmallThreshold,
) {
  // Half of the quarters have no two cases alike.
  cases = if each(false, true) { drawn } else { Set.of(drawn).keys() }
  groups = cases.map(((reason, decision, region)) => group(reason.name, decision, region.name, 1))
  with_complaints(complaints_in(groups), () => {
    run = run_command("{command} --subtotals --threshold {threshold}")
    expect run.exit_code == if read_file("table.csv") is none { 4 } else { 0 }
    saved = read_file("table.csv") else return
    rows = csv.rows(saved, ',')[1..]
    plain = rows.filter(row => row[2] != "total" and row[3] != "all")
    hidden = plain.sum(row => row[4..row.size - 1].count(figure => figure == "hidden"))
    if saved.ends_with(",hidden\n") { expect hidden + 1 < threshold }
  })
}
