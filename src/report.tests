import csv
import ./cases { Decision }
import ./period { Quarter }

const subtotals = Layout { has_subtotals: true }
const percentages = Layout { has_percent: true }
const both = Layout { has_subtotals: true, has_percent: true }

fn every_layout() -> Layout { each(Layout {}, subtotals, percentages, both) }

fn report_of(groups: [(Str, Decision, Str, Int)], layout: Layout = Layout {}) -> Report {
  var counted = List<Case>()
  for (reason, decision, region, count) in groups {
    counted.grow_by(count, Case { region, reason, decision })
  }

  quarter = Quarter { year: 2026, number: 4 }
  covered = Period.of(quarter, quarter.end()) else panic("the quarter is over")
  Report.of(counted, covered, 5, layout)
}

// Returns a file's lines, without the titles, the quarter and the cutoff.
fn lines_of(file: Str) -> List<Text> { csv.rows(file, ',')[1..].map(line => line[2..].join(",")) }

// Labels for the generated tests to pick from.
const awkward: [Str; 14] = [
  "quarter",
  "cutoff",
  "reason",
  "decision",
  "total",
  "all",
  "total (region)",
  "total (region) (region)",
  "total (reason)",
  "total (reason) (reason)",
  "=a",
  "'=a",
  "percent",
  "percent (region)",
]

type Pick = Size where it < 14

// ## The two files

fn spam(
  north_upheld: Int,
  north_dismissed: Int,
  south_upheld: Int,
  south_dismissed: Int,
) -> Report {
  report_of([
    ("spam", :upheld, "North", north_upheld),
    ("spam", :dismissed, "North", north_dismissed),
    ("spam", :upheld, "South", south_upheld),
    ("spam", :dismissed, "South", south_dismissed),
    ("spam", :upheld, "West", 40),
  ])
}

test "the table hides four cells, and each is explained" {
  report = spam(2, 10, 20, 30)
  expect report.public_table == """
    \u{feff}quarter,cutoff,reason,decision,North,South,West,total
    2026-Q4,2027-01-01T00:00:00Z,spam,upheld,hidden,hidden,40,62
    2026-Q4,2027-01-01T00:00:00Z,spam,dismissed,hidden,hidden,0,40
    2026-Q4,2027-01-01T00:00:00Z,spam,undecided,0,0,0,0
    2026-Q4,2027-01-01T00:00:00Z,total,all,12,50,40,102

    """
  protects = "protects the small count at spam / upheld / North"
  expect report.explanation == """
    \u{feff}quarter,cutoff,reason,decision,region,count,why hidden
    2026-Q4,2027-01-01T00:00:00Z,spam,upheld,North,2,fewer than 5 cases
    2026-Q4,2027-01-01T00:00:00Z,spam,upheld,South,20,{protects}
    2026-Q4,2027-01-01T00:00:00Z,spam,dismissed,North,10,{protects}
    2026-Q4,2027-01-01T00:00:00Z,spam,dismissed,South,30,{protects}

    """
}

test "the public table is the same whatever the small count is" {
  shift = each(-1, 1, 2)
  expect spam(2 + shift, 10 - shift, 20 - shift, 30 + shift).public_table
    == spam(2, 10, 20, 30).public_table
}

test "hidden totals are explained too" {
  lines = csv.rows(report_of([("spam", :upheld, "North", 1)]).explanation, ',')
  expect lines[1..].map(line => line[2..6].join(" "))
    == ["spam upheld North 1", "spam upheld total 1", "total all North 1", "total all total 1"]
}

test "a quarter with no cases has a total of zero" {
  expect report_of([]).public_table.lines()[1..] == ["2026-Q4,2027-01-01T00:00:00Z,total,all,0"]
}

// ## Labels that could be taken for something else

test "a label can't add a cell or run as a formula" {
  lines = csv.rows(report_of([("=1+1", :upheld, "Bath, \"UK\"\n", 9)]).public_table, ',')
  expect lines[0][4] == "Bath, \"UK\"\n"
  expect lines[1][2..] == ["'=1+1", "upheld", "9", "9"]
}

test "a region named total can be told from the totals" {
  report = report_of([("spam", :upheld, "total", 2), ("spam", :upheld, "North", 9)])
  expect csv.rows(report.public_table, ',')[0][4..] == ["North", "total (region)", "total"]
  expect csv.rows(report.explanation, ',')[1..3].map(line => line[4]) == ["North", "total (region)"]
}

test "a region named percent is marked in both files, only with percentages" {
  (has_percent, name, ending) = each(
    (true, "percent (region)", ",percent (region),total,percent"),
    (false, "percent", ",percent,total"),
  )
  expect report_of([("spam", :upheld, "percent", 9)], Layout { has_percent }).public_table
    .lines()[0]
    .ends_with("decision{ending}")

  report = report_of([("spam", :upheld, "percent", 9), ("spam", :dismissed, "percent", 2)], Layout {
    has_percent,
  })

  expect lines_of(report.explanation)[0]
    == "spam,upheld,{name},9,protects the small count at spam / dismissed / {name}"
}

test "a reason named total doesn't read like the quarter's totals" {
  groups: List<(Str, Decision, Str, Int)> = [
    ("spam", :upheld, "North", 20),
    ("total", :upheld, "North", 9),
  ]
  expect lines_of(report_of(groups + [("total", :dismissed, "North", 6)]).public_table) == [
    "spam,upheld,20,20",
    "spam,dismissed,0,0",
    "spam,undecided,0,0",
    "total (reason),upheld,9,9",
    "total (reason),dismissed,6,6",
    "total (reason),undecided,0,0",
    "total,all,35,35",
  ]
  expect lines_of(report_of(groups + [("total", :dismissed, "North", 2)]).explanation)
    .has("total (reason),dismissed,North,2,fewer than 5 cases")
  expect lines_of(report_of([("total (reason)", :upheld, "North", 9)]).public_table)[0]
    == "total (reason) (reason),upheld,9,9"
}

test "nor do its subtotals" {
  report = report_of([("total", :upheld, "North", 9)], subtotals)
  expect lines_of(report.explanation) == []
  expect lines_of(report.public_table) == ["total (reason)", "total"].flat_map(reason => [
    "{reason},upheld,9,9",
    "{reason},dismissed,0,0",
    "{reason},undecided,0,0",
    "{reason},all,9,9",
  ])
}

test "a reason is marked in both files, with subtotals or without, and is sorted by the name that was sent" {
  groups: List<(Str, Decision, Str, Int)> = [
    ("total (reason)", :upheld, "North", 9),
    ("total !", :dismissed, "North", 20),
    ("total", :upheld, "North", 2),
  ]
  has_subtotals = each(true, false)
  names = ["total (reason)", "total !", "total (reason) (reason)", "total"]
  report = report_of(groups, Layout { has_subtotals })
  var reasons = csv.rows(report.public_table, ',')[1..].map(line => line[2])
  reasons.dedup()
  expect reasons == names.map(name => "{name}")
  expect lines_of(report.explanation).has(
    "{names[2]},upheld,North,9,protects the small count at {names[0]} / "
      + if has_subtotals { "all / total" } else { "upheld / North" }
  )
}

test "every column, row and hidden cell has a name of its own" (picks: List<(Pick, Pick)>) {
  report = report_of(
    picks.map(((reason, region)) => (awkward[reason], Decision.upheld, awkward[region], 1)),
    every_layout(),
  )
  lines = csv.rows(report.public_table, ',')
  expect Set.of(lines[0]).size == lines[0].size
  expect Set.of(lines.map(line => copy line[2..4])).size == lines.size

  // Each line of the explanation leads back to a hidden cell, and to one that no other line names.
  explained = csv.rows(report.explanation, ',')[1..]
  expect Set.of(explained.map(entry => copy entry[2..5])).size == explained.size
  for entry in explained {
    line = lines.first_where(line => line[2..4] == entry[2..4]) else panic("it names a row")
    expect line[lines[0].find(entry[4]) else panic("it names a column")] == "hidden"
  }
}

test "whatever the names and options, a row whose reason reads total counts every reason's cases" (
  picks: List<(Pick, Decision, Pick)>,
) {
  groups = picks.map(((reason, decision, region)) => {
    (awkward[reason], decision, awkward[region], 1 + region % 7)
  })

  report = report_of(groups, every_layout())
  lines = csv.rows(report.public_table, ',')
  last = lines[0].find("total") else panic("there's a total column")
  for line in lines[1..] {
    if line[2] != "total" or line[last] == "hidden" { continue }
    of_row = groups.filter(group => line[3] == "all" or line[3] == group.1.name)
    expect line[last] == "{of_row.sum(group => group.3)}"
  }
}

// ## A reader who wants the count for one region and reason, whatever was decided

// Takes the other reasons' figures away from a column's total. Returns none if any is hidden.
fn by_subtraction(report: Report, reason: Str, column: Int) -> Int? {
  var left = 0
  for line in csv.rows(report.public_table, ',')[1..] {
    if line[2] == reason { continue }
    figure = try line[4 + column].to_int()
    left += if line[2] == "total" { figure } else { -figure }
  }

  left
}

test "a region's three cases of spam can't be found by subtraction, though their decisions differ" {
  report = report_of([
    ("spam", :upheld, "North", 1),
    ("spam", :dismissed, "North", 2),
    ("spam", :upheld, "South", 20),
    ("spam", :dismissed, "South", 30),
    ("abuse", :upheld, "North", 20),
    ("abuse", :upheld, "South", 40),
  ])
  expect by_subtraction(report, "spam", 0) is none
}

test "nor can a rare reason's three cases in all" {
  report = report_of([
    ("fraud", :upheld, "North", 1),
    ("fraud", :dismissed, "South", 2),
    ("abuse", :upheld, "North", 20),
    ("abuse", :upheld, "South", 40),
  ])
  expect by_subtraction(report, "fraud", 2) is none
}

// ## With subtotals

// Returns each row's name and its figure in the total column.
fn total_column(report: Report) -> List<Text> {
  csv.rows(report.public_table, ',')[1..].map(line => "{line[2]},{line[3]},{line[line.size - 1]}")
}

test "a block of eight plain cells hides a small one, and no total is hidden" {
  var groups = List<(Str, Decision, Str, Int)>()
  for reason in ["fake", "spam"] {
    for decision in [Decision.upheld, Decision.dismissed] {
      for region in ["North", "South"] { groups.push((reason, decision, region, 10)) }
    }
  }

  groups[0].3 = 2
  expect lines_of(report_of(groups, subtotals).public_table) == [
    "fake,upheld,hidden,hidden,12",
    "fake,dismissed,hidden,hidden,20",
    "fake,undecided,0,0,0",
    "fake,all,12,20,32",
    "spam,upheld,hidden,hidden,20",
    "spam,dismissed,hidden,hidden,20",
    "spam,undecided,0,0,0",
    "spam,all,20,20,40",
    "total,upheld,12,20,32",
    "total,dismissed,20,20,40",
    "total,undecided,0,0,0",
    "total,all,32,40,72",
  ]
}

test "one rare case doesn't hide the quarter's total or the decisions'" {
  report = report_of(
    [
      ("spam", :upheld, "North", 50),
      ("spam", :upheld, "South", 50),
      ("spam", :dismissed, "North", 50),
      ("spam", :dismissed, "South", 50),
      ("threat", :upheld, "West", 1),
    ],
    subtotals,
  )
  expect total_column(report) == [
    "spam,upheld,hidden",
    "spam,dismissed,100",
    "spam,undecided,0",
    "spam,all,hidden",
    "threat,upheld,hidden",
    "threat,dismissed,0",
    "threat,undecided,0",
    "threat,all,hidden",
    "total,upheld,101",
    "total,dismissed,100",
    "total,undecided,0",
    "total,all,201",
  ]
}

test "a decision's small total takes just one other with it" {
  report = report_of(
    [
      ("spam", :upheld, "North", 20),
      ("spam", :upheld, "South", 20),
      ("spam", :dismissed, "North", 10),
      ("spam", :dismissed, "South", 10),
      ("spam", :undecided, "North", 2),
    ],
    subtotals,
  )
  lines = lines_of(report.public_table)
  expect lines.has("spam,all,32,30,62") and lines.has("total,all,32,30,62")
  expect total_column(report)[4..7]
    == ["total,upheld,40", "total,dismissed,hidden", "total,undecided,hidden"]
}

test "a quarter with no cases has four totals of zero" {
  expect lines_of(report_of([], subtotals).public_table)
    == ["total,upheld,0", "total,dismissed,0", "total,undecided,0", "total,all,0"]
}

test "the order of the cases makes no difference" (picks: List<(Pick, Decision, Pick)>) {
  groups = picks.map(((reason, decision, region)) => {
    (awkward[reason % 3], decision, awkward[region % 4], 1 + region / 4)
  })

  expect report_of(groups, subtotals) == report_of(groups.reversed(), subtotals)
}

// ## With percentages

fn last_column(report: Report) -> Text {
  csv.rows(report.public_table, ',').map(line => line[line.size - 1]).join(" ")
}

test "each row is a percentage of its reason, and the totals are of the quarter" {
  groups: List<(Str, Decision, Str, Int)> = [
    ("fake", :upheld, "North", 5),
    ("fake", :dismissed, "North", 11),
    ("spam", :upheld, "North", 40),
    ("spam", :dismissed, "North", 15),
    ("spam", :undecided, "North", 5),
  ]
  expect last_column(report_of(groups, percentages)) == "percent 31.3 68.8 0.0 66.7 25.0 8.3 100.0"
  expect last_column(report_of(groups, both))
    == "percent 31.3 68.8 0.0 100.0 66.7 25.0 8.3 100.0 59.2 34.2 6.6 100.0"
}

test "a share that's nearly nothing or nearly everything is rounded like any other" {
  report =
    report_of([("spam", :upheld, "North", 5), ("spam", :dismissed, "North", 19_995)], percentages)
  expect last_column(report) == "percent 0.0 100.0 0.0 100.0"
}

test "a quarter with no cases has no percentages" {
  expect lines_of(report_of([], percentages).public_table) == ["total,all,0,n/a"]
  expect lines_of(report_of([], both).public_table)
    == ["upheld", "dismissed", "undecided", "all"].map(decision => "total,{decision},0,n/a")
}

test "a percentage that would give a hidden count away isn't given" {
  report = report_of(
    [
      ("spam", :upheld, "North", 40),
      ("spam", :dismissed, "North", 10),
      ("spam", :undecided, "North", 2),
    ],
    percentages,
  )
  expect lines_of(report.public_table) == [
    "spam,upheld,40,40,76.9",
    "spam,dismissed,hidden,hidden,n/a",
    "spam,undecided,hidden,hidden,n/a",
    "total,all,52,52,100.0",
  ]
}

// Works out a percentage by long division, to the nearest tenth with a half going up.
fn by_hand(part: Int, whole: Int) -> Text {
  if whole == 0 { return "n/a" }
  tenths = 1000 * part / whole + if 2 * (1000 * part % whole) >= whole { 1 } else { 0 }
  "{tenths / 10}.{tenths % 10}"
}

test "each percentage is true, is only left out near a hidden total, and changes nothing else" (
  picks: List<(Pick, Decision, Pick)>,
) {
  has_subtotals = each(false, true)
  groups = picks.map(((reason, decision, region)) => {
    (["fake", "scam", "spam"][reason % 3], decision, ["North", "South"][region % 2], 1 + region / 2)
  })

  without = report_of(groups, Layout { has_subtotals })
  report = report_of(groups, Layout { has_subtotals, has_percent: true })
  lines = csv.rows(report.public_table, ',')
  expect report.explanation == without.explanation
  expect lines.map(line => copy line[..line.size - 1]) == csv.rows(without.public_table, ',')

  for line in lines[1..] {
    of_reason = groups.filter(group => line[2] == "total" or line[2] == group.0)
    of_row = of_reason.filter(group => line[3] == "all" or line[3] == group.1.name)
    percent = line[line.size - 1]
    if percent == "n/a" and line[3] != "all" and not of_row.is_empty() {
      expect lines.any(other => other[2] == line[2] and other[other.size - 2] == "hidden")
    } else {
      expect percent == by_hand(of_row.sum(group => group.3), of_reason.sum(group => group.3))
    }
  }
}
