import csv
import ./cases { Decision }
import ./period { Quarter }

fn report_of(groups: [(Str, Decision, Str, Int)]) -> Report {
  var counted = List<Case>()
  for (reason, decision, region, count) in groups {
    counted.grow_by(count, Case { region, reason, decision })
  }

  quarter = Quarter { year: 2026, number: 4 }
  Report.of(counted, Period.of(quarter, quarter.end()) else panic("the quarter is over"), 5)
}

fn spam(
  north_upheld: Int,
  north_dismissed: Int,
  south_upheld: Int,
  south_dismissed: Int,
) -> Report {
  report_of([
    ("spam", :upheld, "North", north_upheld),
    ("spam", :dismissed, "North", north_dismissed),
    ("spam", :upheld, "South", south_upheld),
    ("spam", :dismissed, "South", south_dismissed),
    ("spam", :upheld, "West", 40),
  ])
}

test "the table hides four cells, and each is explained" {
  report = spam(2, 10, 20, 30)
  expect report.public_table == """
    \u{feff}quarter,cutoff,reason,decision,North,South,West,total
    2026-Q4,2027-01-01T00:00:00Z,spam,upheld,hidden,hidden,40,62
    2026-Q4,2027-01-01T00:00:00Z,spam,dismissed,hidden,hidden,0,40
    2026-Q4,2027-01-01T00:00:00Z,spam,undecided,0,0,0,0
    2026-Q4,2027-01-01T00:00:00Z,total,all,12,50,40,102

    """
  protects = "protects the small count at spam / upheld / North"
  expect report.explanation == """
    \u{feff}quarter,cutoff,reason,decision,region,count,why hidden
    2026-Q4,2027-01-01T00:00:00Z,spam,upheld,North,2,fewer than 5 cases
    2026-Q4,2027-01-01T00:00:00Z,spam,upheld,South,20,{protects}
    2026-Q4,2027-01-01T00:00:00Z,spam,dismissed,North,10,{protects}
    2026-Q4,2027-01-01T00:00:00Z,spam,dismissed,South,30,{protects}

    """
}

test "the public table is the same whatever the small count is" {
  shift = each(-1, 1, 2)
  expect spam(2 + shift, 10 - shift, 20 - shift, 30 + shift).public_table
    == spam(2, 10, 20, 30).public_table
}

test "hidden totals are explained too" {
  lines = csv.rows(report_of([("spam", :upheld, "North", 1)]).explanation, ',')
  expect lines[1..].map(line => line[2..6].join(" "))
    == ["spam upheld North 1", "spam upheld total 1", "total all North 1", "total all total 1"]
}

test "a quarter with no cases has a total of zero" {
  expect report_of([]).public_table.lines()[1..] == ["2026-Q4,2027-01-01T00:00:00Z,total,all,0"]
}

test "a label can't add a cell or run as a formula" {
  lines = csv.rows(report_of([("=1+1", :upheld, "Bath, \"UK\"\n", 9)]).public_table, ',')
  expect lines[0][4] == "Bath, \"UK\"\n"
  expect lines[1][2..] == ["'=1+1", "upheld", "9", "9"]
}

test "a region named total can be told from the totals" {
  report = report_of([("spam", :upheld, "total", 2), ("spam", :upheld, "North", 9)])
  expect csv.rows(report.public_table, ',')[0][4..] == ["North", "total (region)", "total"]
  expect csv.rows(report.explanation, ',')[1..3].map(line => line[4]) == ["North", "total (region)"]
}

const awkward: [Str; 10] = [
  "quarter",
  "cutoff",
  "reason",
  "decision",
  "total",
  "all",
  "total (region)",
  "total (region) (region)",
  "=a",
  "'=a",
]

type Pick = Size where it < 10

test "every column, row and hidden cell has a name of its own" (picks: List<(Pick, Pick)>) {
  report = report_of(
    picks.map(((reason, region)) => (awkward[reason], Decision.upheld, awkward[region], 1))
  )
  lines = csv.rows(report.public_table, ',')
  expect Set.of(lines[0]).size == lines[0].size
  expect Set.of(lines.map(line => copy line[2..4])).size == lines.size

  // Each line of the explanation leads back to a hidden cell, and to one that no other line names.
  explained = csv.rows(report.explanation, ',')[1..]
  expect Set.of(explained.map(entry => copy entry[2..5])).size == explained.size
  for entry in explained {
    line = lines.first_where(line => line[2..4] == entry[2..4]) else panic("it names a row")
    expect line[lines[0].find(entry[4]) else panic("it names a column")] == "hidden"
  }
}

// ## A reader who wants the count for one region and reason, whatever was decided

// Takes the other reasons' figures away from a column's total. Returns none if any is hidden.
fn by_subtraction(report: Report, reason: Str, column: Int) -> Int? {
  var left = 0
  for line in csv.rows(report.public_table, ',')[1..] {
    if line[2] == reason { continue }
    figure = try line[4 + column].to_int()
    left += if line[2] == "total" { figure } else { -figure }
  }

  left
}

test "a region's three cases of spam can't be found by subtraction, though their decisions differ" {
  report = report_of([
    ("spam", :upheld, "North", 1),
    ("spam", :dismissed, "North", 2),
    ("spam", :upheld, "South", 20),
    ("spam", :dismissed, "South", 30),
    ("abuse", :upheld, "North", 20),
    ("abuse", :upheld, "South", 40),
  ])
  expect by_subtraction(report, "spam", 0) is none
}

test "nor can a rare reason's three cases in all" {
  report = report_of([
    ("fraud", :upheld, "North", 1),
    ("fraud", :dismissed, "South", 2),
    ("abuse", :upheld, "North", 20),
    ("abuse", :upheld, "South", 40),
  ])
  expect by_subtraction(report, "fraud", 2) is none
}
