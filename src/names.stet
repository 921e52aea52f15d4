// How the columns and the rows are named, in both files and in the warnings.
import time
import ./period { Period }
import ./records { Label }
import ./tally { Heading }

// `regions` has a name for each column of figures, and `rows` has one for each row of them. The
// last of each is for the totals.
pub data Names {
  quarter: Text,
  cutoff: Text,
  titles: List<Text>,  // the public table's first line
  regions: List<Text>,
  rows: List<RowName>,
}

pub data RowName { reason: Text, decision: Text }

// Both files begin with these columns.
pub const first_titles: List<Text> = ["quarter", "cutoff", "reason", "decision"]

pub fn Names.of(
  covered: Period,
  headings: [Heading],
  regions: [Label],
  has_percent: Bool,
) -> Names {
  claim result.are_right(covered, headings, regions, has_percent)

  last_titles: List<Text> = if has_percent { ["total", "percent"] } else { ["total"] }
  other_titles = first_titles + last_titles
  columns = regions.map(region => marked(region, other_titles, " (region)"))
  Names {
    quarter: "{covered.quarter}",
    cutoff: "{time.Timestamp.of(covered.cutoff)}",
    titles: first_titles + columns + last_titles,
    regions: columns + ["total"],
    rows: headings.map(heading => row_name(heading))
      + [RowName { reason: "total", decision: "all" }],
  }
}

// Returns a row's cells under the first titles.
pub fn Names.first_cells(self, row: Size) -> List<Text> {
  [@quarter, @cutoff, @rows[row].reason, @rows[row].decision]
}

fn row_name(heading: Heading) -> RowName {
  decision = heading.decision?.name else "all"
  reason = heading.reason else return RowName { reason: "total", decision }
  RowName { reason: marked(reason, ["total"], " (reason)"), decision }
}

// A label gets a mark if the table uses its name for something else. So does one that seems to have
// the mark already, which keeps those two apart.
fn marked(label: Str, taken: [Text], mark: Str) -> Text {
  needs_mark = taken.any(name => name == label) or label.ends_with(mark)
  if needs_mark { "{label}{mark}" } else { "{label}" }
}

// ## What the claims mean

pub spec fn Names.are_right(
  self,
  covered: Period,
  headings: [Heading],
  regions: [Label],
  has_percent: Bool,
) -> Bool {
  @quarter == "{covered.quarter}"
    and @cutoff == "{time.Timestamp.of(covered.cutoff)}"
    and @regions.size == regions.size + 1
    and @titles.size == regions.size + (if has_percent { 6 } else { 5 })
    and @titles[..4] == ["quarter", "cutoff", "reason", "decision"]
    and (if has_percent { @titles[5 + regions.size] == "percent" })
    and every column, name in @regions {
      name == region_at(regions, column, has_percent) and @titles[4 + column] == name
    }
    and @rows.size == headings.size + 1
    and every row, name in @rows {
      name.reason == reason_at(headings, row) and name.decision == decision_at(headings, row)
    }
}

pub spec fn reason_at(headings: [Heading], row: Int) -> [u8] {
  // Only the quarter's own totals read as such.
  claim (result == "total") == (headings.get(row)?.reason is none)

  reason = headings.get(row)?.reason else return "total"
  is_marked = reason == "total" or reason.ends_with(" (reason)")
  if is_marked { reason + " (reason)" } else { reason }
}

pub spec fn decision_at(headings: [Heading], row: Int) -> [u8] {
  if headings.get(row)?.decision is some(decision) { decision.name } else { "all" }
}

pub spec fn region_at(regions: [Label], column: Int, has_percent: Bool) -> [u8] {
  region = regions.get(column) else return "total"
  is_marked = region is "quarter" | "cutoff" | "reason" | "decision" | "total"
    or (has_percent and region == "percent")
    or region.ends_with(" (region)")
  if is_marked { region + " (region)" } else { region }
}
