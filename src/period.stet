// The quarter that a table covers, and the cutoff up to which its cases are followed.
import time

// A calendar quarter in UTC, written as 2026-Q4.
pub data Quarter { year: time.Year, number: QuarterNumber }
pub type QuarterNumber = Int where 1 <= it <= 4

pub Quarter is Shown {
  fn text(self) -> Text { "{@year.zero_pad(4)}-Q{@number}" }
}

pub Quarter is FromText {
  misfit = "must be a quarter, such as 2026-Q4"

  fn read(text: Str) -> Quarter? {
    (year, some(number)) = text.cut_text("-Q") else return none
    if year.size != 4 or number.size != 1 { return none }
    Quarter {
      year: try time.Year.of(try year.parse_digits(10)),
      number: try QuarterNumber.of(try number.parse_digits(10)),
    }
  }
}

pub fn Quarter.start(self) -> Moment {
  time.YearMonth { year: @year, month: @number * 3 - 2 }.first_day().start_of_day()
}

// The first moment after the quarter.
pub fn Quarter.end(self) -> Moment {
  time.YearMonth { year: @year, month: @number * 3 }.last_day().start_of_day() + 24h
}

pub fn Quarter.has(self, moment: Moment) -> Bool { @start() <= moment < @end() }

// Whatever happened at the cutoff or before it counts.
pub type Period { pub readonly quarter: Quarter, pub readonly cutoff: Moment }
  claim @cutoff >= @quarter.end()

// Returns none if the quarter isn't over by the cutoff, since part of it would be left out.
pub fn Period.of(quarter: Quarter, cutoff: Moment) -> Period? {
  if cutoff < quarter.end() { none } else { Period { quarter, cutoff } }
}
