// figures QUARTER --cutoff TIME
import cli
import time
import ./period { Period, Quarter }

// Makes a quarter's public table of complaints.
data Options {
  quarter: Quarter,        // such as 2026-Q4
  cutoff: time.Timestamp,  // follow merges and decisions up to this time
}

Options is cli.Cli { quarter as "QUARTER", cutoff as "--cutoff TIME" }

fn main() -> u8 {
  options = cli.read<Options>("figures") catch e { return cli.report(e) }
  covered = Period.of(options.quarter, options.cutoff.moment())
    else return cli.report(cli.invalid("figures", "--cutoff is before the end of the quarter"))

  Console.print("{covered.quarter}, as it stood at {covered.cutoff}")
  0
}
