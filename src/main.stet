// figures QUARTER --cutoff TIME --public FILE --private FILE [--threshold N] [--subtotals]
// [--percent]
//
// MODERATION_URL and APPEALS_URL say where the two servers are, and MODERATION_TOKEN and
// APPEALS_TOKEN are their tokens.
import cli
import io
import time
import ./any_table/figure { Threshold }
import ./cases
import ./outputs
import ./period { Period, Quarter }
import ./report { Layout, Report }
import ./servers { Servers }
import ./spread

// No file is saved until both servers' listings have been read to the end and accepted.
claim before outputs.save(_, _, _) {
  Servers.list_complaints returned _ and Servers.list_appeals returned _ and cases.join returned _
}

// The cases are joined from those listings, for the quarter and the cutoff that were asked for.
claim before cases.join(complaints, appeals, covered) {
  (any Servers.list_complaints(_, cutoff) returned listed {
    cutoff == covered.cutoff and listed == complaints
  })
    and (any Servers.list_appeals(_, cutoff) returned listed {
      cutoff == covered.cutoff and listed == appeals
    })
    and any cli.read<Options>(_, _, _, _, _) returned options {
      covered.quarter == options.quarter and covered.cutoff == options.cutoff.moment()
    }
}

// The report is made of those cases, with the threshold, rows and columns that were asked for.
claim before Report.of(counted, covered, threshold, layout) {
  (any cases.join(_, _, period) returned joined { period == covered and joined == counted })
    and any cli.read<Options>(_, _, _, _, _) returned options {
      threshold == options.threshold
        and layout.has_subtotals == options.subtotals
        and layout.has_percent == options.percent
    }
}

// There's no report of a quarter that's too thinly spread, and so nothing to save.
claim before Report.of(counted, _, threshold, _) { not spread.must_refuse(counted, threshold) }

// That report is what's saved, and its two files aren't swapped.
claim before outputs.save(report, table_file, explanation_file) {
  (any Report.of(_, _, _, _) returned made { made == report })
    and any cli.read<Options>(_, _, _, _, _) returned options {
      table_file == options.public.path() and explanation_file == options.private.path()
    }
}

claim never uses files except [outputs.save]

// Makes a quarter's public table of complaints.
data Options {
  quarter: Quarter,          // such as 2026-Q4
  cutoff: time.Timestamp,    // follow merges and decisions up to this time
  public: cli.File,          // save the table here
  private: cli.File,         // save the explanation of each hidden cell here
  threshold: Threshold = 5,  // hide counts that are below this
  subtotals: Bool,           // add totals for each reason and each decision
  percent: Bool,             // add each row's percentage of its reason's cases
} where public.text() != private.text(), "--public and --private need separate files"

Options is cli.Cli { quarter as "QUARTER", cutoff as "--cutoff TIME" }

data Failure { stage: Stage, message: LogLine }

table Stage | exit_code: u8 {
  reading   | 1
  starting  | 2
  saving    | 3
  judging   | 4
}

fn make_report(servers: Servers, covered: Period, threshold: Threshold, layout: Layout) -> Report {
  complaints = servers.list_complaints(covered.cutoff) catch e {
    fail Failure { stage: :reading, message: "can't use the moderation server's listing: {e}" }
  }

  appeals = servers.list_appeals(covered.cutoff) catch e {
    fail Failure { stage: :reading, message: "can't use the appeals server's listing: {e}" }
  }

  counted = cases.join(complaints, appeals, covered) catch e {
    fail Failure { stage: :reading, message: "the records don't fit together: {e}" }
  }

  if spread.is_too_thin(counted, threshold) {
    fail Failure {
      stage: :judging,
      message: "the quarter's cases are too thinly spread to publish",
    }
  }

  Report.of(counted, covered, threshold, layout)
}

fn run(options: Options) {
  claim (fails Failure { stage: :judging, .. })
    == any cases.join(_, _, _) returned joined { spread.must_refuse(joined, options.threshold) }
  claim if succeeds {
    any outputs.save(report, _, _) returned _ { warn_of(report.tiny_regions) returned _ }
  }

  covered = Period.of(options.quarter, options.cutoff.moment())
    else fail Failure { stage: :starting, message: "--cutoff is before the end of the quarter" }
  servers = Servers.from_env() catch e { fail Failure { stage: :starting, message: "{e}" } }
  layout = Layout { has_subtotals: options.subtotals, has_percent: options.percent }
  report = make_report(servers, covered, options.threshold, layout)
  outputs.save(report, options.public.path(), options.private.path()) catch e {
    fail Failure { stage: :saving, message: "{e}" }
  }

  warn_of(report.tiny_regions)
}

fn warn_of(tiny_regions: [Text]) {
  for region in tiny_regions {
    Log.line(
      "figures: warning: {region} has very few cases, so its zeros may tell what its cases were about"
    )
  }
}

fn main() -> u8 {
  options = cli.read<Options>("figures") catch e { return cli.report(e) }
  run(options) catch failure {
    return io.report(failure.stage.exit_code, "figures: {failure.message}")
  }

  0
}
