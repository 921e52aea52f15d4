// These tests run the real main on a simulated machine.
import server/scenarios { run_command }

with scenarios

test "a wrong quarter or cutoff is refused" {
  (arguments, message) = each(
    ("2026-Q5 --cutoff 2027-01-07T00:00:00Z", "such as 2026-Q4"),
    ("2026-Q4 --cutoff yesterday", "--cutoff"),
    ("2026-Q4 --cutoff 2026-12-31T00:00:00Z", "before the end of the quarter"),
  )
  scenarios.run(main, autostart: false, () => {
    run = run_command(arguments)
    expect run.exit_code == 2 and run.stderr.contains(message)
  })
}
