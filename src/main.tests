// These tests run the real main against two fake servers, on a simulated machine.
import server/scenarios {
  Behavior, FakeResponse, PeerRequest, Peers, check_concurrent, peer_address, read_file,
  run_command, write_file, set_peer, set_peer_behavior,
}

with scenarios

// ## The fake servers

fn complaint(id: Str, region: Str, verdict: Str, merged: Str = "null") -> Text {
  """
    \{"id": "{id}", "opened_at": "2026-11-01T09:00:00Z", "region": "{region}", "reason": "spam",
    "decisions": [\{"verdict": "{verdict}", "at": "2026-11-02T09:00:00+01:00"}], "merged": {merged}}
    """
}

fn reversal(id: Str, case_id: Str, day: Str) -> Text {
  """
    \{"id": "{id}", "case_id": "{case_id}", "outcome": "reversed_to_dismissed",
    "decided_at": "{day}T00:00:00Z"}
    """
}

// North has six cases that were upheld, and South has five that were upheld and five dismissed.
fn some_complaints() -> List<Text> {
  List.filled_by(6, n => complaint("n{n}", "North", "upheld"))
    + List.filled_by(
      10,
      n => complaint("s{n}", "South", if n < 5 { "upheld" } else { "dismissed" }),
    )
    + [complaint("twin", "South", "upheld", `{"into": "n0", "at": "2026-11-03T00:00:00Z"}`)]
}

// One of North's cases is reversed before the cutoff, and another after it.
fn some_appeals() -> List<Text> {
  [reversal("a1", "twin", "2027-01-05"), reversal("a2", "n1", "2027-01-08")]
}

// The server that's named by `short` loses its last record, but still counts it in its total.
shared type FakeServers { short: Text = "" }

FakeServers is Peers {
  fn respond(edit self, request: PeerRequest) -> FakeResponse {
    expect request.header("authorization") == "Bearer {request.peer}-placeholder"
    var records = match (request.peer[..], request.route[..]) {
      ("moderation", ["GET", "cases"]) => some_complaints()
      ("appeals", ["GET", "appeals"]) => some_appeals()
      else => return FakeResponse { status: 404 }
    }

    total = records.size
    if request.peer == @short { records.truncate(total - 1) }

    // The cursor has characters that mean something in a URL.
    start = (request.query.get("cursor") else "a+b&0").trim_prefix("a+b&").to_int()
      else return FakeResponse { status: 400 }
    end = min(start + 7, records.size)
    next = if end < records.size { "\"a+b&{end}\"" } else { "null" }
    body = """
      \{"as_of": "2027-01-09T00:00:00Z", "total": {total}, "next": {next},
      "items": [{records[start..end].join(",")}]}
      """
    FakeResponse { body }
  }
}

fn FakeServers.cut_short(edit self, server: Str) { @short = server }

with Peers = FakeServers {}

fn with_servers(scene: fn()) {
  variables: [Str] = [
    "MODERATION_URL={peer_address("moderation")}",
    "MODERATION_TOKEN=moderation-placeholder",
    "APPEALS_URL={peer_address("appeals")}",
    "APPEALS_TOKEN=appeals-placeholder",
  ]
  scenarios.run(main, autostart: false, settings: variables, scene)
}

const command = "2026-Q4 --cutoff 2027-01-07T00:00:00Z --public table.csv --private why.csv"

const expected_table = """
  \u{feff}quarter,cutoff,reason,decision,North,South,total
  2026-Q4,2027-01-07T00:00:00Z,spam,upheld,hidden,hidden,10
  2026-Q4,2027-01-07T00:00:00Z,spam,dismissed,hidden,hidden,6
  2026-Q4,2027-01-07T00:00:00Z,spam,undecided,0,0,0
  2026-Q4,2027-01-07T00:00:00Z,total,all,6,10,16

  """

const expected_explanation = """
  \u{feff}quarter,cutoff,reason,decision,region,count,why hidden
  2026-Q4,2027-01-07T00:00:00Z,spam,upheld,North,5,{protects}
  2026-Q4,2027-01-07T00:00:00Z,spam,upheld,South,5,{protects}
  2026-Q4,2027-01-07T00:00:00Z,spam,dismissed,North,1,fewer than 5 cases
  2026-Q4,2027-01-07T00:00:00Z,spam,dismissed,South,5,{protects}

  """
const protects = "protects the small count at spam / dismissed / North"

fn expect_published() {
  expect read_file("table.csv") == expected_table
  expect read_file("why.csv") == expected_explanation
}

fn expect_refused(arguments: Str, exit_code: Int, message: Str) {
  run = run_command(arguments)
  expect run.exit_code == exit_code and run.stderr.contains(message)
  expect read_file("table.csv") is none and read_file("why.csv") is none
}

// ## Reading the servers

test "it joins every page of both servers" {
  with_servers(() => {
    expect run_command(command) == scenarios.CommandResult {}
    expect_published()
  })
}

test "a higher threshold hides more" {
  with_servers(() => {
    expect run_command("{command} --threshold 7").exit_code == 0
    expect read_file("table.csv") is some(saved) and saved.contains("total,all,hidden,hidden,16")
  })
}

test "nothing is published if either listing lacks a record" {
  server = each("moderation", "appeals")
  with_servers(() => {
    Peers.cut_short(server)
    expect_refused(command, 1, "the {server} server's listing: its total is")
  })
}

test "nothing is published if either server refuses or is down" {
  (server, status) = (each("moderation", "appeals"), each(401, 404, 503))
  with_servers(() => {
    set_peer(server, :status(status))
    expect_refused(command, 1, "the {server} server's listing")
  })
}

test "nothing is published from a listing that's old, damaged or has a strange record" {
  page = `{"as_of": "2027-01-09T00:00:00Z", "total": 1, "items": [RECORD]}`
  record = complaint("n0", "North", "upheld")
  (body, message) = each(
    (page.replace("RECORD", record).replace("01-09", "01-06"), "before the cutoff"),
    (page.replace("RECORD]}", record), "the moderation server's listing"),
    (page.replace("RECORD", record.replace("merged", "merged_into")), "Did you mean merged?"),
    (page.replace("RECORD", record.replace("North", " ")), "can't be blank"),
    (page.replace("RECORD", record), "appeal a1 is about case twin"),
  )
  with_servers(() => {
    set_peer_behavior("moderation", Behavior { body })
    expect_refused(command, 1, message)
  })
}

// ## Saving

test "whatever fails, a table is whole and explained, and running again finishes the job" {
  with_servers(() => {
    run = simulate(() => run_command(command))
    if run.exit_code == 0 or read_file("table.csv") is not none { expect_published() }

    expect run_command(command).exit_code == 0
    expect_published()
  })
}

test "a file with other contents is never replaced, and then nothing else is saved" {
  (taken, other) = each(("table.csv", "why.csv"), ("why.csv", "table.csv"))
  with_servers(() => {
    write_file(taken, "earlier")
    run = run_command(command)
    expect run.exit_code == 3 and run.stderr.contains("won't be replaced")
    expect read_file(taken) == "earlier" and read_file(other) is none
  })
}

test "two runs at once never mix one's table with the other's explanation" {
  second = each(command, command + " --threshold 7")
  with_servers(() => check_concurrent(command, second))
}

test "the explanation can't be saved as the table" {
  with_servers(() => {
    expect_refused(command.replace("why.csv", "table.csv"), 2, "separate files")
    expect_refused(command.replace("why.csv", "./table.csv"), 3, "separate files")
  })
}

test "no table is published if its explanation can't be saved" {
  with_servers(() => expect_refused(command.replace("why.csv", "missing/why.csv"), 3, "missing"))
}

// ## Starting

test "a wrong quarter, cutoff or threshold is refused" {
  (wrong, message) = each(
    (command.replace("Q4", "Q5"), "such as 2026-Q4"),
    (command.replace("2027-01-07T00:00:00Z", "yesterday"), "--cutoff"),
    (command.replace("2027-01-07", "2026-12-31"), "before the end of the quarter"),
    (command + " --threshold 2", "--threshold"),
  )
  with_servers(() => expect_refused(wrong, 2, message))
}

test "a missing setting is named" {
  scenarios.run(main, autostart: false, () => expect_refused(command, 2, "MODERATION_URL"))
}
