// Runs of main in which a server fails, or sends a listing that can't be used.
import server/scenarios { Behavior, Peers, run_command, set_peer, set_peer_behavior }
import ../main { command, expect_published, expect_refused, with_servers }
import ../test_helpers/fake_servers { FakeServers, Flaw }
import ../test_helpers/records { complaint, merge, only_page, reversal }

with scenarios
with Peers = FakeServers.new()

test "a page is tried four times, and no more" {
  server = each("moderation", "appeals")
  with_servers(() => {
    Peers.fail_next(server, 4)
    expect_refused(command, 1, "the {server} server's listing")

    Peers.fail_next(server, 3)
    expect run_command(command).exit_code == 0
    expect_published()
  })
}

test "nothing is published if either listing lacks a record" {
  server = each("moderation", "appeals")
  with_servers(() => {
    Peers.spoil(server, :lost_record, 2)
    expect_refused(command, 1, "the {server} server's listing: its total is")
  })
}

test "nothing is published if any page of either listing is damaged, or differs from the rest" {
  (server, flaw, page) = (each("moderation", "appeals"), each(Flaw.all), each(0, 1, 2))
  with_servers(() => {
    Peers.spoil(server, flaw, page)
    expect_refused(command, 1, "the {server} server's listing: ", flaw.message)
  })
}

test "each server's snapshot has to reach the cutoff, and needn't go further" {
  server = each("moderation", "appeals")
  with_servers(() => {
    Peers.take_snapshot(server, "2027-01-06T23:59:59.999Z")
    expect_refused(command, 1, "the {server} server's listing: it only goes up to")

    Peers.take_snapshot(server, "2027-01-07T00:00:00Z")
    expect run_command(command).exit_code == 0
    expect_published()
  })
}

test "nothing is published if either server refuses or is down" {
  (server, status) = (each("moderation", "appeals"), each(401, 404, 503))
  with_servers(() => {
    set_peer(server, :status(status))
    expect_refused(command, 1, "the {server} server's listing")
  })
}

test "nothing is published from a listing that's old, damaged or has a strange record" {
  record = complaint("n0", "North", :upheld)
  (body, message) = each(
    (only_page([record], as_of: "2027-01-06T00:00:00Z"), "before the cutoff"),
    (only_page([record]).replace("null}]}", "null}"), "the moderation server's listing"),
    (only_page([record.replace("merged", "merged_into")]), "Did you mean merged?"),
    (only_page([complaint("n0", " ", :upheld)]), "can't be blank"),
    (only_page([record]), "appeal a1 is about case twin"),
    (
      only_page([complaint("n0", "North", :upheld, merged: merge("gone"))]),
      "merged into case gone",
    ),
    (only_page([complaint("n0", "North", :upheld, merged: merge("n0"))]), "lead back to it"),
  )
  with_servers(() => {
    set_peer_behavior("moderation", Behavior { body })
    expect_refused(command, 1, message)
  })
}

test "nothing is published from an appeal that's strange, or that has no decision to reverse" {
  record = reversal("a1", "n0", "2027-01-05")
  (strange, message) = each(
    (record.replace("reversed_to_dismissed", "reversed"), "the appeals server's listing"),
    (record.replace("2027-01-05", "2027-02-30"), "the appeals server's listing"),
    (record.replace("n0", "gone"), "appeal a1 is about case gone"),
    (
      record.replace("2027-01-05", "2026-11-02"),
      "appeal a1 is about case n0, but the moderation server lists no decision",
    ),
  )
  with_servers(() => {
    set_peer_behavior("appeals", Behavior { body: only_page([strange]) })
    expect_refused(command, 1, message)
  })
}

test "a case isn't published as undecided when an appeal has affirmed its decision" {
  undecided = complaint("n0", "North", :undecided)
  affirmed = reversal("a1", "n0", "2027-01-05").replace("reversed_to_dismissed", "affirmed")
  with_servers(() => {
    set_peer_behavior("moderation", Behavior { body: only_page([undecided]) })
    set_peer_behavior("appeals", Behavior { body: only_page([affirmed]) })
    expect_refused(command, 1, "case n0", "lists no decision before it")
  })
}
