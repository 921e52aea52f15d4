data Named { id: Text }

Named is Record {
  fn key(self) -> Str { @id }
}

const cutoff = Moment.from_seconds(1000)

// Each letter is a record's id.
fn page(ids: Str, total: Size, next: Text? = none, as_of: Moment = cutoff) -> Page<Named> {
  Page { as_of, total, items: ids.char_list().map(id => Named { id: "{id}" }), next }
}

fn read(pages: [Page<Named>]) -> Text {
  var listing = Listing.expecting(pages[0], cutoff)
  for each_page in pages {
    cursor = listing.add(each_page)
    expect cursor == each_page.next
  }

  listing.records.keys().join("")
}

test "a whole listing is accepted" {
  expect read([page("", 0)]) == ""
  expect read([page("ba", 3, "more"), page("c", 3)]) == "bac"
  expect read([page("ab", 2, "more"), page("", 2)]) == "ab"
}

test "a listing with too few records or too many is refused" {
  expect read([page("ab", 4, "more"), page("c", 4)]) fails :miscounted(3, 4)
  expect read([page("ab", 1, "more")]) fails :miscounted(2, 1)
}

test "a repeated record doesn't stand in for a missing one" {
  expect read([page("ab", 3, "more"), page("b", 3)]) fails :repeated("b")
}

test "pages of different snapshots are refused" {
  expect read([page("a", 3, "more"), page("b", 2)]) fails :changed
  expect read([page("a", 2, "more"), page("b", 2, as_of: cutoff + 1s)]) fails :changed
}

test "a snapshot from before the cutoff is refused" {
  expect read([page("a", 1, as_of: cutoff - 1ms)]) fails :stale(_)
}

test "a listing that makes no progress is refused" {
  expect read([page("", 1, "more")]) fails :stalled
}
