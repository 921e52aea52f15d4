// Puts a server's pages together, and refuses them unless they're its whole listing.
import json { Json }

pub trait Record { key(self) -> Str }

// `as_of` is when the server took the snapshot that it's listing, and `total` is how many records
// that has. `next` is the cursor for the next page.
pub data Page<T> { as_of: Moment, total: Size, items: List<T>, next: Text? = none }
pub Page<T: Json> is Json

pub type Incomplete =
  | stale(as_of: Moment)
  | changed
  | repeated(id: Text)
  | stalled
  | miscounted(listed: Size, total: Size)

pub Incomplete is Shown {
  fn text(self) -> LogLine {
    match self {
      :stale(as_of) => "it only goes up to {as_of}, which is before the cutoff"
      :changed => "it changed between two pages"
      :repeated(id) => "it has the id {id} twice"
      :stalled => "it has an empty page that isn't the last"
      :miscounted(listed, total) => "its total is {total}, but it listed {listed}"
    }
  }
}

// The records that have come so far, by their ids.
pub type Listing<T: Record> {
  pub readonly as_of: Moment,
  pub readonly total: Size,
  pub readonly records: Map<Text, T>,
}
  claim every id, record in @records { record.key() == id }

// Returns a listing with no records yet, which every page will have to agree with.
pub fn Listing.expecting<T: Record>(first: Page<T>, cutoff: Moment) -> Listing<T> {
  claim succeeds == (first.as_of >= cutoff)
  claim if succeeds {
    result.as_of == first.as_of and result.total == first.total and result.records.is_empty()
  }

  if first.as_of < cutoff { fail Incomplete.stale(first.as_of) }
  Listing { as_of: first.as_of, total: first.total, records: Map() }
}

// Returns the cursor for the next page, or none once the listing is complete.
pub fn Listing.add(edit self, take page: Page<T>) -> Text? {
  claim @as_of == old @as_of and @total == old @total
  claim if succeeds { (old page).as_of == @as_of and (old page).total == @total }

  // Every record is a new one, so a repeat can't make up for one that's missing.
  claim if succeeds { @records.size == old @records.size + (old page).items.size }
  claim if succeeds and result is none { @records.size == @total }

  // The page's records are kept as they came, and its cursor is the one to follow.
  claim if succeeds {
    identical(
      @records.entry_list().map(entry => entry.value),
      (old @records).entry_list().map(entry => entry.value) + (old page).items,
    )
  }

  claim if succeeds { result == (old page).next }

  // A server can't keep a reader going forever.
  claim if succeeds and result is not none { old @records.size < @records.size <= @total }

  Page { as_of, total, items, next } = take page
  if as_of != @as_of or total != @total { fail Incomplete.changed }
  if items.is_empty() and next is not none { fail Incomplete.stalled }
  for record in take items {
    id = copy record.key()
    if @records.has(id) { fail Incomplete.repeated(id) }
    @records[id] = record
  }

  if @records.size > total or (next is none and @records.size < total) {
    fail Incomplete.miscounted(@records.size, total)
  }

  next
}
