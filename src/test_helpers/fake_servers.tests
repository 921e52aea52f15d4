// Plays both servers, with one small quarter and whatever faults a test asks for.
import server/scenarios { FakeResponse, PeerRequest, Peers }
import ./records { complaint, merge, reversal }

// North has six cases that were upheld, and South has five that were upheld and five dismissed.
fn some_complaints() -> List<Text> {
  List.filled_by(6, n => complaint("n{n}", "North", :upheld))
    + List.filled_by(10, n => complaint("s{n}", "South", if n < 5 { :upheld } else { :dismissed }))
    + [complaint("twin", "South", :upheld, merged: merge("n0"))]
}

// One of North's cases is reversed before the cutoff, and two more after it.
fn some_appeals() -> List<Text> {
  [
    reversal("a1", "twin", "2027-01-05"),
    reversal("a2", "n1", "2027-01-08"),
    reversal("a3", "n2", "2027-01-09"),
  ]
}

// What can be wrong with one page, and what the command says about it.
pub table Flaw   | message: Str {
  newer_snapshot | "it changed between two pages"
  other_total    | "it changed between two pages"
  lost_record    | ""
  extra_record   | "its total is"
  repeated_id    | "twice"
  cut_off        | ""
  unknown_field  | "isn't allowed here"
  server_error   | "500"
}

// Each listing has three pages. Only the server that's named by `odd` is affected by the rest.
pub shared type FakeServers {
  odd: Text = "",
  as_of: Text = "2027-01-09T00:00:00Z",
  flaw: (Flaw, Size)? = none,
  failures_left: Size = 0,
}

pub fn FakeServers.new() -> FakeServers { FakeServers {} }

pub FakeServers is Peers {
  fn respond(edit self, request: PeerRequest) -> FakeResponse {
    expect request.header("authorization") == "Bearer {request.peer}-placeholder"
    if request.peer == @odd and @failures_left > 0 {
      @failures_left -= 1
      return FakeResponse { status: 503 }
    }

    (records, page_size) = match (request.peer[..], request.route[..]) {
      ("moderation", ["GET", "cases"]) => (some_complaints(), 7)
      ("appeals", ["GET", "appeals"]) => (some_appeals(), 1)
      else => return FakeResponse { status: 404 }
    }

    // The cursor has characters that mean something in a URL.
    page = (request.query.get("cursor") else "a+b&0").trim_prefix("a+b&").to_int()
      else return FakeResponse { status: 400 }
    next = if page < 2 { "\"a+b&{page + 1}\"" } else { "null" }
    var items = copy records[page * page_size..min((page + 1) * page_size, records.size)]
    var as_of = if request.peer == @odd { @as_of } else { "2027-01-09T00:00:00Z" }
    var total = records.size, end = "}"
    if request.peer == @odd and @flaw is some((flaw, flawed_page)) and flawed_page == page {
      match flaw {
        :newer_snapshot => as_of = "2027-01-09T00:00:01Z"
        :other_total => total += 1
        :lost_record => items.truncate(items.size - 1)
        :extra_record => items.push(items[0].replace(`"id": "`, `"id": "extra-`))
        :repeated_id => items[0] = records[(page + 1) % 3 * page_size]
        :cut_off => end = ""
        :unknown_field => items[0] = items[0].replace(`"id"`, `"surprise": 1, "id"`)
        :server_error => return FakeResponse { status: 500 }
      }
    }

    body = """
      \{"as_of": "{as_of}", "total": {total}, "next": {next}, "items": [{items.join(",")}]{end}
      """
    FakeResponse { body }
  }
}

pub fn FakeServers.spoil(edit self, server: Str, flaw: Flaw, page: Size) {
  @odd = server
  @flaw = (flaw, page)
}

pub fn FakeServers.take_snapshot(edit self, server: Str, as_of: Str) {
  @odd = server
  @as_of = as_of
}

pub fn FakeServers.fail_next(edit self, server: Str, calls: Size) {
  @odd = server
  @failures_left = calls
}
