// Reads the listings of the moderation server and the appeals server.
import json { Json }
import web
import ./listing { Listing, Page, Record }
import ./records { Appeal, Complaint }

pub type Servers { moderation: web.Client, appeals: web.Client }

// Each token goes only to its own server.
pub fn Servers.from_env() -> Servers {
  Servers {
    moderation: patient(web.from_env(url: "MODERATION_URL", bearer: "MODERATION_TOKEN")),
    appeals: patient(web.from_env(url: "APPEALS_URL", bearer: "APPEALS_TOKEN")),
  }
}

fn patient(api: web.Client) -> web.Client {
  web.Client { ..api, timeout: 60s, retry: web.Retry { max_attempts: 4, first_delay: 1s } }
}

pub fn Servers.list_complaints(self, cutoff: Moment) -> List<Complaint> {
  claim if succeeds {
    any list_all<Complaint>(api, name, reached) returned listed {
      identical(api, @moderation) and name == "cases" and reached == cutoff and listed == result
    }
  }

  claim if succeeds { result.all_distinct(complaint => complaint.id) }

  list_all<Complaint>(@moderation, "cases", cutoff)
}

pub fn Servers.list_appeals(self, cutoff: Moment) -> List<Appeal> {
  claim if succeeds {
    any list_all<Appeal>(api, name, reached) returned listed {
      identical(api, @appeals) and name == "appeals" and reached == cutoff and listed == result
    }
  }

  list_all<Appeal>(@appeals, "appeals", cutoff)
}

// This reads every quarter's records, since merges cross from one quarter to another.
fn list_all<T: Record + Json + Owned + Copy>(
  api: web.Client,
  name: Str,
  cutoff: Moment,
) -> List<T> {
  // The snapshot reaches the cutoff, and there are as many records as the server says that it has.
  claim if succeeds {
    any fetch_page<T>(_, _) returned first { first.as_of >= cutoff and result.size == first.total }
  }

  // A page that fails is never passed over, and all the pages are of one snapshot.
  claim if succeeds { fetch_page<T> never failed }
  claim if succeeds {
    every fetch_page<T>(_, _) returned each {
      each.total == result.size
        and every fetch_page<T>(_, _) returned other { other.as_of == each.as_of }
    }
  }

  claim if succeeds { result.all_distinct(record => record.key()) }

  var page = fetch_page<T>(api, "/{name}")
  var listed = Listing.expecting(page, cutoff)
  while listed.add(page) is some(cursor) {
    invariant every fetch_page<T>(_, _) returned each {
      (each.as_of == listed.as_of and each.total == listed.total)
        or (each.as_of == page.as_of and each.total == page.total)
    }

    page = fetch_page<T>(api, "/{name}?cursor={cursor}")
  }

  listed.records.values()
}

// An unknown field is refused. Otherwise a renamed "merged" would read as if nothing was merged.
fn fetch_page<T: Json + Owned>(api: web.Client, path: Url) -> Page<T> {
  response = api.request(path, web.Request { decompress: true, max_body: 1 << 30 })
  json.decode_strict<Page<T>>(response.body)
}
