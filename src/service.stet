// What the two servers have in common: how they're called, and how they send a list in pages.
import error
import json { Json }
import web

// Every call only reads, so one that fails can simply be made again.
pub fn with_retries(api: web.Client) -> web.Client {
  web.Client { ..api, retry: web.Retry { max_attempts: 3, statuses: [429, 500, 502, 503, 504] } }
}

// `next` is null on the last page. It can't be left out, or a reply of some other shape could pass
// for the end of the list.
pub data Page<T> { items: List<T>, next: Text?? }
pub Page<T: Json> is Json

// Far more than any real list has. A server that never ends one mustn't hold up the whole report.
pub const max_pages = 1000

// Returns the whole list or fails, since part of a list could make a car look clear. `fetch` gets
// each page's cursor, which is none for the first.
pub fn all_pages<T: Owned>(fetch: fn(Str?) -> Page<T> fails error.Error) -> List<T> {
  var items = List<T>(), seen = Set<Text>(), cursor: Text? = none
  for _ in 0..max_pages {
    Page { items: more, next } = fetch(cursor)
    items.append(more)
    ending = next else fail error.other("a page doesn't say whether another follows it")
    following = ending else return items
    if seen.has(following) { fail error.other("the list's pages go round in a circle") }

    seen.add(following)
    cursor = following
  }

  fail error.other("the list hasn't ended after {max_pages} pages")
}
