// No route that changes anything reads a query, and the library would ignore one. So it's refused,
// or the sender could take a final change for the one that they meant.
import error
import server/http

// The usual order of a request's steps, with that refusal before its route runs.
pub data RefuseOnWrites {}

pub RefuseOnWrites is http.Order<Text> {
  fn answer(self, edit arrived: http.Arrived<Text>, steps: http.OrderSteps<Text>) -> http.Response {
    arrived.require_path()
    route = arrived.require_route()
    if route.writes and has_query(arrived.request().target()) {
      fail error.bad_request("A POST, a PUT or a DELETE can't have a query.")
    }

    arrived.run(steps, route)
  }
}

// A bare ? isn't one.
fn has_query(target: Str) -> Bool {
  (_, query) = target.cut('?')
  query is some(text) and not text.is_empty()
}
