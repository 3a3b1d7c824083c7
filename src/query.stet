// The library ignores a query name that a route doesn't take, so a misspelt question would get a
// confident answer. Each handler has one of these inputs right after its caller, to refuse that.
import error
import format
import url
import server/http { InQuery, Request }

// Refuses any name that isn't one of T's fields.
pub type Only<T> {}

pub type NoQuery = Only<NoFields>
pub data NoFields is http.Query {}

const names_in<T: http.Query>: List<Str> = format.names_of<T, InQuery>()

pub Only<T: http.Query> is http.Input {
  source = :request
  fn read(request: Request, _name: Str) -> Only<T> {
    query = request.target().cut('?').1 else ""
    for param in url.parse_query(query) {
      if names_in<T>.has(param.name) { continue }
      fail error.with_field(
        error.bad_request("isn't a known field", code: "unknown_name"),
        param.name,
      )
    }

    Only<T> {}
  }
}
