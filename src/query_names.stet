// Refuses a query name that a route doesn't read. The library ignores those, so a misspelled end of
// a period would give the figures of the whole record.
import error
import format
import url
import server/http { Request }

// As a handler's input, this gives 400 unless every name in the query is a field of A or B. Put it
// before those two, so that the reply names a misspelling, and not the field that's missing for it.
pub type OnlyNamesOf<A: http.Query, B: http.Query = NoNames> {}

pub data NoNames is http.Query {}

const names_of<T: http.Query>: List<Str> = format.names_of<T, http.InQuery>()

pub OnlyNamesOf<A, B> is http.Input {
  source = :request
  fn read(request: Request, _name: Str) -> OnlyNamesOf<A, B> {
    (_, query) = request.target().cut('?')
    for url.Param { name, .. } in url.parse_query(query else "") {
      if not names_of<A>.has(name) and not names_of<B>.has(name) {
        fail error.with_field(error.bad_request("isn't a query name of this route"), name)
      }
    }

    OnlyNamesOf {}
  }
}
