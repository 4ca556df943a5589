// The library ignores a query name that a route doesn't take, so a mistyped one would get a
// believable answer to another question.
import error
import format
import url
import server/http { Request }

const field_names<Q: http.Query>: List<Str> = format.names_of<Q, http.InQuery>()

// Refuses any name that isn't a field of the record which the route read from its query.
pub fn refuse_other_names<Q: http.Query>(request: Request, _read: Q) {
  (_, query) = request.target().cut('?')
  if url.parse_query(query else return).any(param => not field_names<Q>.has(param.name)) {
    fail error.bad_request("The query has a name that this route doesn't take.")
  }
}
