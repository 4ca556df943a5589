// The library ignores a query name that a route doesn't take, so a mistyped one would get a
// believable answer to another question.
import error
import url
import server/http { Request }

pub fn allow_only(request: Request, names: [Str]) {
  (_, query) = request.target().cut('?')
  if url.parse_query(query else return).any(param => not names.has(param.name)) {
    fail error.bad_request("The query has a name that this route doesn't take.")
  }
}
