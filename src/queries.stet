// What routes ask of a request's query.
import error
import url
import server/http { Request }

// The library skips a query's unknown names, so a misspelled one would quietly do nothing.
pub fn refuse_unknown_names(request: Request, known: [Str]) {
  (_, query) = request.target().cut('?')
  if url.parse_query(query else "").first_where(param => not known.has(param.name))
      is some(unknown) {
    refusal = error.bad_request("isn't a known parameter", code: "unknown_name")
    fail error.with_field(refusal, unknown.name)
  }
}
