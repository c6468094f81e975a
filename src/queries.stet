// The library skips a query key that a handler doesn't read. That does harm where the key would
// have mattered to its sender, such as a misspelled `heard`, or `preview=true` on a correction.
import error
import url
import server/http { Request }

pub fn refuse_unknown_keys(request: Request, known: [Str] = []) {
  for param in url.parse_query(request.target().cut('?').1 else "") {
    error.check(
      known.has(param.name),
      "the query has a key that this request doesn't take",
      code: "unknown_key",
    )
  }
}
