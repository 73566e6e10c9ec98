// Checks the name that a product or a bin is to be saved under.
import error
import server/http
import ./state { Code }

// A Code in a path gets 404 if it breaks the rule, which doesn't say what to fix. So a route that
// saves takes any name at all, even with a slash in it, and calls this before it reads its body.
pub fn name_to_save(field: Str, sent: http.Later<http.WithSlashes>) -> Code {
  // The library won't read a name that's just U+FFFD, which breaks the rule too.
  code = Code.of(sent.read().text) catch error.Error { status: 404, .. } { none }
  error.check_field(
    field,
    code,
    "must be 1 to 64 letters, digits, dots, hyphens or underscores, with no dot first",
  )
}
