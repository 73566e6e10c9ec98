// The naming rule for products, bins and aisles.
import error
import json
import server/http

// What a label says: a product's SKU, or the name of a bin or an aisle. It's safe in a URL's path.
pub type Code = Text
  where is_code(it),
    "must be 1 to 64 letters, digits, dots, hyphens or underscores, with no dot first"

fn is_code(text: Str) -> Bool {
  1 <= text.size <= 64
    and not text.starts_with(".")
    and text.bytes.all(byte => byte.is_letter() or byte.is_digit() or byte is '.' | '-' | '_')
}

// A Code in a path gets 404 if it breaks the rule, which doesn't say what to fix. So a route that
// saves takes any name at all, even with a slash in it, and calls this before it reads its body.
pub fn name_to_save(field: Str, sent: http.Later<http.WithSlashes>) -> Code {
  // The library won't read a name that's just U+FFFD, which breaks the rule too.
  name = sent.read().text catch error.Error { status: 404, .. } { "\u{fffd}" }

  // It's read as a move's body would be, since `Code.of` doesn't give the rule's message.
  json.decode<Code>(json.quote(name)) catch e {
    fail error.with_field(error.bad_request(e.reason_as_sentence()), field)
  }
}
