// Refuses a name in a query that its record has no field for. The library would ignore it.
import error { Sentence }
import json
import url
import server/http

const unknown_name: Literal = "unknown_name"

// Any type can be a field. The note makes a field's name a Literal, which a message may contain.
pub trait Field { note Literal }
every other type is Field {}

// `subject` begins the message, as in "A plan". The route has to be in a group that has
// `show_refusal`.
pub fn check_names<Query: record of Field>(request: http.Request, subject: Literal) {
  var known = List<Literal>()
  for field in Query { known.push(field.name) }

  (_, query) = request.target().cut('?')
  for param in url.parse_query(query else "") {
    if not known.any(name => name == param.name) {
      refusal = error.bad_request("{subject} takes only {in_words(known)}.", code: "{unknown_name}")
      fail error.with_field(refusal, param.name)
    }
  }
}

// Writes the names as in "a, b and c".
fn in_words(names: [Literal]) -> Sentence {
  var words: Sentence = ""
  for at, name in names {
    separator: Literal = if at == 0 { "" } else if at < names.size - 1 { ", " } else { " and " }
    words = "{words}{separator}{name}"
  }

  words
}

// Shows the refusal that `check_names` makes, and passes on any other. `json_errors` would leave
// out a `field` that's empty, as the name in `&=blue` is.
pub fn show_refusal(_: http.Request, e: error.Error) -> http.Response {
  if e.client_code() != unknown_name { fail e }
  body = json.object()
    .put("error", e.public_message())
    .put("code", e.client_code())
    .put("field", error.field_of(e))
  http.json(e.status, body.finish())
}
