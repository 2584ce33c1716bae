// Refusals with details that are only for the caller. An error's own message may be logged.
import error
import json { Json }
import server/http { Request, Response }

pub fn with_message(take refusal: error.Error, message: Str) -> error.Error {
  error.with_sentence(refusal, `{message}`, [("message", message)])
}

// Returns what `with_message` set. The libraries' errors can have sentences and values too.
fn message_of(failure: error.Error) -> Text? {
  (sentence, values) = try failure.sentence()
  if sentence == `{message}` { values[0].1 } else { none }
}

data Refusal { error: Text, message: Text, field: Text = "" }
Refusal is Json { omits_defaults = true }

// Makes the response to each of the server's failures.
pub fn respond(request: Request, failure: error.Error) -> Response {
  message = message_of(failure) else return http.coded_errors(request, failure)
  refusal = Refusal {
    error: http.error_code(request, failure),
    message,
    field: error.field_of(failure),
  }

  http.json(failure.status, json.encode(refusal))
}
