// Replies for the errors that have more to say than `http.coded_errors` can send.
import error
import format { Flat }
import json { Json }
import server/http

data Refusal<T> { error: Text, message: Text, details: Flat<T> }
Refusal<T: Json> is Json

// The error's usual reply, with the fields of `details` after its own.
pub fn with_details<T: Json + Owned>(failure: error.Error, take details: T) -> http.Response {
  body = Refusal {
    error: failure.client_code(),
    message: failure.public_message(),
    details: Flat { value: details },
  }

  http.json(failure.status, json.encode(body))
}
