// The errors that have one field more than `http.coded_errors` sends, and so are sent as replies.
import format
import json { Json }
import server/http { Response }
import ./waiting { WaitView }

data ErrorWith<T> { error: Text, message: Text, more: format.Flat<T> }
ErrorWith<T: Json> is Json

fn reply<T: Json + Owned>(status: u16, code: Str, message: Str, take more: T) -> Response {
  http.json(status, json.encode(ErrorWith { error: code, message, more: format.Flat(more) }))
}

data NamedFile is Json { file: Text }

// This names the file that disagrees, so that staff can see which note is wrong.
pub fn other_children(file: Str) -> Response {
  message = "a stored file has this audio, with other children"
  reply(409, "other_children", message, NamedFile { file })
}

data Awaited is Json { waiting_for: List<WaitView> }

pub fn consent_needed(take waiting_for: List<WaitView>) -> Response {
  reply(403, "consent_needed", "not every guardian has consented", Awaited { waiting_for })
}
