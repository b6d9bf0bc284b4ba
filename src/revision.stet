// A page says which summary it showed by its revision, since a year's can be too large to send
// back.
import codec
import json { Json }
import sha256

// Returns a hash of all that's in `shown`.
pub fn of<T: Json>(shown: T) -> Text { codec.hex(sha256.sha256(json.encode(shown))) }
