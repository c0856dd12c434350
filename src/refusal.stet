// A refusal that names the stages or arrangements that caused it. The library's errors can't hold
// names, but this has their shape otherwise.
import json { Json }
import server/http { Response }

data Refusal is Json { error: Text, message: Text, names: List<Text> }

pub fn conflict(code: Str, message: Str, names: [Text]) -> Response {
  http.json(409, json.encode(Refusal { error: code, message, names }))
}
