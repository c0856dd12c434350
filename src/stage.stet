// What the service knows about one stage.
import ./geometry { Design }

// The name of a stage, an arrangement or a scientist.
pub type Name = Text where is_name(it), "must be 1 to 64 lower-case letters, digits, - or _"

fn is_name(text: Str) -> Bool {
  1 <= text.size <= 64 and text.bytes.all(c => c is 'a'..='z' | '0'..='9' | '-' | '_')
}

pub data Stage { design: Design }
