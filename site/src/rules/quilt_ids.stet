// The ids that quilts are saved under: the surname of one of the 24, or a made family's code.
import ./made
import ./patterns

pub fn is_known(id: Str) -> Bool { surname(id) is not none }

pub fn surname(id: Str) -> Text? {
  if patterns.all.any(pattern => pattern.id() == id) { return Text(id) }
  made.from_code(id)?.surname
}
