// The names in traces and plans end up on a terminal, so their lines have to be safe to print.

// Returns none if the bytes aren't UTF-8, or have a character that isn't safe.
pub fn text_of(bytes: [u8]) -> Str? {
  text = try bytes.utf8()
  if text.chars.any(char => char.is_unsafe_to_print()) { none } else { text }
}
