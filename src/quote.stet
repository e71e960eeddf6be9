// Quotes a word from a file for a message.

pub fn quoted(word: Str) -> Text {
  // It fits on a few lines of a terminal, and nothing in it is invisible.
  claim result.size <= 165
  claim every byte in result.bytes { 0x20 <= byte <= 0x7e }

  "\"{word}\""
}
