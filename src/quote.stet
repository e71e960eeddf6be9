// Quotes a word from a file for a message.

const max_quoted_bytes = 40

pub fn quoted(word: [u8]) -> Text {
  // It fits on a few lines of a terminal, and nothing in it is invisible.
  claim result.size <= 165
  claim every byte in result.bytes { 0x20 <= byte <= 0x7e }

  var text = "\""
  for byte in word.first_items(max_quoted_bytes) {
    if byte is ' '..='~' { text.push(byte) } else { text.add("\\x{byte.hex(2)}") }
  }

  text.add(if word.size > max_quoted_bytes { "\"..." } else { "\"" })
  text
}

test quoted {
  [0x00, 0x1f, 0x20, 0x7e, 0x7f, 0x80, 0xff] => `"\x00\x1f ~\x7f\x80\xff"`
  `"a\b"`                                    => `""a\b""`
}
