// A number of rows or seats, as it's typed on the command line.

// It can have any number of digits, so that one too long for an Int is refused in the same words as
// any other cabin that's too large.
pub type TypedCount = Number where it.value >= 1, "has to be at least 1"

pub data Number { value: Int }

pub Number is Shown {
  fn text(self) -> Text { "{@value}" }
}

pub Number is FromText {
  misfit = "has to be an integer"

  // The clamp is at 2^56, far beyond any cabin that's allowed.
  fn read(text: Str) -> Number? {
    if text.strip_prefix("-") is some(digits) {
      return Number { value: -(try digits.bytes.parse_size_clamped()) }
    }

    Number { value: try text.trim_prefix("+").bytes.parse_size_clamped() }
  }
}

test "it reads the same texts as an Int does" {
  text = each("", "+", "-", "++", "+-", "-+", " ") + each("", "0", "17", "007", "1_0", "1e3", "x")
  expect Number.read(text)?.value == text.to_int()
}
