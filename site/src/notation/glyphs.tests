import ./tidy { superscript_digits, tidy }

// What's drawn on the line, and what's drawn above it.
fn by_height(typed: Str) -> (Text, Text) {
  var on_line = "", above = ""
  for part in glyphs(tidy(typed)) {
    for c in part.text.chars {
      if superscript_digits.char_list().find(c) is some(digit) {
        above.add("{digit}")
      } else if part.level == :raised {
        above.push_char(c)
      } else {
        on_line.push_char(c)
      }
    }
  }

  (on_line, above)
}

test "an exponent is raised whole, and nothing after it is" (
  is_negative: Bool,
  whole: u16,
  fraction: u8?,
) {
  number = "{whole}{fraction.map(digits => ".{digits}") else ""}"
  for size in [number, "n", "|n|", "|n + {number}|", "√n", "√{number}"] {
    exponent = "{if is_negative { "−" } else { "" }}{size}"
    for after in ["", " + 1", ". So", ", 2"] {
      expect by_height("x^{exponent}{after}") == ("x{after}", exponent)
    }
  }
}

test "brackets after a sign are drawn, and those around a whole exponent aren't" {
  expect by_height("2^-(k + 1) + 3^(k + 1) + 4^√(k + 1)") == ("2 + 3 + 4", "−(k + 1)k + 1√(k + 1)")
}
