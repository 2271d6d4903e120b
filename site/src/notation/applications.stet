// Tells a letter that's applied, as f is in f(x) and a is in a_n, from one that stands for itself.
import ./glyphs { glyphs }

// The f of f′(x) or f⁻¹(x) is applied too. Any other exponent may be a power, as in x²(x + 1).
const accents: List<Str> = ["′", "\u{2033}", "'", "’", "⁻¹", "^−1", `^{−1}`, "^(−1)"]

// The letters of the uses that aren't applications.
pub fn unapplied_in(text: Str) -> List<Text> {
  all = glyphs(without_accents(text))
  var found = List<Text>()
  for at, glyph in all {
    is_applied = all.get(at + 1) is some(next)
      and if next.level == glyph.level {
        next.text.get(0) is some('(' | '_')
      } else {
        // The n of f_n(x) is on another level than the bracket.
        glyph.level == :normal and next.level == :lowered
      }

    if glyph.is_name and not is_applied { found.push(copy glyph.text) }
  }

  found
}

fn without_accents(text: Str) -> Text {
  for accent in accents {
    shorter = text.replace("{accent}(", "(").replace("{accent}_", "_")
    if shorter != text { return without_accents(shorter) }
  }

  text
}

test "a letter is applied when a bracket or a subscript follows it" {
  for (text, expected) in [
    ("|f(x) − f(a)| < ε", "xaε"),
    ("|2f(x)| ≤ xg(y)", "xxy"),
    (`a_n < b_{n + 1} + c_{k_j}`, "nnj"),
    (`f'(c) = g′(c) + h''_n(c) + p^{−1}(c) + q⁻¹(c)`, "ccnccc"),
    (`e^{f(t)} = n(n + 1)`, "etn"),
  ] {
    expect (text, unapplied_in(text).join("")) == (text, expected)
  }
}

test "an index, an exponent or a power isn't applied to the bracket after it" {
  for text in [
    "f_n(1)",
    `f_{n}(1)`,
    "2^n(1 + 1)",
    "n²(1 + 1)",
    "n (1 + 1)",
    "log_n(2)",
    "f^n_1(1)",
  ] {
    expect (text, unapplied_in(text).has("n")) == (text, true)
  }
}
