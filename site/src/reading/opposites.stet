// Suggests how a plain statement's negation reads. The person sees the suggestion and can change
// it.
import ../notation/runs { is_word, runs }
import ./marks { marks }

const opposite_pairs: List<(Str, Str)> = [
  (" is not ", " is "),
  (" does not divide ", " divides "),
  ("=", "≠"),
  ("<", "≥"),
  (">", "≤"),
  ("∈", "∉"),
  ("⊆", "⊈"),
  ("≡", "≢"),
  ("∣", "∤"),
]

// With one of these in it, a statement may hide some logic that a flipped symbol would get wrong.
const logical_words: List<Str> = [
  "and", "or", "if", "every", "each", "all", "any", "some", "no", "for", "when", "whenever",
  "where", "but", "unless", "always", "never", "sometimes", "eventually", "either", "neither", "as",
]

// Returns "" unless the statement has exactly one relation, which can be flipped safely.
pub fn opposite_of(text: Str) -> Text {
  if runs(text).any(run => logical_words.has(run.lower_ascii())) { return "" }
  if ["±", "→", "⊂", ","].any(it => not marks(text, [it]).is_empty()) { return "" }
  [mark] = marks(text, opposite_pairs.flat_map(pair => [pair.0, pair.1])) else return ""

  // A subject in words, as in "a prime is odd", may stand for many things at once.
  subject = text[..mark.start]
  if subject.is_blank()
      or subject.words().any(word => runs(word) is [run] and run.size > 2 and is_word(run)) {
    return ""
  }

  relation = text[mark.start..mark.end].lower_ascii()
  pair = opposite_pairs.first_where(it => it.0 == relation or it.1 == relation) else return ""
  "{subject}{if pair.0 == relation { pair.1 } else { pair.0 }}{text[mark.end..]}"
}

test "one relation is flipped" {
  expect opposite_of("|f(x) − L| < ε") == "|f(x) − L| ≥ ε"
  expect opposite_of("x ≤ min(a, b)") == "x > min(a, b)"
  expect opposite_of("x ∉ A") == "x ∈ A"
  expect opposite_of("n² is even") == "n² is not even"
  expect opposite_of("3 does not divide n") == "3 divides n"
  expect opposite_of("f is not onto") == "f is onto"
}

test "nothing is suggested where a flip could be wrong" {
  for text in [
    "0 < |x − a| < δ",
    "every prime is odd",
    "a square is positive",
    "x = 1 or 2",
    "a, b > 0",
    "f converges",
    "a_n is eventually 0",
  ] {
    expect opposite_of(text) == ""
  }
}
