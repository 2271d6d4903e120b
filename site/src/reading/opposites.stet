// Suggests how a plain statement's negation reads. The person sees the suggestion and can change
// it.
import ../notation/names { has_ordinary_word }
import ../notation/runs { is_word, runs }
import ./clauses { has_logical_sign }
import ./marks { Mark, marks }

const opposite_pairs: List<(Str, Str)> = [
  (" is not ", " is "),
  (" does not divide ", " divides "),
  ("=", "≠"),
  ("<", "≥"),
  (">", "≤"),
  ("∈", "∉"),
  ("⊆", "⊈"),
  ("≡", "≢"),
  ("∣", "∤"),
]

// These relate two things as well, but the page has no opposite for them.
const other_relations = "≈≅∼~≃≪≫≺≻≼≽⩽⩾≮≯≰≱⊂⊃⊇⊊⊋⊄⊉∋∌∥∦⊥∝→↦"

// With one of these in it, a statement may hide some logic that a flipped symbol would get wrong.
const logical_words: List<Str> = [
  "and", "or", "if", "every", "each", "all", "any", "some", "no", "for", "when", "whenever",
  "where", "but", "unless", "always", "never", "sometimes", "eventually", "either", "neither", "as",
  "implies", "iff", "nor", "provided",
]

// "f is zero somewhere" and "f is not zero somewhere" can both be true.
const adverbs: List<Str> = ["somewhere", "everywhere", "often"]

// Returns "" unless the statement has exactly one relation, which can be flipped safely.
// `is_about_integer` says that its subject is one, and so is odd if it isn't even.
pub fn opposite_of(text: Str, is_about_integer: Bool = false) -> Text {
  // A side condition, as in "n! > 2^n (n ≥ 4)", is a second relation, and so hides a quantifier.
  claim if result != "" {
    text.char_list().count(
      c => c is '=' | '≠' | '<' | '>' | '≤' | '≥' | '∈' | '∉' | '⊆' | '⊈' | '≡' | '≢' | '∣' | '∤'
    ) <= 1
  }

  // A flip changes one relation, so it would leave a quantifier or a connective as it was.
  claim if result != "" {
    every c in text.char_list() {
      c is not '∀' | '∃' | '∄' | '∧' | '∨' | '¬' | '&' | '⇒' | '⇐' | '⇔' | '↔' | '⟹' | '⟸' | '⟺'
    }
  }

  if has_logical_word(text) or has_alternatives(text) { return "" }
  mark = outer_relation(text) else return ""
  if relations_in(text) != 1 or has_logical_sign(text) { return "" }
  if is_about_integer and parity_subject(text) is some(subject) {
    return "{subject} is {if text.ends_with("even") { "odd" } else { "even" }}"
  }

  is_verb = text[mark.start..].starts_with(" ")
  is_safe = if is_verb {
    not has_wordy_subject(text, mark) and not runs(text).any(run => adverbs.has(run.lower_ascii()))
  } else {
    // Where there's no limit, "lim a_n = L" and "lim a_n ≠ L" are both false.
    not has_ordinary_word(text) and not runs(text).has("lim")
  }

  if is_safe { flipped_at(text, mark) } else { "" }
}

// No other word gets an opposite of its own.
pub proof fn only_parity_is_reworded(text: Str) {
  claim if not text.ends_with(" is even") and not text.ends_with(" is odd") {
    opposite_of(text, is_about_integer: true) == opposite_of(text)
  }
}

// The "3n + 2" of "3n + 2 is even" or "3n + 2 is odd".
pub fn parity_subject(text: Str) -> Str? {
  text.strip_suffix(" is even") else try text.strip_suffix(" is odd")
}

pub fn has_relation(text: Str) -> Bool { relations_in(text) > 0 }

// Those in brackets count too, and so does a bar without a partner, as in "d | n".
fn relations_in(text: Str) -> Int {
  chars = text.char_list()
  verbs = runs(text).count(run => run.lower_ascii() is "is" | "divides" | "divide")
  others = chars.count(c => other_relations.contains("{c}")) + chars.count(c => c == '|') % 2
  chars.count(is_flippable) + verbs + others
}

fn is_flippable(c: Char) -> Bool {
  c is '=' | '≠' | '<' | '>' | '≤' | '≥' | '∈' | '∉' | '⊆' | '⊈' | '≡' | '≢' | '∣' | '∤'
}

fn has_logical_word(text: Str) -> Bool {
  runs(text).any(run => logical_words.has(run.lower_ascii()))
}

// "x = (1 ± √5)/2" is two statements in one, and so are "a, b > 0" and "x > 0; P(x)".
fn has_alternatives(text: Str) -> Bool {
  text.contains("±") or text.contains("∓") or not marks(text, [",", ";"]).is_empty()
}

// The relation to flip, if just one that has an opposite stands outside all brackets.
fn outer_relation(text: Str) -> Mark? {
  [mark] = marks(text, opposite_pairs.flat_map(pair => [pair.0, pair.1])) else return none
  if text[..mark.start].is_blank() { none } else { some(mark) }
}

// A subject in words, as in "a prime is odd", may stand for many things at once.
fn has_wordy_subject(text: Str, mark: Mark) -> Bool {
  text[..mark.start].words().any(word => runs(word) is [run] and run.size > 2 and is_word(run))
}

fn flipped_at(text: Str, mark: Mark) -> Text {
  relation = text[mark.start..mark.end].lower_ascii()
  pair = opposite_pairs.first_where(it => it.0 == relation or it.1 == relation) else return ""
  "{text[..mark.start]}{if pair.0 == relation { pair.1 } else { pair.0 }}{text[mark.end..]}"
}

test "one relation is flipped" {
  expect opposite_of("|f(x) − L| < ε") == "|f(x) − L| ≥ ε"
  expect opposite_of("x ≤ min(a, b)") == "x > min(a, b)"
  expect opposite_of("x ∉ A") == "x ∈ A"
  expect opposite_of("n² is even") == "n² is not even"
  expect opposite_of("3 does not divide n") == "3 divides n"
  expect opposite_of("f is not onto") == "f is onto"
}

test "nothing is suggested where a flip could be wrong" {
  for text in [
    "0 < |x − a| < δ",
    "every prime is odd",
    "a square is positive",
    "x = 1 or 2",
    "a, b > 0",
    "f converges",
    "a_n is eventually 0",
    "lim a_n = L",
    "f(x) = const",
  ] {
    expect opposite_of(text) == ""
  }
}
