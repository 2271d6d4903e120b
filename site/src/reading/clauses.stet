// Finds the logic that's left inside a plain statement, which could run into the words around it.
// A needless pair of brackets does no harm, so these lean toward saying yes.
import ../notation/names { has_ordinary_word }
import ../notation/runs { is_among, runs }
import ./marks { after_opening, inside_brackets, marks }

const conditional_words = "if iff then implies when whenever unless provided ⇒ ⇔ ↔ ⇐ ⟹ ⟺ ⟸ ⟷"

const joining_words = "and or nor but either neither that where while except → ;"

const quantifying_words = """
  for every each all any some no there exist exists unique exactly many infinitely sufficiently
  enough always never sometimes eventually somewhere everywhere nowhere often
  """

// These are the ways to type a connective that `tidy` leaves as they are.
const typed_connectives: List<Str> = [
  " || ",
  `/\`,
  `\/`,
  `\wedge`,
  `\vee`,
  `\lnot`,
  `\Rightarrow`,
  `\Leftarrow`,
  `\Leftrightarrow`,
]

// Whether there's a sign that may stand for a quantifier or a connective.
pub fn has_logical_sign(words: Str) -> Bool {
  words.char_list().any(is_logical_sign) or typed_connectives.any(it => words.contains(it))
}

fn is_logical_sign(c: Char) -> Bool {
  c is '∀' | '∃' | '∄' | '∧' | '∨' | '⊻' | '¬' | '&' | '↔' | '⇍'..='⇔' | '⟷'..='⟺'
}

// Whether an "and" or an "or" beside the words could be taken for a part of them.
pub fn has_logic(words: Str) -> Bool {
  if is_enclosed(words) { return false }
  all = runs(words.lower_ascii())
  all.any(run => [conditional_words, joining_words, quantifying_words].any(it => is_among(run, it)))
    or has_logical_sign(words)
    or after_opening(words, ["not ", "at most ", "at least ", "only "]) is not none
    or has_comma(words)
    or has_remark(words, all)
}

// Whether a "then" after the words could be taken for a part of them.
pub fn has_condition(words: Str) -> Bool {
  not is_enclosed(words) and runs(words.lower_ascii()).any(run => is_among(run, conditional_words))
}

// Whether the words would go on the list in "for every x, …", as "a, b > x" would.
pub fn opens_with_list(words: Str) -> Bool {
  has_comma(words) and after_opening(words, ["for ", "if ", "there ", "when"]) is none
}

// Whether the words have something that would end a quantifier's limit.
pub fn has_pause(words: Str) -> Bool { not marks(words, [",", " such that "]).is_empty() }

fn has_comma(words: Str) -> Bool { not marks(words, [","]).is_empty() }

fn is_enclosed(words: Str) -> Bool {
  words.starts_with("(") and inside_brackets(words) is not none
}

// The "on A" of "f > 0 on A" is a quantifier too.
fn has_remark(words: Str, all: [Text]) -> Bool {
  all.any(run => is_among(run, "= ≠ < > ≤ ≥")) and has_ordinary_word(words)
}

test "logic is found in words and in symbols" {
  for words in [
    "x is positive or negative",
    "there is a unique x such that P(x)",
    "a_n > 0 for infinitely many n",
    "Exactly one x satisfies P(x)",
    "at most one x has P(x)",
    "it is not the case that P",
    "not P",
    "P → Q",
    "∀x P(x)",
    "a, b > 0",
    "f > 0 on A",
    "n > 0 (for all n)",
    "(P) or (Q)",
    "x ∈ [0, 1[ or x ∈ ]2, 3]",
  ] {
    expect (words, has_logic(words)) == (words, true)
  }
}

test "a simple statement has none, and nor has one that's in brackets already" {
  for words in [
    "P",
    "n is not even",
    "x is at most 5",
    "f is continuous on [0, 1]",
    "gcd(a, b) = 1",
    "a ≡ b (mod n)",
    "0 < |x − a| < δ",
    "ax + by = 1",
    "(P or Q)",
    "…",
  ] {
    expect (words, has_logic(words)) == (words, false)
  }
}
