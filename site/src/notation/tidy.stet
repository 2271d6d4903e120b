// Turns what's easy to type, such as "eps <= x_1^2", into what's easy to read: "ε ≤ x₁²".
import ./runs { is_among, is_digit, is_one_letter, run_at, runs }
import ./vocabulary { could_be_noun }

// Longer spellings come first, so that "<=>" isn't read as "<=" and ">".
const operators: List<(Str, Str)> = [
  ("<=>", "⇔"), ("<->", "↔"), ("<=", "≤"), (">=", "≥"), ("!=", "≠"), ("=>", "⇒"), ("->", "→"),
]

// Each row has some forms of letters, the plain letters that they stand for, and the sign that goes
// before those. The italics come with text that's pasted from a typeset page. ᶜ is left out, since
// it marks a complement.
const letter_forms: List<(Str, Str, Str)> = [
  ("ᵃᵇᵈᵉᶠᵍʰⁱʲᵏˡᵐⁿᵒᵖʳˢᵗᵘᵛʷˣʸᶻ", "abdefghijklmnoprstuvwxyz", "^"),
  ("ₐₑₕᵢⱼₖₗₘₙₒₚᵣₛₜᵤᵥₓ", "aehijklmnoprstuvx", "_"),
  ("𝑎𝑏𝑐𝑑𝑒𝑓𝑔ℎ𝑖𝑗𝑘𝑙𝑚𝑛𝑜𝑝𝑞𝑟𝑠𝑡𝑢𝑣𝑤𝑥𝑦𝑧", "abcdefghijklmnopqrstuvwxyz", ""),
  ("𝐴𝐵𝐶𝐷𝐸𝐹𝐺𝐻𝐼𝐽𝐾𝐿𝑀𝑁𝑂𝑃𝑄𝑅𝑆𝑇𝑈𝑉𝑊𝑋𝑌𝑍", "ABCDEFGHIJKLMNOPQRSTUVWXYZ", ""),
  ("𝛼𝛽𝛾𝛿𝜀𝜁𝜂𝜃𝜄𝜅𝜆𝜇𝜈𝜉𝜋𝜌𝜎𝜏𝜐𝜑𝜒𝜓𝜔𝜖ϵµ", "αβγδεζηθικλμνξπρστυφχψωεεμ", ""),
]

// These work with or without a backslash.
const letters: List<(Str, Str)> = [
  ("alpha", "α"), ("beta", "β"), ("gamma", "γ"), ("delta", "δ"), ("epsilon", "ε"), ("eps", "ε"),
  ("varepsilon", "ε"), ("eta", "η"), ("theta", "θ"), ("lambda", "λ"), ("mu", "μ"), ("pi", "π"),
  ("sigma", "σ"), ("phi", "φ"), ("omega", "ω"), ("sqrt", "√"), ("forall", "∀"),
]

// These need their backslash, as in LaTeX.
const commands: List<(Str, Str)> = [
  ("exists", "∃"), ("in", "∈"), ("notin", "∉"), ("subseteq", "⊆"), ("cup", "∪"), ("cap", "∩"),
  ("le", "≤"), ("leq", "≤"), ("ge", "≥"), ("geq", "≥"), ("ne", "≠"), ("neq", "≠"), ("to", "→"),
  ("land", "∧"), ("lor", "∨"), ("neg", "¬"), ("implies", "⇒"), ("iff", "⇔"), ("cdot", "·"),
  ("mid", "∣"), ("equiv", "≡"), ("infty", "∞"), ("emptyset", "∅"), ("N", "ℕ"), ("Z", "ℤ"),
  ("Q", "ℚ"), ("R", "ℝ"), ("C", "ℂ"), ("sum", "Σ"), ("prod", "Π"),
]

// Each of these has a command above, and is also typed as in `\mathbb{N}`.
const number_sets = "N Z Q R C"

// These follow a letter and a hyphen, as in "k-ary", and are short enough to look like products.
const short_endings = "ary gon set net map cut"

pub const subscript_digits = "₀₁₂₃₄₅₆₇₈₉"
pub const superscript_digits = "⁰¹²³⁴⁵⁶⁷⁸⁹"

pub fn tidy(typed: Str) -> Text {
  var text = with_plain_letters(typed.words().list().join(" "))
  for (spelling, symbol) in operators { text = text.replace(spelling, symbol) }
  with_minus_signs(with_small_digits(with_symbols(with_number_sets(text))))
}

// Rewrites a run of digits in one of the two small alphabets above.
pub fn in_small_digits(digits: Str, alphabet: Str) -> Text {
  small = alphabet.char_list()
  digits.char_list().filter_map(c => small.get(try c.to_digit(10))).map(c => "{c}").join("")
}

// The x_{1} that's meant if x₁ was typed for a term of x.
pub fn as_term(name: Str) -> Text {
  digits = name.char_list().filter_map(c => subscript_digits.char_list().find(c))
  "{name.first_chars(1)}_\{{digits.map(digit => "{digit}").join("")}}"
}

fn look_up(spellings: [(Str, Str)], word: Str) -> Text? {
  spellings.first_where(entry => entry.0 == word).map(entry => "{entry.1}")
}

fn with_plain_letters(text: Str) -> Text {
  var output = ""
  for c in text.chars {
    row = if c > '~' { letter_forms.first_where(it => it.0.contains("{c}")) } else { none }
    if row is some((forms, plain, sign)) and forms.char_list().find(c) is some(at) {
      output.add("{sign}{plain.char_list()[at]}")
    } else {
      output.push_char(c)
    }
  }

  output
}

fn with_number_sets(typed: Str) -> Text {
  var text: Text = typed
  for letter in number_sets.words() {
    symbol = look_up(commands, letter) else panic("each set has a command")
    text = text.replace("\\mathbb\{{letter}}", symbol)
  }

  text
}

fn with_symbols(text: Str) -> Text {
  var parts = List<Text>()
  for run in runs(text) {
    has_backslash = parts.last() == "\\"
    command = if has_backslash { look_up(commands, run) } else { none }
    symbol = if command is none { look_up(letters, run) } else { command }
    if has_backslash and symbol is not none { parts.pop() }
    parts.push(symbol else run)
  }

  parts.join("")
}

fn with_small_digits(text: Str) -> Text {
  all = runs(text)
  var output = "", alphabet: Str? = none
  for at, run in all {
    is_before_digit = is_digit(run_at(all, at + 1))
    if is_before_digit and (run == "_" or (run == "^" and not is_decimal(all, at + 1))) {
      alphabet = if run == "^" { superscript_digits } else { subscript_digits }
    } else if is_digit(run) and alphabet is some(small) {
      output.add(in_small_digits(run, small))
    } else {
      output.add(run)
      alphabet = if is_before_digit and is_one_letter(run) { subscript_digits } else { none }
    }
  }

  output
}

// There's no small decimal point, so "x^0.5" stays as it's typed.
fn is_decimal(all: [Text], start: Int) -> Bool {
  var at = start
  while is_digit(run_at(all, at)) { at += 1 }
  run_at(all, at) == "." and is_digit(run_at(all, at + 1))
}

// A hyphen between words, as in "one-to-one", stays a hyphen.
fn with_minus_signs(text: Str) -> Text {
  all = runs(text)
  var output = ""
  for at, run in all {
    output.add(if run == "-" and not is_hyphen(all, at) { "−" } else { run })
  }

  output
}

fn is_hyphen(all: [Text], at: Int) -> Bool {
  (before, after) = (run_at(all, at - 1), run_at(all, at + 1))
  if before.char_count() + after.char_count() > 4 { return true }

  // Compare "n-th root" with "f(x-th)".
  is_ordinal = after == "th" and run_at(all, at + 2) == " " and could_be_noun(run_at(all, at + 3))
  before is not "" | " " and (is_ordinal or is_among(after, short_endings))
}

test "typed shorthand becomes notation" {
  expect tidy("  eps <= x_1^2 \n+ y2 ") == "ε ≤ x₁² + y₂"
  expect tidy(`\forall n \in \N, n^10 != \delta`) == "∀ n ∈ ℕ, n¹⁰ ≠ δ"
  expect tidy("P <=> Q => R") == "P ⇔ Q ⇒ R"
  expect tidy("|x-a| is one-to-one") == "|x−a| is one-to-one"
}

test "LaTeX's sums, products and sets of numbers become symbols" {
  expect tidy(`\sum_{k=1}^n k < \prod_{k=1}^n k`) == `Σ_{k=1}^n k < Π_{k=1}^n k`
  expect tidy(`\mathbb{N} \mathbb{Z}/n\mathbb{Z} \mathbb{Q}x \mathbb{R}^2 \mathbb{C}`)
    == "ℕ ℤ/nℤ ℚx ℝ² ℂ"
  expect tidy(`the sum, a prod, \summit and \mathbb{F}`)
    == `the sum, a prod, \summit and \mathbb{F}`
}

test "ordinary words are left alone" {
  expect tidy("there exists a step in the pipeline") == "there exists a step in the pipeline"
  expect tidy("a_n < 2^n + 12") == "a_n < 2^n + 12"
}

test "tidied text is all on one line" (before: Text, after: Text) {
  expect not tidy("{before}\n{after}").has('\n')
}
