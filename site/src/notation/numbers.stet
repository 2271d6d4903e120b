// Writes numbers in place of letters. Nothing is simplified, and each piece is grouped as it was.
import ./names { pieces }
import ./places { closers, is_opener }
import ./runs { is_among, is_digit, is_one_letter, is_subscript, run_at, runs }
import ./tidy { superscript_digits }
import ./vocabulary { could_be_noun, is_function }

// `after("k")` is k + 1.
pub type Number = whole(Int) | after(Text)

pub data Numeral { name: Text, number: Number }

// A sum beside one of these is read whole.
const pauses = ", ; = ≠ < > ≤ ≥ ∈ ∉ ≡ ≢ ∣ ∤ is divides"

const large_operators = "Σ ∑ Π ∏ ⋃ ⋂ ∫ sum prod"

const dots: List<Str> = ["..", ". . .", "…", "⋯", "···", "· · ·", `\dots`, `\ldots`, `\cdots`]

pub fn has_dots(text: Str) -> Bool { dots.any(it => text.contains(it)) }

pub fn Number.text(self) -> Text {
  match self {
    :whole(value) => "{value}".replace("-", "−")
    :after(name) => "{name} + 1"
  }
}

// Every letter is replaced at once, so one that's just been put in is never replaced again.
pub fn with_numbers(text: Str, numerals: [Numeral]) -> Text {
  all = units(text)
  numbers = all.map(unit => copy numerals.first_where(it => it.name == unit)?.number)
  var written = copy all
  for at, number in numbers {
    if number is some(it) { written[at] = fitted(it, all, at) }
  }

  var output = "", start = 0, end = 0, is_wrapped = false
  for at, unit in written {
    if at == end {
      (start, end) = product_around(all, at)
      is_wrapped =
        is_bare_argument(all, start, end) and numbers[start..end].any(it => it is not none)
    }

    if at > 0 and (numbers[at - 1] is not none or numbers[at] is not none) {
      output.add(joint(all, written, at))
    }

    // "cos 1·x" would be the cosine of 1.
    if is_wrapped and at == start { output.add("(") }
    output.add(unit)
    if is_wrapped and at == end - 1 { output.add(")") }
  }

  output
}

// Each name is a unit, and so is each run between them.
pub fn units(text: Str) -> List<Text> {
  pieces(text).flat_map(piece => match piece {
    :name(name) => List.filled(1, name)
    :words(words) => runs(words)
  })
}

// The position of the bracket that a closing one pairs with.
pub fn opener_of(all: [Text], closer: Int) -> Int {
  var depth = 0
  for at in reverse 0..=closer {
    if is_among(all[at], closers) { depth += 1 }
    if is_opener(all[at]) { depth -= 1 }
    if depth == 0 { return at }
  }

  closer
}

fn fitted(number: Number, all: [Text], at: Int) -> Text {
  (text, before) = (number.text(), run_at(all, at - 1))

  // Without braces, a_1 would be the name a₁.
  if before == "_" { return "\{{text}}" }

  // A tower is drawn on one level, where 2^4² would look like 2⁴².
  is_in_tower = is_raised(run_at(all, at - 2))
    or run_at(all, at - 3) == "^"
    or is_raised(run_at(all, at + 1))
    or run_at(all, at + 1) == "^"
  if before == "^" and is_in_tower { return "\{({text})}" }

  is_bare = if text.parse_digits(10) is none {
    stands_alone(all, at)
  } else {
    not is_crowded(all, at)
  }

  if is_bare { text } else { "({text})" }
}

fn stands_alone(all: [Text], at: Int) -> Bool {
  (left, right) = (beside(all, at, -1), beside(all, at, 1))
  if run_at(all, at - 1) == "|" and run_at(all, at + 1) == "|" {
    return run_at(all, at - 2) is "" | " " | "("
  }

  (left == "" or is_among(left, pauses) or is_opener(left))
    and (right == "" or is_among(right, pauses) or is_among(right, closers))
}

// Whether figures would run into a neighbour that no dot can keep them from. "1/2·3" and "sin 2·3²"
// would cut a product in two, and "3·2 × 2 matrices" would make one.
fn is_crowded(all: [Text], at: Int) -> Bool {
  // Some people multiply with a full stop, which mustn't become a decimal point.
  if [-1, 1].any(side => run_at(all, at + side) == "." and is_factor(run_at(all, at + 2 * side))) {
    return true
  }

  if run_at(all, at - 1) == "^" { return false }
  if run_at(all, at + 1) == " " and is_digit(run_at(all, at + 2)) { return true }
  follows_factor = is_factor(run_at(all, at - 2)) and past_scripts(all, at - 2) == at - 2
  if follows_factor and all[at - 1] == " " { return true }

  (start, end) = product_around(all, at)
  is_tight = beside(all, start, -1) is "/" | "√" or is_function(operator_before(all, start))
  is_tight and end - start > 1 and not is_bare_argument(all, start, end)
}

// What goes between two units, at least one of which is now a number.
fn joint(all: [Text], written: [Text], at: Int) -> Str {
  (left, right) = (written[at - 1], written[at])
  if not is_factor(all[at]) { return "" }

  // Nothing is multiplied in "the nth term", or in "log₂n".
  if all[at..] is ["t", "h", " ", noun, ..] and could_be_noun(noun) { return "-" }
  base = past_scripts(all, at - 1)
  if base < at - 1 and takes_scripts(run_at(all, base)) { return " " }

  // A letter before a bracket would look like a function.
  if right.starts_with("(") {
    return if is_letter(left) or left.ends_with("}") or left is "′" | "'" { "·" } else { "" }
  }

  if is_letter(right) {
    return if is_digit(runs(left).last() else "") { "·" } else { "" }
  }

  ends_factor = is_factor(all[at - 1]) or base < at - 1 or is_among(left, closers) or left == "!"
  if ends_factor and right != all[at] { "·" } else { "" }
}

// The letters and digits that stand side by side with a unit.
fn product_around(all: [Text], at: Int) -> (Int, Int) {
  var start = at, end = at + 1
  if not is_factor(all[at]) { return (start, end) }
  while is_factor(run_at(all, start - 1)) { start -= 1 }
  while is_factor(run_at(all, end)) { end += 1 }
  (start, end)
}

// Whether a product is the whole of a function's argument, with no brackets around it.
fn is_bare_argument(all: [Text], start: Int, end: Int) -> Bool {
  next = run_at(all, end)
  end - start > 1
    and is_function(operator_before(all, start))
    and (next is "" | " " | "+" | "−" or is_among(next, pauses) or is_among(next, closers))
}

// This is the "sin" of "sin² nx".
fn operator_before(all: [Text], at: Int) -> Str {
  run_at(all, past_scripts(all, if run_at(all, at - 1) == " " { at - 2 } else { at - 1 }))
}

// If exponents or subscripts end at a position, this is where their base is.
fn past_scripts(all: [Text], at: Int) -> Int {
  unit = run_at(all, at)
  if is_raised(unit) or (unit.char_list() is [c] and is_subscript(c)) {
    return past_scripts(all, at - 1)
  }

  if unit is "−" | "√" | "|" or is_opener(unit) { return at }
  start = if unit is ")" | "}" { opener_of(all, at) } else { at }
  if run_at(all, start - 1) is "^" | "_" { past_scripts(all, start - 2) } else { at }
}

// The next unit to one side, past any space.
fn beside(all: [Text], at: Int, side: Int) -> Str {
  run_at(all, if run_at(all, at + side) == " " { at + 2 * side } else { at + side })
}

fn is_letter(unit: Str) -> Bool {
  is_one_letter(unit.first_chars(1)) and unit.char_list()[1..].all(is_subscript)
}

fn is_factor(unit: Str) -> Bool { is_digit(unit) or is_letter(unit) }

fn is_raised(unit: Str) -> Bool { unit != "" and superscript_digits.contains(unit) }

// A subscript or an exponent on one of these, as in log₂ or Σ_k, ends no factor.
fn takes_scripts(unit: Str) -> Bool { is_function(unit) or is_among(unit, large_operators) }
