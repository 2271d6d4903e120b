// "Odd" is the opposite of "even" only for an integer, since a function or a fraction can be
// neither. This finds the expressions that are integers.
import ../logic/formula { Binder, Name }
import ../notation/glyphs { glyphs }
import ../notation/names { names_in, pieces }
import ../notation/runs { is_among, is_digit, runs }
import ../notation/tidy { superscript_digits }
import ./marks { marks }
import ./ranges { as_integers, first_of }

// What a letter stands for. A natural number isn't negative, so it can be an exponent.
type Sort = natural | integer | unknown

// `binders` has the quantifiers around a statement. `suspects` has the letters that the claim uses
// as it wouldn't use an integer, which matters only for a letter with no kind.
pub data Setting { binders: List<Binder> = [], suspects: List<Name> = [] }

// These go before a kind's noun. Any other word may change its meaning, as "Gaussian" does.
const adjectives = "positive nonnegative non-negative negative nonzero non-zero even odd"

// "Every integer greater than 1 is …" has its limit in its kind.
const limit_openings: List<Str> = [
  " greater ", " less ", " at ", " divisible ", " >", " ≥", " <", " ≤",
]

// With no kind, these are taken for integers. The rest are usually functions, sets or constants.
const integer_letters = "a b c d j k l m n p q r s t u v w x y z M N"

// These leave an integer an integer.
const operations = "+ − - · * × ! | ( ) [ ] , … gcd lcm min max mod"

const fractional_signs = "/ √ ℝ ℚ ℂ R Q"
const other_kinds = "real rational irrational complex function polynomial"

// Whether an expression is an integer for all values of its letters. In doubt, it says no.
pub fn Setting.is_integer(self, expression: Str) -> Bool {
  glyphs(expression.replace("...", "…")).all(part => match (part.level, part.is_name) {
    (:normal, true) => @sort_of(part.text) != :unknown
    (:raised, true) => @sort_of(part.text) == :natural
    (:normal, false) => is_arithmetic(part.text)
    (:raised, false) => is_arithmetic(part.text) and not runs(part.text).any(it => it is "−" | "-")
    (:lowered, _) => false
  })
}

// The letters in a statement that it gives some reason not to take for integers.
pub fn suspects_in(statement: Str) -> List<Name> {
  is_suspect = runs(statement).any(run => {
    is_among(run, fractional_signs) or is_among(run.lower_ascii().trim_suffix("s"), other_kinds)
  })

  if is_suspect { return names_in(statement) }
  all = pieces(statement)
  var found = List<Name>()
  for at, piece in all {
    if piece is :name(name) and all.get(at + 1) is some(:words(next)) and is_applied(name, next) {
      found.push(name)
    }
  }

  found
}

// "p(x + 1)" may be a function's value, but "n(n + 1)" is a product.
fn is_applied(name: Str, next: Str) -> Bool {
  ["_", "′", "\u{2033}", "'", "’"].any(it => next.starts_with(it))
    or (next.starts_with("(") and not is_among(name, "n m k"))
}

fn is_arithmetic(text: Str) -> Bool {
  runs(text).all(run => {
    run == " " or is_digit(run) or superscript_digits.contains(run) or is_among(run, operations)
  })
}

fn Setting.sort_of(self, name: Name) -> Sort {
  binder = @binders.last_where(it => it.name == name) else Binder { name }
  stated = [sort_of_kind(binder.kind), @sort_of_limit(binder), sort_of_range(binder)]
  if stated.has(:natural) { return :natural }
  if stated.has(:integer) { return :integer }

  // The claim doesn't say, so go by what the letter usually means.
  if @suspects.has(name) or binder.kind is not "" | "even" | "odd" { return :unknown }
  if binder.limit == "" and is_among(name.first_chars(1), integer_letters) { return :integer }

  // An N that's still in question may be a set of the claim's own.
  if binder.limit.contains("N") { return :unknown }
  as_integers(binder).map(meant => sort_of_range(meant)) else :unknown
}

fn sort_of_range(binder: Binder) -> Sort {
  first = first_of(binder, :zero) else return :unknown
  if first >= 0 { :natural } else { :integer }
}

fn sort_of_kind(kind: Str) -> Sort {
  end = marks(kind, limit_openings).first()?.start else kind.size
  words = kind[..end].lower_ascii().trim_suffix("s").words().list().map(word => "{word}")
  noun = words.filter(word => not is_among(word, adjectives)).join(" ")
  is_unsigned = words.any(word => word is "positive" | "nonnegative" | "non-negative")
  match noun {
    "natural" | "natural number" | "prime" | "prime number" | "prime integer" => :natural
    "composite" | "composite number" | "composite integer" | "perfect square" => :natural
    "number" if not words.any(word => word is "even" | "odd") => :unknown
    "integer" | "whole number" | "number" => if is_unsigned { :natural } else { :integer }
    else => :unknown
  }
}

// This reads "∈ ℤ" or "in N", with any condition after it, but not "∈ ℤ/3ℤ" or "∈ ℤ × ℤ".
fn Setting.sort_of_limit(self, binder: Binder) -> Sort {
  limit = binder.limit.trim_prefix("with {binder.name} ")
  rest = limit.strip_prefix("∈") else limit.strip_prefix("in ") else return :unknown
  end = marks(rest, [" with ", " and "]).first()?.start else rest.size
  set = rest[..end].trim()
  if @binders.any(it => it.name == set.first_chars(1)) { return :unknown }
  match set {
    "ℕ" | "N" | "ℕ₀" | "ℕ⁺" | "ℤ⁺" | "ℤ^+" | "Z^+" => :natural
    "ℤ" | "Z" => :integer
    else => :unknown
  }
}
