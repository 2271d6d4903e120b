// "Odd" is the opposite of "even" only for an integer, since a function or a fraction can be
// neither. This finds the expressions that a claim says are integers.
import ../logic/formula { Binder, Formula, Name }
import ../notation/glyphs { glyphs }
import ../notation/names { is_name }
import ../notation/runs { is_among, is_digit, runs }
import ../notation/tidy { superscript_digits }
import ./clauses { has_condition }
import ./kinds { Numbers, cut_at_limit, in_singular, least_for, numbers_called, numbers_in }
import ./marks { after_opening, marks }
import ./ranges { first_of }

// What a letter stands for. A natural number isn't negative, so it can be an exponent.
type Sort = natural | integer | unknown

// `binders` has the quantifiers around a statement. `assumed` has what the hypotheses around it say
// of a letter, as a quantifier would put it.
pub data Setting { binders: List<Binder> = [], assumed: List<Binder> = [] }

// These go before a kind's noun. Any other word may change its meaning, as "Gaussian" does.
const adjectives = """
  positive nonnegative non-negative negative nonzero non-zero even odd distinct consecutive coprime
  """

// These leave an integer an integer.
const operations = "+ − - · * × ! | ( ) [ ] , … gcd lcm min max mod"

// The setting of a quantifier's body. What was assumed of its letter was about some other thing.
pub fn Setting.inside(self, binder: Binder) -> Setting {
  condition = " {binder.limit}".cut_text(" with ").1 else ""
  Setting {
    binders: copy @binders + [binder],
    assumed: @assumed.filter(it => it.name != binder.name) + described_by(condition),
  }
}

// The setting of both sides of an if-then. Where its hypothesis fails, neither side's wording can
// change whether it's true.
pub fn Setting.assuming(self, hypothesis: Formula) -> Setting {
  Setting { binders: copy @binders, assumed: copy @assumed + assumed_by(hypothesis) }
}

// Whether an expression is an integer for all values of its letters. In doubt, it says no.
pub fn Setting.is_integer(self, expression: Str) -> Bool {
  glyphs(expression.replace("...", "…")).all(part => match (part.level, part.is_name) {
    (:normal, true) => @sort_of(part.text) != :unknown
    (:raised, true) => @sort_of(part.text) == :natural
    (:normal, false) => is_arithmetic(part.text)
    (:raised, false) => is_arithmetic(part.text) and not runs(part.text).any(it => it is "−" | "-")
    (:lowered, _) => false
  })
}

fn assumed_by(hypothesis: Formula) -> List<Binder> {
  match hypothesis {
    :plain(plain) => described_by(plain.text)
    :joined(:both, a, b) => assumed_by(a) + assumed_by(b)
    else => []
  }
}

// This reads "n is an integer", "a and b are integers" or "x, y ∈ ℤ".
fn described_by(statement: Str) -> List<Binder> {
  mark = marks(statement, [" is a ", " is an ", " is in ", " are in ", " are ", " in ", "∈"])
      .first()
    else return []
  (link, rest) = (statement[mark.start..mark.end], mark.after(statement))
  names = mark.before(statement)
    .replace(", and ", ",")
    .replace(" and ", ",")
    .split(',')
    .list()
    .map(name => "{name.trim()}")
  is_hedged = has_alternative(rest) or has_condition(rest) or not marks(rest, [" for "]).is_empty()
  if is_hedged or not names.all(name => is_name(name)) { return [] }
  if link == "∈" or link.ends_with(" in ") {
    return names.map(name => Binder { name, limit: "∈ {rest}" })
  }

  // A bare adjective names no kind, since polynomials too "are prime".
  if link == " are " and not cut_at_limit(rest).0.ends_with("s") { return [] }
  names.map(name => Binder { name, kind: rest })
}

// "An integer greater than 1 or a fraction" needn't be an integer.
fn has_alternative(text: Str) -> Bool {
  marks(text, [" or "])
    .any(mark => after_opening(mark.after(text), ["equal ", "greater ", "less "]) is none)
}

fn is_arithmetic(text: Str) -> Bool {
  runs(text).all(run => {
    run == " " or is_digit(run) or superscript_digits.contains(run) or is_among(run, operations)
  })
}

fn Setting.sort_of(self, name: Name) -> Sort {
  own = @binders.last_where(it => it.name == name) else Binder { name }
  stated = (@assumed.filter(it => it.name == name) + [own]).flat_map(binder => [
    sort_of_kind(binder.kind),
    @sort_of_limit(binder),
    sort_of_range(binder),
  ])
  if stated.has(:natural) { :natural } else if stated.has(:integer) { :integer } else { :unknown }
}

fn sort_of_range(binder: Binder) -> Sort {
  first = first_of(binder, :zero) else return :unknown
  if first >= 0 { :natural } else { :integer }
}

fn sort_of_kind(kind: Str) -> Sort {
  if has_alternative(kind) { return :unknown }
  words = in_singular(cut_at_limit(kind).0).words().list().map(word => "{word}")
  noun = words.filter(word => not is_among(word, adjectives)).join(" ")
  is_even_or_odd = noun == "number" and words.any(word => word is "even" | "odd")
  sort: Sort = if is_even_or_odd { :integer } else { sort_among(numbers_called(noun)) }
  if sort == :integer and words.any(word => least_for(word) is not none) { :natural } else { sort }
}

// This reads "∈ ℤ" or "in N", with any condition after it, but not "∈ ℤ/3ℤ" or "∈ ℤ × ℤ".
fn Setting.sort_of_limit(self, binder: Binder) -> Sort {
  limit = binder.limit.trim_prefix("with {binder.name} ")
  rest = limit.strip_prefix("∈") else limit.strip_prefix("in ") else return :unknown
  end = marks(rest, [" with ", " such that ", " and ", ","]).first()?.start else rest.size
  set = rest[..end].trim()
  if has_alternative(rest.cut_text(" with ").0) { return :unknown }
  if @binders.any(it => it.name == set.first_chars(1)) { return :unknown }
  sort_among(numbers_in(set))
}

fn sort_among(numbers: Numbers?) -> Sort {
  match numbers {
    some(:naturals | :some_naturals) => :natural
    some(:integers | :some_integers) => :integer
    none => :unknown
  }
}
