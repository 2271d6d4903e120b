// Finds the variables that range over all the integers from some number on.
import ../logic/formula { Binder }
import ../notation/runs { is_among }
import ./kinds { Numbers, cut_at_limit, in_singular, least_for, numbers_called, numbers_in }

// Where the natural numbers start.
pub type Naturals = zero | one

// This leaves room to count a few numbers on.
pub type First = Int where it <= Int.max_value() - 8

// What's known of a variable so far. `least` is the latest start that's been given.
data Range { is_integer: Bool = false, is_natural: Bool = false, least: First? = none }

const spellings: List<(Str, Str)> = [
  (" greater than or equal to ", " ≥ "), (" greater than ", " > "), (" at least ", " ≥ "),
  (" in ", ", ∈ "), ("∈", ", ∈"), (" with ", ", "), (" and ", ", "),
]

// The first of the integers that a variable ranges over. It's none for any other range.
pub fn first_of(binder: Binder, naturals: Naturals) -> First? {
  (noun, own_limit) = cut_at_limit(binder.kind)

  // A "with" gives a first number only in the limit, so the kind "integer with n > 3" has none.
  if own_limit.starts_with(" with ") { return none }

  var range = try range_of_kind(in_singular(noun))
  var limit = "{own_limit}, {binder.limit}"
  for (words, sign) in spellings { limit = limit.replace(words, sign) }
  for condition in limit.split(',') {
    said = condition.trim().trim_prefix(binder.name).trim()
    if said.strip_prefix("∈") is some(set) {
      range = try range.within(try numbers_in(set.trim()))
    } else if said != "" {
      range.start_at(try least_allowed(condition.trim(), binder.name))
    }
  }

  if range.is_natural { range.start_at(Int(naturals)) }
  if range.is_integer or range.is_natural { range.least } else { none }
}

// Whether the first number depends on where the natural numbers start.
pub fn needs_naturals(binder: Binder) -> Bool { first_of(binder, :zero) != first_of(binder, :one) }

// With these letters, "n ≥ 1" and "n in N" are usually about integers. This is the binder that says
// so, if it then has a first number.
pub fn as_integers(binder: Binder) -> Binder? {
  if not is_among(binder.name, "n m k") or first_of(binder, :zero) is not none { return none }
  limit: Text =
    " {binder.limit}".replace(" in N", " ∈ N").replace("∈N", "∈ N").replace("∈ N", "∈ ℕ").trim()
  has_no_kind = binder.kind == "" and limit == binder.limit
  meant = Binder { ..binder, kind: if has_no_kind { "integer" } else { binder.kind }, limit }
  _ = try first_of(meant, :zero)
  meant
}

fn Range.start_at(edit self, first: First) { @least = max(first, @least else first) }

fn Range.within(self, numbers: Numbers) -> Range? {
  match numbers {
    :naturals => Range { ..self, is_natural: true }
    :integers => Range { ..self, is_integer: true }
    :some_naturals | :some_integers => none
  }
}

// Only a sign may come before the noun, since an adjective such as "even" leaves gaps.
fn range_of_kind(kind: Str) -> Range? {
  (adjective, rest) = kind.cut(' ')
  range = Range { least: least_for(adjective).map(it => Int(it)) }
  noun = if range.least is none { kind } else { rest else "" }
  if noun == "" { range } else { range.within(try numbers_called(noun)) }
}

// This reads "≥ 4", "n > 3" or "4 ≤ n".
fn least_allowed(condition: Str, name: Str) -> First? {
  for (before, after, step) in [("≥", "≤", 0), (">", "<", 1)] {
    bound = condition.trim_prefix(name).trim().strip_prefix(before)
      else condition.strip_suffix(name)?.trim().strip_suffix(after)
      else continue
    return First.of(try (try bound.trim().replace("−", "-").to_int()).checked_add(step))
  }

  none
}
