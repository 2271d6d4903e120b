// Finds the variables that range over all the integers from some number on.
import ../logic/formula { Binder }
import ../notation/runs { is_among }
import ./marks { marks }

// Where the natural numbers start.
pub type Naturals = zero | one

// This leaves room to count a few numbers on.
pub type First = Int where it <= Int.max_value() - 8

// What's known of a variable so far. `least` is the latest start that's been given.
data Range { is_integer: Bool = false, is_natural: Bool = false, least: First? = none }

const spellings: List<(Str, Str)> = [
  (" greater than or equal to ", " ≥ "), (" greater than ", " > "), (" at least ", " ≥ "),
  (" in ", ", ∈ "), ("∈", ", ∈"), (" with ", ", "), (" and ", ", "),
]

// The first of the integers that a variable ranges over. It's none for any other range.
pub fn first_of(binder: Binder, naturals: Naturals) -> First? {
  // "Every integer greater than 1 is …" has its limit in its kind.
  start =
    marks(binder.kind, [" greater ", " at least ", " >", " ≥"]).first()?.start else binder.kind.size
  var range = try range_of_kind(binder.kind[..start].lower_ascii().trim_suffix("s"))
  var limit = "{binder.kind[start..]}, {binder.limit}"
  for (words, sign) in spellings { limit = limit.replace(words, sign) }
  for condition in limit.split(',') {
    match condition.trim().trim_prefix(binder.name).trim() {
      "" => {}
      "∈ ℕ" | "∈ℕ" => range.is_natural = true
      "∈ ℤ" | "∈ℤ" => range.is_integer = true
      else => range.start_at(try least_allowed(condition.trim(), binder.name))
    }
  }

  if range.is_natural { range.start_at(Int(naturals)) }
  if range.is_integer or range.is_natural { range.least } else { none }
}

// Whether the first number depends on where the natural numbers start.
pub fn needs_naturals(binder: Binder) -> Bool { first_of(binder, :zero) != first_of(binder, :one) }

// With these letters, "n ≥ 1" and "n in N" are usually about integers. This is the binder that says
// so, if it then has a first number.
pub fn as_integers(binder: Binder) -> Binder? {
  if not is_among(binder.name, "n m k") or first_of(binder, :zero) is not none { return none }
  limit: Text =
    " {binder.limit}".replace(" in N", " ∈ N").replace("∈N", "∈ N").replace("∈ N", "∈ ℕ").trim()
  has_no_kind = binder.kind == "" and limit == binder.limit
  meant = Binder { ..binder, kind: if has_no_kind { "integer" } else { binder.kind }, limit }
  _ = try first_of(meant, :zero)
  meant
}

fn Range.start_at(edit self, first: First) { @least = max(first, @least else first) }

fn range_of_kind(kind: Str) -> Range? {
  (adjective, noun) = kind.cut(' ')
  least: First? = match adjective {
    "positive" => 1
    "nonnegative" | "non-negative" => 0
    else => none
  }

  match if least is none { kind } else { noun else "" } {
    "" => Range { least }
    "integer" => Range { is_integer: true, least }
    "natural" | "natural number" => Range { is_natural: true, least }
    else => none
  }
}

// This reads "≥ 4", "n > 3" or "4 ≤ n".
fn least_allowed(condition: Str, name: Str) -> First? {
  for (before, after, step) in [("≥", "≤", 0), (">", "<", 1)] {
    bound = condition.trim_prefix(name).trim().strip_prefix(before)
      else condition.strip_suffix(name)?.trim().strip_suffix(after)
      else continue
    return First.of(try (try bound.trim().replace("−", "-").to_int()).checked_add(step))
  }

  none
}
