// Common words that hide a quantifier. Writing the definition out is often how a proof gets going.
import ../logic/formula { Formula, Name }
import ../logic/spelling { Alias, renamed, spelled_binder }
import ../logic/wording { sentence }
import ../notation/names { has_ordinary_word, names_in, unused }
import ../notation/runs { is_word, runs }
import ../notation/vocabulary { is_function }
import ../reading/clauses { has_logic }
import ../reading/marks { after_opening }
import ../reading/opposites { has_relation }
import ../reading/quantifiers { read_quantified }

// Returns a sentence that means the same, with variables that avoid the names in `taken`.
pub fn definition_of(text: Str, taken: [Name]) -> Text? {
  used = taken + names_in(text)
  (k, p, q, x) =
    (unused("kmj", used), unused("pac", used), unused("qbd", used), unused("xyz", used))
  if uniqueness(text, used) is some(definition) { return definition }
  if subject(text, " is even") is some(n) {
    return "there exists an integer {k} such that {n} = 2{k}"
  }

  if subject(text, " is odd") is some(n) {
    return "there exists an integer {k} such that {n} = 2{k} + 1"
  }

  if subject(text, " is rational") is some(r) {
    return "there exists an integer {p} such that there exists an integer {q} ≠ 0 such that {r} = {p}/{q}"
  }

  if sides(text, " divides ") is some((d, n)) {
    // Side by side, I and m would be the function Im.
    factor = if d.char_count() > 1 or is_function("{d}{k}") { "({d})" } else { d }
    return "there exists an integer {k} such that {n} = {factor}{k}"
  }

  (inner, outer) = try sides(text, " ⊆ ")
  "for every {x}, if {x} ∈ {inner}, then {x} ∈ {outer}"
}

// One thing has the property, and anything that has it is that thing.
fn uniqueness(text: Str, used: [Name]) -> Text? {
  openings = [
    "there exists a unique ",
    "there is a unique ",
    "there is exactly one ",
    "there exists exactly one ",
  ]
  rest = try after_opening(text, openings)
  :quantified(_, binder, :unread(property)) =
    try read_quantified(:existential, rest) else return none

  // Words that were rearranged, or that no pause sets off, have more than this one variable in
  // them.
  head = try rest.strip_suffix(property)
  is_set_off =
    [" that ", " with ", " satisfying ", " which ", ", ", ": "].any(it => head.ends_with(it))
  if binder.kind.ends_with("(") or not (is_set_off or property.starts_with("(")) { return none }

  other = unused("yzw", used)
  aliases = [Alias { written: binder.name, shown: other }]
  rival = Formula.joined(
    :implies,
    :unread(renamed(property, aliases)),
    :unread("{other} = {binder.name}"),
  )
  alone = Formula.quantified(:universal, spelled_binder(binder, other, aliases, [other]), rival)
  sentence(:quantified(:existential, binder, :joined(:both, :unread("({property})"), alone)))
}

fn subject(text: Str, ending: Str) -> Text? {
  found = try text.strip_suffix(ending)
  if is_expression(found) { some(found) } else { none }
}

fn sides(text: Str, middle: Str) -> (Text, Text)? {
  (left, some(right)) = text.cut_text(middle) else return none
  if is_expression(left) and is_expression(right) { some((left, right)) } else { none }
}

// A definition is put around its terms, so each has to be one term, with no relation or logic in
// it.
fn is_expression(text: Str) -> Bool {
  runs(text).all(run => not is_word(run) or run.size == 2)
    and not has_ordinary_word(text)
    and not has_logic(text)
    and not has_relation(text)
}

test "a definition is written out with a name that's free" {
  expect definition_of("n² is odd", []) == "there exists an integer k such that n² = 2k + 1"
  expect definition_of("k is even", ["m"]) == "there exists an integer j such that k = 2j"
  expect definition_of("a + 1 divides b", []) == "there exists an integer k such that b = (a + 1)k"
  expect definition_of("A ∩ B ⊆ A", ["x"]) == "for every y, if y ∈ A ∩ B, then y ∈ A"
}

test "a unique thing exists, and has no rival" {
  expect definition_of("there is a unique integer x such that x + y = 0", [])
    == "there exists an integer x such that (x + y = 0) and (for every integer z, if z + y = 0, then z = x)"
}

test "a statement in words has no definition to offer" {
  expect definition_of("the number of primes is even", []) is none
  expect definition_of("x < 1", []) is none
}
