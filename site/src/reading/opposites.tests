// Each statement is built from its parts, so whether it has an ordinary word is known without
// reading it.

table Term  | text: Str {
  letter    | "x"
  term      | "a_n"
  product   | "2ab"
  sum       | "ax + by"
  triple    | "abc"
  applied   | "f(x)"
  absolute  | "|x − 1|"
  sine      | "sin y"
  inverse   | "arctan y"
  divisor   | "gcd(a, b)"
  measure   | "area(T)"
  remainder | "a mod n"
}

table Relation | symbol: Str | flipped: Str {
  equal        | "="         | "≠"
  unequal      | "≠"         | "="
  less         | "<"         | "≥"
  greater      | ">"         | "≤"
  at_most      | "≤"         | ">"
  at_least     | "≥"         | "<"
  member       | "∈"         | "∉"
  subset       | "⊆"         | "⊈"
  congruent    | "≡"         | "≢"
  factor       | "∣"         | "∤"
}

const remarks: List<Str> = [
  "on [0, 1]", "on(0, 1)", "in A", "at 0", "at +∞", "near +∞", "off E", "everywhere", "Somewhere",
  "nowhere", "infinitely often", "identically", "almost surely", "a.e.", "i.o", "up to sign",
  "with probability 1", "(locally)", "(on A)", "(x is real)", "throughout I", "once", "∀x",
]

test "a symbol is flipped just when the statement has no ordinary word" (
  left: Term,
  relation: Relation,
  right: Term,
) {
  statement = "{left.text} {relation.symbol} {right.text}"
  expect opposite_of(statement) == "{left.text} {relation.flipped} {right.text}"
  for remark in remarks {
    expect opposite_of("{statement} {remark}") == ""
    expect opposite_of("{remark} {statement}") == ""
  }
}

test "a verb is denied unless the statement says somewhere, everywhere or often" {
  (verb, denial) = each(
    ("f is zero", "f is not zero"),
    ("f is not zero", "f is zero"),
    ("p divides a_n", "p does not divide a_n"),
    ("p does not divide a_n", "p divides a_n"),
  )

  for remark in ["", " on A", " in ℤ"] { expect opposite_of(verb + remark) == denial + remark }
  for remark in [" somewhere", " Everywhere", " almost everywhere on A", " infinitely often"] {
    expect opposite_of(verb + remark) == ""
  }
}
