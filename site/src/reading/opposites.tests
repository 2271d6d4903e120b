// Each statement is built from its parts, so whether it has an ordinary word is known without
// reading it.
import ./clauses { has_logic }

table Term  | text: Str {
  letter    | "x"
  term      | "a_n"
  product   | "2ab"
  sum       | "ax + by"
  triple    | "abc"
  applied   | "f(x)"
  absolute  | "|x − 1|"
  sine      | "sin y"
  inverse   | "arctan y"
  divisor   | "gcd(a, b)"
  measure   | "area(T)"
  remainder | "a mod n"
}

table Relation | symbol: Str | flipped: Str {
  equal        | "="         | "≠"
  unequal      | "≠"         | "="
  less         | "<"         | "≥"
  greater      | ">"         | "≤"
  at_most      | "≤"         | ">"
  at_least     | "≥"         | "<"
  member       | "∈"         | "∉"
  subset       | "⊆"         | "⊈"
  congruent    | "≡"         | "≢"
  factor       | "∣"         | "∤"
}

const remarks: List<Str> = [
  "on [0, 1]", "on(0, 1)", "in A", "at 0", "at +∞", "near +∞", "off E", "everywhere", "Somewhere",
  "nowhere", "infinitely often", "identically", "almost surely", "a.e.", "i.o", "up to sign",
  "with probability 1", "(locally)", "(on A)", "(x is real)", "throughout I", "once", "∀x",
]

test "a symbol is flipped just when the statement has no ordinary word" (
  left: Term,
  relation: Relation,
  right: Term,
) {
  statement = "{left.text} {relation.symbol} {right.text}"
  expect opposite_of(statement) == "{left.text} {relation.flipped} {right.text}"
  for remark in remarks {
    expect opposite_of("{statement} {remark}") == ""
    expect opposite_of("{remark} {statement}") == ""
  }
}

test "a verb is denied unless the statement says somewhere, everywhere or often" {
  (verb, denial) = each(
    ("f is zero", "f is not zero"),
    ("f is not zero", "f is zero"),
    ("p divides a_n", "p does not divide a_n"),
    ("p does not divide a_n", "p divides a_n"),
  )

  for remark in ["", " on A", " in ℤ"] { expect opposite_of(verb + remark) == denial + remark }
  for remark in [" somewhere", " Everywhere", " almost everywhere on A", " infinitely often"] {
    expect opposite_of(verb + remark) == ""
  }
}

// # stands for a second relation.
table Aside | text: Str {
  round     | "(#)"
  square    | "[#]"
  curly     | "\{#}"
  nested    | "((#))"
  set       | "· |\{k : #}|"
  subscript | "+ max_\{#} a_k"
}

test "a second relation stops a flip, however it's bracketed" (
  left: Term,
  relation: Relation,
  second: Relation,
  aside: Aside,
) {
  for symbol in [second.symbol, "|", "≈", "⊂", "⊇", "→", "is", "divides"] {
    condition = aside.text.replace("#", "k {symbol} 4")
    for statement in ["{left.text} {relation.symbol} 2", "f is even", "p does not divide q"] {
      expect opposite_of("{statement} {condition}") == ""
      expect opposite_of("{condition} {statement}") == ""
    }
  }
}

test "a chain, a choice of sign or a limit isn't flipped" {
  for text in [
    "x ≈ y > 0",
    "d | n > 0",
    "A ⊇ B = C",
    "x = (1 ± √5)/2",
    "x > 0; P(x)",
    "lim_\{n} a_n = L",
    "L = lim a_n",
  ] {
    expect (text, opposite_of(text)) == (text, "")
  }
}

const connectives: List<Str> = [
  "∧", "∨", "⊻", "⇒", "⇐", "⇔", "↔", "⟹", "⟸", "⟺", "⟷", "&", "&&", "||", `/\`, `\/`, "and", "or",
  "nor", "iff", "implies", "only if", "unless", "provided", `\wedge`, `\vee`, `\Rightarrow`,
]

test "a statement with logic in it is never flipped, and is kept apart from its neighbors" (
  left: Term,
  relation: Relation,
) {
  for statement in ["{left.text} {relation.symbol} 2", "n is even", "p does not divide q"] {
    joined = connectives.flat_map(it => ["P {it} {statement}", "{statement} {it} P"])
    for text in joined + ["∀n", "∃n", "∄n", "¬"].map(it => "{it} {statement}") {
      expect (text, opposite_of(text), has_logic(text)) == (text, "", true)
    }
  }

  expect opposite_of("||x|| {relation.symbol} 2") == "||x|| {relation.flipped} 2"
}
