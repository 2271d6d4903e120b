import ./formula { Plain, said }

test "quantifiers and an if-then read as one sentence" {
  inside = Formula.joined(:implies, said("n ≥ N"), said("1/n < ε"))
  some_n = Formula.quantified(:existential, Binder { name: "N", kind: "integer" }, inside)
  whole = Formula.quantified(:universal, Binder { name: "ε", limit: "> 0" }, some_n)
  expect text_of(capitalized(worded(whole)))
    == "For every ε > 0, there exists an integer N such that if n ≥ N, then 1/n < ε"
}

test "brackets show what belongs together" {
  (p, q, r) = (said("P"), said("Q"), said("R"))
  expect sentence(:joined(:both, :joined(:either, p, q), r)) == "(P or Q) and R"
  expect sentence(:joined(:either, p, :joined(:either, q, r))) == "P or Q or R"
  expect sentence(:joined(:both, :quantified(:universal, Binder { name: "x" }, p), q))
    == "(for every x, P) and Q"
  expect sentence(:denied(:joined(:both, p, q))) == "not (P and Q)"
}

test "a statement that has logic of its own is kept apart from the logic around it" {
  (unique, q) = (said("there is a unique x such that P(x)"), said("Q"))
  expect sentence(:joined(:both, unique, q)) == "(there is a unique x such that P(x)) and Q"
  expect sentence(:joined(:equivalent, q, :unread("R or S"))) == "Q if and only if (R or S)"
  expect sentence(:joined(:either, said("(R and S)"), q)) == "(R and S) or Q"
  expect sentence(:joined(:implies, said("if R then S"), q)) == "if (if R then S), then Q"

  between = Formula.plain(Plain { text: "0 < x < 1", opposite: "x ≤ 0 or x ≥ 1" })
  expect sentence(:joined(:either, between, q)) == "0 < x < 1 or Q"
  expect sentence(Formula.joined(:either, between, q).negated()) == "(x ≤ 0 or x ≥ 1) and not Q"

  x = Binder { name: "x" }
  expect sentence(:quantified(:universal, x, said("a, b > x"))) == "for every x, (a, b > x)"
  expect sentence(:quantified(:universal, Binder { ..x, limit: "with a, b > x" }, q))
    == "for every x with (a, b > x), Q"
}

test "a statement with logic of its own needs no brackets where nothing could run into it" {
  either = said("x is positive or negative")
  expect sentence(either) == "x is positive or negative"
  expect sentence(:joined(:implies, either, either))
    == "if x is positive or negative, then x is positive or negative"
  expect sentence(:quantified(:universal, Binder { name: "x" }, said("for n large enough, x < n")))
    == "for every x, for n large enough, x < n"
}

test "a plain statement is negated in its own words, if it has any" {
  expect sentence(:denied(:plain(Plain { text: "x < 1", opposite: "x ≥ 1" }))) == "x ≥ 1"
  expect sentence(:denied(said("f converges"))) == "not (f converges)"
}

test "a binder's requirement is a statement" {
  wording_of = [
    (Binder { name: "k", kind: "integer" }, "k is an integer"),
    (Binder { name: "δ", kind: "real number", limit: "> 0" }, "δ is a real number and δ > 0"),
    (Binder { name: "x", limit: "in A" }, "x is in A"),
    (Binder { name: "x", limit: "with x² < 2" }, "x² < 2"),
    (Binder { name: "x", limit: "with x < 0 or x > 1" }, "x < 0 or x > 1"),
    (
      Binder { name: "n", kind: "integer", limit: "with n < 0 or n > 1" },
      "n is an integer and (n < 0 or n > 1)",
    ),
    (
      Binder { name: "n", kind: "square or cube", limit: "> 1" },
      "(n is a square or cube) and n > 1",
    ),
    (Binder { name: "n", kind: "integer", limit: "in A" }, "n is an integer and n is in A"),
  ]

  for (binder, expected) in wording_of { expect text_of(requirement(binder)) == expected }
}

test "like quantifiers are grouped, and unlike ones aren't" {
  (a, b) = (Binder { name: "a", kind: "integer" }, Binder { name: "b", kind: "integer" })
  both = Formula.quantified(:universal, a, :quantified(:universal, b, said("P")))
  expect sentence(both) == "for all integers a and b, P"
  expect sentence(both.negated()) == "there exist integers a and b such that not P"
  expect sentence(:quantified(:universal, a, :quantified(:existential, b, said("P"))))
    == "for every integer a, there exists an integer b such that P"
  expect sentence(
    :quantified(:universal, a, :quantified(:universal, Binder { ..b, limit: "> 0" }, said("P")))
  ) == "for every integer a, for every integer b > 0, P"
}

test "the article goes by how a kind's first letter is said" {
  for words in [
    "an n × n matrix", "a k-regular graph", "an R-module", "a u-substitution", "a ring",
  ] {
    kind = words.cut(' ').1 else ""
    expect text_of(one(Binder { name: "A", kind })) == "{words} A"
  }
}
