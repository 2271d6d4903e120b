import ./formula { Plain, said }

test "quantifiers and an if-then read as one sentence" {
  inside = Formula.joined(:implies, said("n ≥ N"), said("1/n < ε"))
  some_n = Formula.quantified(:existential, Binder { name: "N", kind: "integer" }, inside)
  whole = Formula.quantified(:universal, Binder { name: "ε", limit: "> 0" }, some_n)
  expect text_of(capitalized(worded(whole)))
    == "For every ε > 0, there exists an integer N such that if n ≥ N, then 1/n < ε"
}

test "brackets show what belongs together" {
  (p, q, r) = (said("P"), said("Q"), said("R"))
  expect sentence(:joined(:both, :joined(:either, p, q), r)) == "(P or Q) and R"
  expect sentence(:joined(:either, p, :joined(:either, q, r))) == "P or Q or R"
  expect sentence(:joined(:both, :quantified(:universal, Binder { name: "x" }, p), q))
    == "(for every x, P) and Q"
  expect sentence(:denied(:joined(:both, p, q))) == "not (P and Q)"
}

test "a plain statement is negated in its own words, if it has any" {
  expect sentence(:denied(:plain(Plain { text: "x < 1", opposite: "x ≥ 1" }))) == "x ≥ 1"
  expect sentence(:denied(said("f converges"))) == "not (f converges)"
}

test "a binder's requirement is a statement" {
  wording_of = [
    (Binder { name: "k", kind: "integer" }, "k is an integer"),
    (Binder { name: "δ", kind: "real number", limit: "> 0" }, "δ is a real number and δ > 0"),
    (Binder { name: "x", limit: "in A" }, "x is in A"),
    (Binder { name: "x", limit: "with x² < 2" }, "x² < 2"),
  ]

  for (binder, expected) in wording_of { expect text_of(requirement(binder)) == expected }
}

test "like quantifiers are grouped, and unlike ones aren't" {
  (a, b) = (Binder { name: "a", kind: "integer" }, Binder { name: "b", kind: "integer" })
  both = Formula.quantified(:universal, a, :quantified(:universal, b, said("P")))
  expect sentence(both) == "for all integers a and b, P"
  expect sentence(both.negated()) == "there exist integers a and b such that not P"
  expect sentence(:quantified(:universal, a, :quantified(:existential, b, said("P"))))
    == "for every integer a, there exists an integer b such that P"
  expect sentence(
    :quantified(:universal, a, :quantified(:universal, Binder { ..b, limit: "> 0" }, said("P")))
  ) == "for every integer a, for every integer b > 0, P"
}
