pub fn said(text: Str) -> Formula { :plain(Plain { text }) }

test "a negation passes through every layer, and leaves a hypothesis as it was" {
  (epsilon, delta) = (Binder { name: "ε", limit: "> 0" }, Binder { name: "δ", limit: "> 0" })
  inside = Formula.joined(:implies, said("near"), said("close"))
  broken = Formula.joined(:both, said("near"), :denied(said("close")))
  expect Formula.quantified(:universal, epsilon, :quantified(:existential, delta, inside)).negated()
    == :quantified(:existential, epsilon, :quantified(:universal, delta, broken))
}

test "“and” and “or” trade places, and two nots cancel" {
  (p, q) = (said("P"), said("Q"))
  expect Formula.joined(:both, p, :denied(q)).negated() == :joined(:either, :denied(p), q)
  expect Formula.joined(:either, p, q).negated() == :joined(:both, :denied(p), :denied(q))
}

test "an equivalence fails when just one side holds" {
  (p, q) = (said("P"), said("Q"))
  expect Formula.joined(:equivalent, p, q).negated()
    == :joined(:either, :joined(:both, p, :denied(q)), :joined(:both, :denied(p), q))
}

test "a saved formula reads back the same" (formula: Formula) {
  expect Formula.from_stand_in(formula.stand_in()) == formula
}

test "a saved statement reads back with its opposite's origin" (
  text: Text,
  opposite: Text,
  origin: Origin,
) {
  plain = Plain { text, opposite, origin }
  expect Plain.from_stand_in(plain.stand_in()) == plain
}

test "a damaged list of nodes isn't a formula" {
  expect Formula.from_stand_in([:denied]) is none
  expect Formula.from_stand_in([:unread("P"), :unread("Q")]) is none
}
