import ./formula { said }
import ./wording { sentence }

fn for_some(name: Str, body: Formula) -> Formula {
  :quantified(:existential, Binder { name }, body)
}

test "a name can be used again beside its scope, but not inside it" {
  even = for_some("k", said("n = 2k"))
  expect reused_name(:joined(:both, even, even), []) is none
  expect reused_name(for_some("k", even), []) == "k"
  expect reused_name(:joined(:both, said("P"), even), ["k"]) == "k"
}

test "a name outside its quantifier is free" {
  expect free_names(:joined(:both, for_some("k", said("n = 2k")), said("m > n"))) == ["n", "m"]
  expect free_names(:joined(:both, for_some("k", said("n = 2k")), said("k > 0"))) == ["n", "k"]
}

test "a quantifier gives way to a name that's in use, without capturing another" {
  formula = for_some("k", for_some("k₁", said("mk < k₁")))
  expect sentence(spelled(formula, [], ["k", "m"])) == "there exist k₁ and k₂ such that mk₁ < k₂"
}
