import ./formula { Binder, said }

pub fn for_some(name: Str, body: Formula) -> Formula {
  :quantified(:existential, Binder { name }, body)
}

test "a name can be used again beside its scope, but not inside it" {
  even = for_some("k", said("n = 2k"))
  expect reused_name(:joined(:both, even, even), []) is none
  expect reused_name(for_some("k", even), []) == "k"
  expect reused_name(:joined(:both, said("P"), even), ["k"]) == "k"
}

test "a name outside its quantifier is free" {
  expect free_names(:joined(:both, for_some("k", said("n = 2k")), said("m > n"))) == ["n", "m"]
  expect free_names(:joined(:both, for_some("k", said("n = 2k")), said("k > 0"))) == ["n", "k"]
}
