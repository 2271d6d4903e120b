import ./formula { said }
import ./naming { for_some }
import ./wording { sentence }

// The formula's sentence, where some names are fixed.
fn beside(fixed: [Name], formula: Formula) -> Text {
  sentence(spelled(formula, fixed.map(name => Alias { written: name, shown: name }), fixed))
}

test "a quantifier gives way to a name that's in use, without capturing another" {
  formula = for_some("k", for_some("k₁", said("mk < k₁")))
  expect beside(["k", "m"], formula) == "there exist k₁ and k₂ such that mk₁ < k₂"
}

test "a new name doesn't capture a letter that some words keep to themselves" {
  expect beside(["n"], for_some("n", said("n < n₁ when n₁ is large enough")))
    == "there exists n₁ such that n₁ < n₂ when n₂ is large enough"
  expect beside(["n"], for_some("n", :unread("for every n₁, n < n₁")))
    == "there exists n₁ such that for every n₂, n₁ < n₂"

  binder = Binder { name: "n", limit: "with n < n₁ for infinitely many n₁" }
  expect beside(["n"], :quantified(:universal, binder, said("n > 0")))
    == "for every n₁ with n₁ < n₂ for infinitely many n₂, n₁ > 0"

  bound = Plain { text: "n is an upper bound", opposite: "n < n₁ for infinitely many n₁" }
  expect beside(["n"], for_some("n", :denied(:plain(bound))))
    == "there exists n₁ such that n₁ < n₂ for infinitely many n₂"
}

test "a letter that's counted in a limit gives way too" {
  binder = Binder { name: "x", limit: "with x < n for infinitely many n" }
  expect beside(["n"], :quantified(:universal, binder, said("x < n")))
    == "for every x with x < n₁ for infinitely many n₁, x < n"
}
