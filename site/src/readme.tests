// What README.md tells a person to type works as it says.
import test_tabs { css, role }
import ./page_steps { copied, fill, guessed, outline, pick }

with test_tabs

const readme: Str = embed "../../README.md"

test "README.md's worked example copies just the outline that it shows" {
  (_, some(example)) = readme.cut_text("1. Type `") else panic("there's no example")
  tab = guessed(example.cut('`').0)
  expect tab.texts(css(".offer .heading")).has("Contrapositive Looks easiest")
  pick(tab, "Contrapositive")
  tab.click("Copy")
  expect example.contains("```text\n{tab.copied() else "nothing"}```\n")
  fill(tab, "Your argument", "Write n = 2k + 1, and square it.")
  expect copied(tab).last() == "∎"
}

test "a later set is found in “the complement of A” and in “A ∪ \{0}”" {
  tab = guessed("There is a set B such that for every set A, A ⊆ B")
  pick(tab, "Direct")
  fill(tab, "Value of B", each("the complement of A", `A ∪ {0}`))
  expect tab.has_text(role(:alert), "B can’t depend on A")
}

test "a number with no comma in it is read whole" {
  tab = guessed("For every integer n >= 10000, 2^n > n^100")
  pick(tab, "Induction on n")
  tab.click("Use this induction")
  expect outline(tab)[1].starts_with("Base case (n = 10000).")
}

test "a “…” at the end of a statement is kept" {
  tab = guessed("For every real number x, if 3x = 1, then x = 0.333…")
  pick(tab, "Direct")
  expect outline(tab).last() == "Show that x = 0.333…."
}
