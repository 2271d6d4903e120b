import test_tabs { css, role }
import ../page_steps { guessed, outline, pick }

with test_tabs

test "each approach shows what it gives, and the outline follows the one that's picked" {
  tab = guessed("for every integer n, if n^2 is even, then n is even")
  expect tab.texts(css(".gap")) == ["Gap Pick an approach"]
  expect tab.texts(css(".offer .heading"))
    == ["Direct", "Contrapositive Looks easiest", "Contradiction"]
  expect tab.texts(css(".offer .fact")) == ["n² is even", "n is odd", "n² is even and n is odd"]
  expect tab.texts(css(".offer .aim")) == ["n is even", "n² is odd", "a contradiction"]
  pick(tab, "Contrapositive")
  expect outline(tab) == [
    "Let n be an arbitrary integer.",
    "Prove the contrapositive: if n is odd, then n² is odd.",
    "Assume that n is odd.",
    "Show that n² is odd.",
  ]

  tab.click(css(".change"))
  expect tab.texts(css(".offer[aria-pressed=true] strong")) == ["Contrapositive"]
  pick(tab, "Direct")
  expect outline(tab)[1..] == ["Argue directly.", "Assume that n² is even.", "Show that n is even."]
}

test "an “or” in the hypothesis can be taken case by case, and that can be changed" {
  tab = guessed("if x > 2 or x < -2, then x^2 > 4")
  pick(tab, "Case by case")
  expect outline(tab) == [
    "Assume that x > 2 or x < −2.",
    "Split into cases, since x > 2 or x < −2.",
    "Case 1. Assume that x > 2.",
    "Show that x² > 4.",
    "Case 2. Assume that x < −2.",
    "Show that x² > 4.",
  ]

  tab.click(css(".change"))
  pick(tab, "Contrapositive")
  expect outline(tab)[1..] == [
    "Assume that x² ≤ 4.",
    "Prove each part in turn.",
    "Part 1. x ≤ 2.",
    "Show that x ≤ 2.",
    "Part 2. x ≥ −2.",
    "Show that x ≥ −2.",
  ]
}

test "cases of one's own come before the choice, and need a check that none is missing" {
  tab = guessed("for every integer n, there is k such that n^2 + n = 2k")
  tab.click("Case by case, with cases of your own")
  tab.type("Case 1", "n is even")
  tab.type("Case 2", "k > 0")
  tab.click("Use these cases")
  expect tab.has_text(role(:alert), "can’t mention k")
  tab.type("Case 2", "n is odd")
  tab.click("Add a case")
  tab.click("Use these cases")
  expect outline(tab)[1..] == [
    "Split into cases.",
    "Check that no case is missing: n is even or n is odd.",
    "Case 1. Assume that n is even.",
    "Choose k.",
    "Show that n² + n = 2k.",
    "Case 2. Assume that n is odd.",
    "Choose k.",
    "Show that n² + n = 2k.",
  ]

  tab.click(css(".change"))
  expect (tab.value("Case 1"), tab.value("Case 2")) == ("n is even", "n is odd")
}

test "each direction of an equivalence gets its own approach" {
  tab = guessed("x = 0 iff x^2 = 0")
  pick(tab, "Direct")
  pick(tab, "Contrapositive")
  expect outline(tab) == [
    "Prove both directions.",
    "(⇒) If x = 0, then x² = 0.",
    "Argue directly.",
    "Assume that x = 0.",
    "Show that x² = 0.",
    "(⇐) If x² = 0, then x = 0.",
    "Prove the contrapositive: if x ≠ 0, then x² ≠ 0.",
    "Assume that x ≠ 0.",
    "Show that x² ≠ 0.",
  ]
}

test "an “or” is proved by ruling out one side" {
  tab = guessed("x < 1 or x > 0")
  pick(tab, "Rule out the other side")
  expect outline(tab)[1..] == ["Assume that x ≤ 0.", "Show that x < 1."]
}

test "cases of one's own can't be about a sufficiently large n" {
  tab = guessed("There exists C such that f(n) <= C g(n) for all sufficiently large n")
  tab.click("Case by case, with cases of your own")
  tab.type("Case 1", "n is even")
  tab.type("Case 2", "n is odd")
  tab.click("Use these cases")
  expect tab.has_text(role(:alert), "can’t mention n")
  expect tab.texts(css(".gap")) == ["Gap Pick an approach"]
}

test "a contrapositive's facts and its copy say “odd” for the opposite of “even”" {
  tab = guessed("For all integers a and b, if ab is even, then a is even or b is even")
  pick(tab, "Contrapositive")
  expect outline(tab)[3..] == ["Assume that a is odd and b is odd.", "Show that ab is odd."]
  expect tab.texts(css(".facts li"))
    == ["a is an integer", "b is an integer", "a is odd", "b is odd"]
  tab.click("Copy")
  expect (tab.copied() else "").contains(
    "Assume that a is odd and b is odd.\n    Show that ab is odd."
  )
}

test "a “not even” that the person wrote keeps its words" {
  tab = guessed("For every integer n, if n is not even, then n is prime")
  expect tab.texts(css(".statement"))
    == ["Claim. For every integer n, if n is not even, then n is prime."]
  pick(tab, "Contrapositive")
  expect outline(tab)[2..] == ["Assume that n is not prime.", "Show that n is even."]
}

test "each approach has a remark on how easy its fact is to use" {
  tab = guessed("For every real number x, if x^3 != 0, then x != 0")
  expect tab.texts(css(".offer .heading"))[..2] == ["Direct", "Contrapositive Looks easiest"]
  expect tab.texts(css(".offer .remark"))[..2] == [
    "It only says what isn’t so, which is hard to calculate with.",
    "It’s about a single variable, so you can put it straight to work.",
  ]
}

test "there are two to six cases of one's own, and a blank one is left out" {
  tab = guessed("For every real number x, |x| >= x")
  tab.click("Case by case, with cases of your own")
  tab.type("Case 1", "x >= 0")
  tab.click("Use these cases")
  expect tab.texts(role(:alert)) == ["Write at least two cases, such as “x ≥ 0” and “x < 0”."]
  for _ in 0..4 { tab.click("Add a case") }
  expect tab.count(css(".adviser details input")) == 6 and tab.is_disabled("Add a case")
  tab.type("Case 5", "x < 0")
  tab.click("Use these cases")
  expect outline(tab)[2..] == [
    "Check that no case is missing: x ≥ 0 or x < 0.",
    "Case 1. Assume that x ≥ 0.",
    "Show that |x| ≥ x.",
    "Case 2. Assume that x < 0.",
    "Show that |x| ≥ x.",
  ]
}
