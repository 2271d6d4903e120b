import test_tabs { BrowserTab, css }
import ../page_steps {
  both_sides, disprove, edit_layer, fill, guessed, negation_of, outline, pick, start_with,
  type_opposite,
}

with test_tabs

test "the negation of continuity flips each layer but the hypothesis" {
  tab = guessed(
    "for all eps > 0 there is delta > 0 such that for all x, if |x| < delta then |f(x)| < eps"
  )
  tab.click("Negation")
  expect tab.texts(css(".negation")) == [
    "Negation. There exists ε > 0 such that for every δ > 0, there exists x such that |x| < δ and |f(x)| ≥ ε.",
  ]
  expect tab.texts(css(".flips .before")) == [
    "for every ε > 0, A",
    "there exists δ > 0 such that A",
    "for every x, A",
    "if A, then B",
    "|f(x)| < ε",
  ]
  expect tab.texts(css(".flips .after")) == [
    "there exists ε > 0 such that not A",
    "for every δ > 0, not A",
    "there exists x such that not A",
    "A and not B",
    "|f(x)| ≥ ε",
  ]
}

test "the person's own opposite is the one that's used" {
  tab = guessed("H <= G or n is even")
  type_opposite(tab, "H ≤ G", "H is not a subgroup of G")
  expect both_sides(tab).1 == "Negation. H is not a subgroup of G and n is not even."
}

test "disproving swaps who chooses, and each side keeps its own work" {
  tab = guessed("there is y such that for all x, x < y")
  pick(tab, "Direct")
  fill(tab, "Value of y", "1000")
  disprove(tab)
  pick(tab, "Direct")
  expect outline(tab) == ["Let y be arbitrary.", "Choose x.", "Show that x ≥ y."]
  expect tab.texts(css(".statement"))
    == ["Negation of the claim. For every y, there exists x such that x ≥ y."]
  fill(tab, "Value of x", "y")
  expect tab.texts(css(".gap")) == ["x = y", "Gap Your argument"]

  tab.click("Negation")
  tab.click("Prove the claim after all")
  expect tab.texts(css(".gap")) == ["y = 1000", "Gap Your argument"]
}

test "two nots cancel, and what's under them is left alone" {
  tab = guessed("not (P and Q)")
  tab.click("Negation")
  expect tab.texts(css(".negation")) == ["Negation. P and Q."]
  expect tab.texts(css(".flips .after")) == ["A"]
}

test "what's half typed for a proof doesn't turn up in the disproof" {
  tab = guessed("x < 1")
  pick(tab, "Direct")
  tab.type("Your argument", "Half a thought")
  disprove(tab)
  pick(tab, "Direct")
  expect tab.value("Your argument") == ""
}

test "an “or” inside a plain statement doesn't run into the negation's “and”" {
  expect negation_of("For every real x, if x is positive or negative then x^2 > 0")
    == "Negation. There exists a real x such that (x is positive or negative) and x² ≤ 0."
}

test "a statement whose words may hide a quantifier is only denied" {
  for words in [
    "f(x) > 0 on [0, 1]",
    "f(x) = 0 everywhere",
    "f(x) = 0 somewhere",
    "a_n > 0 infinitely often",
    "f is zero somewhere",
  ] {
    expect negation_of(words) == "Negation. Not ({words.replace("_", "")})."
  }

  tab = guessed("f(x) > 0 on [0, 1]")
  pick(tab, "Contradiction")
  expect outline(tab)[1] == "Assume that not (f(x) > 0 on [0, 1])."
}

test "a statement with a side condition in brackets is only denied" {
  expect negation_of("n! > 2^n (n >= 4)") == "Negation. Not (n! > 2n (n ≥ 4))."
}

test "a function's name, a “mod” or an “is” doesn't stop a statement from being flipped" {
  for (words, opposite) in [
    ("gcd(a, b) = 1", "gcd(a, b) ≠ 1"),
    ("a ≡ b (mod n)", "a ≢ b (mod n)"),
    ("x < sin y", "x ≥ sin y"),
    ("f is continuous on [0, 1]", "f is not continuous on [0, 1]"),
  ] {
    expect negation_of(words) == "Negation. {opposite}."
  }
}

test "an opposite that was typed outlasts a reload, even if the page wouldn't suggest it" {
  tab = guessed("x > 0 in ℝ")
  type_opposite(tab, "x > 0 in ℝ", "x <= 0 in ℝ")
  tab.reload()
  expect both_sides(tab).1 == "Negation. x ≤ 0 in ℝ."
}

test "a flip doesn't reach past a connective or a quantifier that's left in a statement" {
  expect negation_of("P & x > 0") == "Negation. Not (P & x > 0)."

  tab = guessed("P")
  edit_layer(tab, "P", "The statement", "∃n n is even")
  expect both_sides(tab).1 == "Negation. Not (∃n n is even)."
}

fn with_typed_opposite() -> BrowserTab {
  tab = guessed("H <= G")
  type_opposite(tab, "H ≤ G", "H is not a subgroup of G")
  tab.click("H ≤ G")
  tab
}

test "changing a statement warns that its typed opposite was for the old one" {
  tab = with_typed_opposite()
  tab.type("The statement", "K <= G")
  expect tab.texts(css(".adviser .alert"))
    == ["You wrote this opposite for “H ≤ G”. Change it or clear it, unless it still fits."]
}

test "an old typed opposite is kept, and is warned of just while its statement is a new one" {
  (statement, is_new) = each(("H <= G", false), (" H ≤ G.", false), ("G <= H", true))
  (opposite, is_old) =
    each(("H is not a subgroup of G", true), ("G is no subgroup of H", false), ("", false))

  tab = with_typed_opposite()
  tab.type("The statement", statement)
  tab.type("Its opposite", opposite)
  expect tab.is_visible(css(".adviser .alert")) == (is_new and is_old)
  tab.click("That’s right")
  tab.click(css(".structure button"))
  expect tab.value("Its opposite") == opposite
}

test "the opposite of “odd” is “even”, in a negation and in a contrapositive" {
  tab = guessed("For every integer n, if 3n + 2 is odd, then n is odd")
  expect both_sides(tab).1
    == "Negation. There exists an integer n such that 3n + 2 is odd and n is even."
  pick(tab, "Contrapositive")
  expect outline(tab)[2..] == ["Assume that n is even.", "Show that 3n + 2 is even."]
}

test "the last flip and the disproof say “even” for the opposite of “odd”" {
  tab = guessed("There exists n ∈ ℤ such that n^2 + n is odd")
  tab.click("Negation")
  expect tab.texts(css(".negation")) == ["Negation. For every n ∈ ℤ, n² + n is even."]
  expect tab.texts(css(".flips .before")).last() == "n² + n is odd"
  expect tab.texts(css(".flips .after")).last() == "n² + n is even"
  tab.click("Disprove the claim instead")
  pick(tab, "Direct")
  expect outline(tab).last() == "Show that n² + n is even."
}

test "the opposite's box suggests “odd”, and what's typed over it outlasts a reload" {
  tab = start_with("For every natural number n, n is even or n + 1 is even")
  tab.click("That’s right")
  tab.click("That’s right")
  expect tab.attribute("Its opposite", "placeholder") == "n is odd"
  tab.type("Its opposite", "2 does not divide n")
  tab.click("That’s right")
  expect tab.attribute("Its opposite", "placeholder") == "n + 1 is odd"
  tab.click("That’s right")
  expected =
    "Negation. There exists a natural number n such that 2 does not divide n and n + 1 is odd."
  expect both_sides(tab).1 == expected
  tab.reload()
  expect both_sides(tab).1 == expected
}

test "the suggested opposite follows the statement as it's typed" {
  tab = guessed("For every integer n, n/2 is even")
  tab.click("n/2 is even")
  for (statement, suggestion) in [
    ("n/2 is even", "n/2 is not even"),
    ("n^3 is odd.", "n³ is even"),
    ("n > 1", "n ≤ 1"),
    ("", "not (…)"),
  ] {
    tab.type("The statement", statement)
    expect tab.attribute("Its opposite", "placeholder") == suggestion
  }
}

// x + 1 is neither, so this claim is false, and its negation has to be true.
test "a function that isn't even isn't said to be odd" {
  expect negation_of("For every function f, f is even or f is odd")
    == "Negation. There exists a function f such that f is not even and f is not odd."
}

test "a suggested “odd” is withdrawn once its variable isn't an integer, even after a reload" {
  tab = guessed("For every integer n, n is even")
  tab.reload()
  expect both_sides(tab).1 == "Negation. There exists an integer n such that n is odd."
  edit_layer(tab, "for every integer n, …", "Kind of thing", "real number")
  expect both_sides(tab).1 == "Negation. There exists a real number n such that n is not even."
}

// For x = 1/2, the claim is false and x isn't odd.
test "a letter isn't taken for an integer unless the claim says that it's one" {
  expect negation_of("If 2x = 1 then x is even") == "Negation. 2x = 1 and x is not even."
  expect negation_of("x^3 is odd") == "Negation. x³ is not odd."
  for words in [
    "If n^2 is even, then n is even",
    "For every n > 0, if 2n = 1, then n is even",
    "If n is an integer or n > 0, then n is even",
  ] {
    expect (words, negation_of(words).ends_with(" n is not even.")) == (words, true)
  }

  tab = guessed("x^2 + x is even or x^2 + x is odd")
  pick(tab, "Contradiction")
  expect outline(tab)[1] == "Assume that x² + x is not even and x² + x is not odd."
}

test "a hypothesis can say that a letter is an integer" {
  expect negation_of("If n is an integer, then n(n+1) is even")
    == "Negation. n is an integer and n(n+1) is odd."
  tab = guessed("Suppose x ∈ Z. If x^2 is even, then x is even")
  pick(tab, "Direct")
  pick(tab, "Contrapositive")
  expect outline(tab)[3..] == ["Assume that x is odd.", "Show that x² is odd."]
}

test "each flip has its reason beside it" {
  tab = guessed("For every eps > 0, there exists a natural number N such that 1/N < eps or N = 1")
  tab.click("Negation")
  expect tab.texts(css(".flips small")) == [
    "The quantifier flips, but its limit stays as it is.",
    "Every candidate has to fail.",
    "Both sides have to fail.",
    "A plain statement becomes its opposite.",
    "A plain statement becomes its opposite.",
  ]
}
