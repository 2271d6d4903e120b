import test_tabs { css, role }
import ../page_steps { both_sides, guessed, negation_of, notes, outline, pick, start_with }

with test_tabs

test "the questions work inward, and the outline grows with each answer" {
  tab = start_with("For every eps > 0 there is a natural number N such that 1/N < eps")
  expect tab.texts(css(".shapes [aria-pressed=true]")) == ["∀ For every"]
  expect (tab.value("Name"), tab.value("Limit")) == ("ε", "> 0")
  tab.click("That’s right")
  expect tab.texts(css("blockquote")) == ["there is a natural number N such that 1/N < ε"]
  expect tab.is_focused(css("#question"))
  expect tab.value("Kind of thing") == "natural number"
  tab.click("That’s right")
  expect outline(tab) == [
    "Let ε > 0 be arbitrary.",
    "Choose a natural number N.",
    "Check that N is a natural number.",
    "Show that 1/N < ε.",
  ]
}

test "a claim can be built from nothing but answers" {
  tab = start_with("")
  tab.click("That’s right")
  expect tab.has_text(role(:alert), "Write the statement")
  tab.click("For every")
  tab.type("Name", "x1")
  tab.click("That’s right")
  tab.click("And")
  tab.type("First part", "x1 < 1")
  tab.click("That’s right")
  tab.click("That’s right")
  tab.type("The statement", "x1 > 0")
  tab.click("That’s right")
  expect tab.texts(css(".statement")) == ["Claim. For every x₁, x₁ < 1 and x₁ > 0."]
}

test "a name that's already in scope is refused, with another to use" {
  tab = start_with("for all x, there is x such that x > 0")
  tab.click("Guess the rest for me")
  tab.click("That’s right")
  expect tab.has_text(role(:alert), "such as x₁")
  expect outline(tab).size == 2
  tab.type("Name", "y")
  tab.click("That’s right")
  expect outline(tab)[1] == "Choose y."
}

test "a definition can be written out in place of a word" {
  tab = start_with("n is odd")
  tab.click("Use the definition")
  tab.click("Guess the rest for me")
  expect tab.texts(css(".statement")) == ["Claim. There exists an integer k such that n = 2k + 1."]
  expect tab.texts(css(".preamble")) == ["Proof. Throughout, n is fixed."]
}

test "a unique y isn't fixed, and its definition still has y chosen after x" {
  tab = guessed("For every nonzero real x there is a unique y such that xy = 1")
  expect tab.texts(css(".preamble")) == ["Proof."]
  tab.click(css(".structure button", text: "there is a unique y such that xy = 1"))
  tab.click("Use the definition")
  tab.click("That’s right")
  tab.click("Guess the rest for me")
  expect tab.texts(css(".preamble")) == ["Proof."]
  expect outline(tab)[..2] == ["Let x be an arbitrary nonzero real.", "Choose y."]
  expect notes(tab) == ["It may depend on x, but not on z."]
}

test "a unique y is refused inside another y's scope, with another name to use" {
  tab = guessed("for every y, there is a unique y such that y > 0")
  expect tab.has_text(role(:alert), "y would be introduced twice")
  tab.click("That’s right")
  expect tab.has_text(role(:alert), "such as y₁")
  expect tab.texts(css(".gap")) == ["Gap Still to be taken apart"]
  tab.type("The statement", "there is a unique y1 such that y1 > y")
  tab.click("That’s right")
  expect outline(tab)[1] == "Show that there is a unique y₁ such that y₁ > y."
}

test "the a of there exists a δ isn't the variable" {
  tab = guessed(
    "For every eps > 0 there exists a delta > 0 such that for all x, if |x| < delta then |2x| < eps"
  )

  expect tab.texts(css(".preamble")) == ["Proof."]
  expect outline(tab)[..2] == ["Let ε > 0 be arbitrary.", "Choose δ > 0."]
}

test "a second variable with a limit of its own is introduced too" {
  tab = guessed("There exists C such that for all x > 0 and y > 0, if x < y then f(x, y) < C")
  expect tab.texts(css(".preamble")) == ["Proof. Throughout, f is fixed."]
  expect notes(tab) == ["It may depend on f, but not on x or y."]
}

test "no definition is offered that would leave a part of the statement out" {
  words = each("A ⊆ B ⊆ C", "there is a unique pair q, r such that a = bq + r", "p divides a or b")
  expect not start_with(words).is_visible("Use the definition")
}

test "a size belongs to the kind, and isn't the variable" {
  tab = guessed("For every n × n matrix A, if A is invertible then det(A) ≠ 0")
  expect tab.texts(css(".preamble")) == ["Proof. Throughout, n is fixed."]
  expect outline(tab)[0] == "Let A be an arbitrary n × n matrix."
  expect both_sides(tab).1
    == "Negation. There exists an n × n matrix A such that A is invertible and det(A) = 0."
}

test "a size may use a letter that's already there, and may be typed with an x" {
  tab = guessed("For every n, for every n x n matrix A, A + A = 2A")
  expect not tab.is_visible(role(:alert))
  expect tab.texts(css(".preamble")) == ["Proof."]
  expect outline(tab)
    == ["Let n be arbitrary.", "Let A be an arbitrary n × n matrix.", "Show that A + A = 2A."]
}

test "the letter before a hyphenated word belongs to the kind" {
  tab = guessed("For every k-regular graph G, G has a cycle")
  expect tab.texts(css(".preamble")) == ["Proof. Throughout, k is fixed."]
  expect outline(tab) == ["Let G be an arbitrary k-regular graph.", "Show that G has a cycle."]
}

test "a size that's typed into the form has no x in it either" {
  tab = start_with("A = A")
  tab.click("For every")
  tab.type("Kind of thing", "m x n matrix")
  tab.type("Name", "A")
  tab.click("That’s right")
  expect tab.texts(css(".preamble")) == ["Proof. Throughout, m and n are fixed."]
}

test "between a and b is the variable's limit, which a chosen value has to meet" {
  tab = guessed("There exists c between a and b such that f(c) = 0")
  expect tab.texts(css(".preamble")) == ["Proof. Throughout, a, b and f are fixed."]
  expect both_sides(tab).1 == "Negation. For every c between a and b, f(c) ≠ 0."
  pick(tab, "Direct")
  expect outline(tab)
    == ["Choose c between a and b.", "Check that c is between a and b.", "Show that f(c) = 0."]
  expect tab.texts(css(".gap"))
    == ["Gap Your value for c", "Gap Your argument", "Gap Your argument"]
}

test "an arbitrary x is taken to be between its bounds" {
  tab = guessed("For every x between 0 and 1, x^2 <= x")
  pick(tab, "Direct")
  expect outline(tab)[1..] == ["Show that x² ≤ x."]
  expect tab.count(css(".gap")) == 1
  expect tab.texts(css(".facts li")) == ["x is between 0 and 1"]
}

test "for with a kind and its letters means for all, so the theorem isn't assumed" {
  tab = guessed("For integers a and b, if ab is odd, then a is odd")
  pick(tab, "Direct")
  expect tab.texts(css(".preamble")) == ["Proof."]
  expect outline(tab) == [
    "Let a be an arbitrary integer.",
    "Let b be an arbitrary integer.",
    "Argue directly.",
    "Assume that ab is odd.",
    "Show that a is odd.",
  ]
  expect negation_of("For integers a and b, ab = ba")
    == "Negation. There exist integers a and b such that ab ≠ ba."
}

test "for an integer n covers both directions of an if and only if" {
  tab = guessed("For an integer n, n^2 is even if and only if n is even")
  pick(tab, "Direct")
  pick(tab, "Direct")
  expect outline(tab)[0] == "Let n be an arbitrary integer."
  expect outline(tab).filter(line => line.starts_with("Show"))
    == ["Show that n is even.", "Show that n² is even."]
}

test "words that the page can't read stay in one statement with what follows them" {
  words = each(
    "In any group, if ab = ac, then b = c",
    "Prove or disprove: if n is prime, then n is odd",
    "For a suitable N, 1/N < 1",
  )

  tab = guessed(words)
  expect tab.texts(css(".structure button")) == [words]
  expect both_sides(tab).1 == "Negation. Not ({words})."
}

test "for some still chooses, and an if at the end is still the hypothesis" {
  some_tab = guessed("For some integer n, n^2 = 4")
  pick(some_tab, "Direct")
  expect outline(some_tab)[0] == "Choose an integer n."
  expect both_sides(guessed("n > 0 if n > 1")).0 == "Claim. If n > 1, then n > 0."
}

test "the and of a sum doesn't split a fact in two" {
  for (hypothesis, facts) in [
    ("the sum of a and b is odd", "the sum of a and b is odd"),
    ("the gcd of a and b is 1 and a divides bc", "the gcd of a and b is 1|a divides bc"),
    ("n is odd and at least one of a or b is even", "n is odd|at least one of a or b is even"),
    ("A is a subset of B and B is a subset of A", "A is a subset of B|B is a subset of A"),
  ] {
    tab = guessed("If {hypothesis}, then P")
    pick(tab, "Direct")
    expect tab.texts(css(".facts li")).join("|") == facts
  }

  tab = guessed("For all integers a and b, if the sum of a and b is odd, then ab is even")
  pick(tab, "Direct")
  expect tab.texts(css(".facts li"))
    == ["a is an integer", "b is an integer", "the sum of a and b is odd"]
}

test "greater than or equal to is one relation" {
  tab = guessed("For every real number x, x^2 is greater than or equal to 0")
  expect both_sides(tab).1
    == "Negation. There exists a real number x such that not (x² is greater than or equal to 0)."
  pick(tab, "Direct")
  expect outline(tab)[1..] == ["Show that x² is greater than or equal to 0."]
  expect tab.count(css(".gap")) == 1
  expect guessed("x is less than or equal to 0 or x > 0").texts(css(".structure button"))
    == ["… or …", "x is less than or equal to 0", "x > 0"]
}
