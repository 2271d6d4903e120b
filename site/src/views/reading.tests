// How the page takes a typed sentence apart, as its outline and its negation show. The tests in
// ../reading try the reader by itself, on many more sentences.
import test_tabs { css, role }
import ../page_steps { both_sides, guessed, negation_of, notes, outline, pick }

with test_tabs

test "the “a” of “there exists a δ” isn't the variable" {
  tab = guessed(
    "For every eps > 0 there exists a delta > 0 such that for all x, if |x| < delta then |2x| < eps"
  )

  expect tab.texts(css(".preamble")) == ["Proof."]
  expect outline(tab)[..2] == ["Let ε > 0 be arbitrary.", "Choose δ > 0."]
}

test "a second variable with a limit of its own is introduced too" {
  tab = guessed("There exists C such that for all x > 0 and y > 0, if x < y then f(x, y) < C")
  expect tab.texts(css(".preamble")) == ["Proof. Throughout, f is fixed."]
  expect notes(tab) == ["It may depend on f, but not on x or y."]
}

test "a group that's only mentioned isn't taken for the variable" {
  expect negation_of("Every subgroup of G is normal")
    == "Negation. There exists a subgroup x of G such that x is not normal."
}

test "a size belongs to the kind, and isn't the variable" {
  tab = guessed("For every n × n matrix A, if A is invertible then det(A) ≠ 0")
  expect tab.texts(css(".preamble")) == ["Proof. Throughout, n is fixed."]
  expect outline(tab)[0] == "Let A be an arbitrary n × n matrix."
  expect both_sides(tab).1
    == "Negation. There exists an n × n matrix A such that A is invertible and det(A) = 0."
}

test "a size may use a letter that's already there, and may be typed with an x" {
  tab = guessed("For every n, for every n x n matrix A, A + A = 2A")
  expect not tab.is_visible(role(:alert))
  expect tab.texts(css(".preamble")) == ["Proof."]
  expect outline(tab)
    == ["Let n be arbitrary.", "Let A be an arbitrary n × n matrix.", "Show that A + A = 2A."]
}

test "the letter before a hyphenated word belongs to the kind" {
  tab = guessed("For every k-regular graph G, G has a cycle")
  expect tab.texts(css(".preamble")) == ["Proof. Throughout, k is fixed."]
  expect outline(tab) == ["Let G be an arbitrary k-regular graph.", "Show that G has a cycle."]
}

test "“between a and b” is the variable's limit, which a chosen value has to meet" {
  tab = guessed("There exists c between a and b such that f(c) = 0")
  expect tab.texts(css(".preamble")) == ["Proof. Throughout, a, b and f are fixed."]
  expect both_sides(tab).1 == "Negation. For every c between a and b, f(c) ≠ 0."
  pick(tab, "Direct")
  expect outline(tab)
    == ["Choose c between a and b.", "Check that c is between a and b.", "Show that f(c) = 0."]
  expect tab.texts(css(".gap"))
    == ["Gap Your value for c", "Gap Your argument", "Gap Your argument"]
}

test "an arbitrary x is taken to be between its bounds" {
  tab = guessed("For every x between 0 and 1, x^2 <= x")
  pick(tab, "Direct")
  expect outline(tab)[1..] == ["Show that x² ≤ x."]
  expect tab.count(css(".gap")) == 1
  expect tab.texts(css(".facts li")) == ["x is between 0 and 1"]
}

test "“For integers a and b” means “for all”, so the theorem isn't assumed" {
  tab = guessed("For integers a and b, if ab is odd, then a is odd")
  pick(tab, "Direct")
  expect tab.texts(css(".preamble")) == ["Proof."]
  expect outline(tab) == [
    "Let a be an arbitrary integer.",
    "Let b be an arbitrary integer.",
    "Argue directly.",
    "Assume that ab is odd.",
    "Show that a is odd.",
  ]
  expect negation_of("For integers a and b, ab = ba")
    == "Negation. There exist integers a and b such that ab ≠ ba."
}

test "“For an integer n” covers both directions of an “if and only if”" {
  tab = guessed("For an integer n, n^2 is even if and only if n is even")
  pick(tab, "Direct")
  pick(tab, "Direct")
  expect outline(tab)[0] == "Let n be an arbitrary integer."
  expect outline(tab).filter(line => line.starts_with("Show"))
    == ["Show that n is even.", "Show that n² is even."]
}

test "“For some” chooses a value, and an “if” at the end starts the hypothesis" {
  some_tab = guessed("For some integer n, n^2 = 4")
  pick(some_tab, "Direct")
  expect outline(some_tab)[0] == "Choose an integer n."
  expect both_sides(guessed("n > 0 if n > 1")).0 == "Claim. If n > 1, then n > 0."
}

test "words that the page can't read stay in one statement with what follows them" {
  words = each(
    "In any group, if ab = ac, then b = c",
    "Prove or disprove: if n is prime, then n is odd",
    "For a suitable N, 1/N < 1",
  )

  tab = guessed(words)
  expect tab.texts(css(".structure button")) == [words]
  expect both_sides(tab).1 == "Negation. Not ({words})."
}

test "the claim's brackets show how far “there is a unique x” reaches" {
  for words in [
    "(there is a unique x such that P(x)) and Q",
    "there is a unique x such that P(x) and Q",
  ] {
    expect guessed(words).texts(css(".statement")) == ["Claim. {words}."]
  }
}

test "∃! isn't negated as a bare “there exists” is" {
  expect negation_of("∃!x (x^2 = 1)") == "Negation. Not (there exists a unique x (x² = 1))."
}

test "a “not” before “for all x” is kept, so the outline chooses x" {
  tab = guessed(each("¬∀x P(x)", "~∀x P(x)", "not for all x, P(x)"))
  expect both_sides(tab) == ("Claim. Not (for every x, P(x)).", "Negation. For every x, P(x).")
  pick(tab, "Direct")
  expect outline(tab) == ["Choose x.", "Show that not (P(x))."]
}

test "a “not” before “for all” is kept inside a longer claim" {
  expect negation_of("∃x ¬∀y R(x,y)") == "Negation. For all x and y, R(x,y)."
  expect both_sides(guessed("¬∀x P(x) ↔ ∃x ¬P(x)")).0
    == "Claim. Not (for every x, P(x)) if and only if (there exists x such that not (P(x)))."
}

test "“there exist no” is outlined as a denial of “there exist”" {
  tab = guessed("There exist no integers a and b such that 18a + 6b = 1")
  expect both_sides(tab).1 == "Negation. There exist integers a and b such that 18a + 6b = 1."
  pick(tab, "Direct")
  expect outline(tab) == [
    "Let a be an arbitrary integer.",
    "Let b be an arbitrary integer.",
    "Show that 18a + 6b ≠ 1.",
  ]
}

test "“there's no” is a denial of “there exists”, with either apostrophe" {
  expect negation_of("There{each("'", "’")}s no real number x such that x^2 < 0")
    == "Negation. There exists a real number x such that x² < 0."
}

test "“there exist no” is a denial inside a longer claim" {
  expect negation_of(
    "For every integer n, there exist no integers a and b such that n < a < b < n + 1"
  ) == "Negation. There exist integers n, a and b such that n < a < b < n + 1."
}

test "the “and” of “the sum of a and b” doesn't split a fact in two" {
  for (hypothesis, facts) in [
    ("the sum of a and b is odd", "the sum of a and b is odd"),
    ("the gcd of a and b is 1 and a divides bc", "the gcd of a and b is 1|a divides bc"),
    ("n is odd and at least one of a or b is even", "n is odd|at least one of a or b is even"),
    ("A is a subset of B and B is a subset of A", "A is a subset of B|B is a subset of A"),
  ] {
    tab = guessed("If {hypothesis}, then P")
    pick(tab, "Direct")
    expect tab.texts(css(".facts li")).join("|") == facts
  }

  tab = guessed("For all integers a and b, if the sum of a and b is odd, then ab is even")
  pick(tab, "Direct")
  expect tab.texts(css(".facts li"))
    == ["a is an integer", "b is an integer", "the sum of a and b is odd"]
}

test "“greater than or equal to” is one relation" {
  tab = guessed("For every real number x, x^2 is greater than or equal to 0")
  expect both_sides(tab).1
    == "Negation. There exists a real number x such that not (x² is greater than or equal to 0)."
  pick(tab, "Direct")
  expect outline(tab)[1..] == ["Show that x² is greater than or equal to 0."]
  expect tab.count(css(".gap")) == 1
  expect guessed("x is less than or equal to 0 or x > 0").texts(css(".structure button"))
    == ["… or …", "x is less than or equal to 0", "x > 0"]
}
