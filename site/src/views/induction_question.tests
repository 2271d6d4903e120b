import test_tabs { BrowserTab, css, role }
import ../page_steps {
  both_sides, copied, disprove, edit_layer, fill, guessed, notes, outline, pick,
}

with test_tabs

// Each of `options` is the label of a choice in the form.
fn induct(tab: BrowserTab, options: [Str] = [], letter: Str = "n") {
  pick(tab, "Induction on {letter}")
  for option in options { tab.click(option) }
  tab.click("Use this induction")
}

test "induction looks easiest for a power, and each of its parts has its own approach" {
  tab = guessed("For every integer n >= 4, 2^n >= n^2")
  expect tab.texts(css(".offer .heading"))
    == ["Direct", "Contradiction", "Induction on n Looks easiest"]
  expect tab.texts(css(".offer .base sup")) == ["4"]
  expect tab.texts(css(".offer .fact")).last() == "2k ≥ k²"
  expect tab.texts(css(".offer .aim")).last() == "2k + 1 ≥ (k + 1)²"
  induct(tab)
  pick(tab, "Direct")
  pick(tab, "Direct")
  expect tab.texts(css(".gap")) == ["Gap Your argument", "Gap Your argument"]
  expect tab.texts(css(".lines sup")) == ["4", "4", "k", "k", "+ 1"]
  expect tab.texts(css(".facts li")) == []
  expect copied(tab) == [
    "Use induction on n.",
    "Base case (n = 4). 2^4 ≥ 4².",
    "Show that 2^4 ≥ 4².",
    "[GAP]",
    "Inductive step.",
    "Let k ≥ 4 be an arbitrary integer.",
    "Assume that 2^k ≥ k².",
    "Show that 2^(k + 1) ≥ (k + 1)².",
    "[GAP]",
  ]

  tab.click("Skip for now")
  expect tab.texts(css(".facts li")) == ["k is an integer and k ≥ 4", "2k ≥ k²"]
  tab.click("Try another way")
  pick(tab, "Contradiction")
  expect copied(tab)[6..] == [
    "Assume that 2^k ≥ k².",
    "Argue by contradiction.",
    "Assume that 2^(k + 1) < (k + 1)².",
    "Reach a contradiction.",
    "[GAP]",
  ]
}

test "the page asks once where the natural numbers start, and a base case with dots has a note" {
  tab = guessed("For every natural number n, 1 + 2 + ... + n = n(n+1)/2")
  induct(tab)
  expect tab.has_text(role(:alert), "Say where the natural numbers start")
  tab.click("At 1")
  tab.click("Use this induction")
  expected: List<Text> = [
    "Use induction on n, where the natural numbers start at 1.",
    "Base case (n = 1). 1 + 2 + ... + 1 = 1(1+1)/2.",
    "Show that 1 + 2 + ... + 1 = 1(1+1)/2.",
    "Inductive step.",
    "Let k ≥ 1 be an arbitrary integer.",
    "Assume that 1 + 2 + ... + k = k(k+1)/2.",
    "Show that 1 + 2 + ... + (k + 1) = (k + 1)((k + 1)+1)/2.",
  ]

  expect outline(tab) == expected
  expect notes(tab) == ["The dots may stand for fewer terms than are written here."]
  expect copied(tab)[1].ends_with("/2. (The dots may stand for fewer terms than are written here.)")
  tab.reload()
  expect outline(tab) == expected
  tab.click(css(".change"))
  pick(tab, "Induction on n")
  expect not tab.is_visible("At 1")
}

test "the page doesn't ask where the natural numbers start if that makes no difference" {
  tab = guessed("For every natural number n >= 2, n^2 > n")
  expect not tab.is_visible("Looks easiest")
  induct(tab)
  expect outline(tab)[..3]
    == ["Use induction on n.", "Base case (n = 2). 2² > 2.", "Show that 2² > 2."]
  expect notes(tab) == []
}

test "an induction can be changed, left and undone" {
  tab = guessed("For every positive integer n, P(n)")
  pick(tab, "Induction on n")
  tab.click("Back")
  induct(tab)
  tab.click(css(".change"))
  expect tab.texts(css(".offer[aria-pressed=true] strong")) == ["Induction on n"]
  induct(tab, ["Strong", "4"])
  expect outline(tab).count(line => line.starts_with("Base case")) == 4
  tab.click(css(".change"))
  pick(tab, "Induction on n")
  expect tab.is_checked("Strong") and tab.is_checked("4")
  expect tab.texts(css(".preview .base")) == ["P(1)", "P(2)", "P(3)", "P(4)"]
  tab.click("Back")
  pick(tab, "Direct")
  expect outline(tab) == ["Let n be an arbitrary positive integer.", "Show that P(n)."]
  tab.click("Undo")
  expect outline(tab)[0] == "Use strong induction on n."
}

test "induction on a limit with no kind warns that it changes the claim, and one Undo takes both back" {
  tab = guessed("For every n >= 1, n! >= 2^(n-1)")
  expect tab.texts(css(".offer .warning"))
    == ["Picking this changes your claim to say “integer n ≥ 1”."]
  induct(tab)
  expect tab.has_text(css(".statement"), "Claim. For every integer n ≥ 1, n!")
  expect copied(tab)[1] == "Base case (n = 1). 1! ≥ 2^(1−1)."
  tab.click("Undo")
  expect tab.has_text(css(".statement"), "Claim. For every n ≥ 1, n!")
  expect outline(tab)[0] == "Let n ≥ 1 be arbitrary."
}

test "induction on “n in N” makes N the natural numbers, so it's no longer fixed" {
  tab = guessed("For every n in N, 2^n > n")
  expect tab.texts(css(".offer .warning")) == ["Picking this changes your claim to say “n ∈ ℕ”."]
  induct(tab, ["At 0"])
  expect tab.texts(css(".preamble")) == ["Proof."]
  expect copied(tab)[1] == "Base case (n = 0). 2^0 > 0."
  tab.click("Undo")
  expect tab.texts(css(".preamble")) == ["Proof. Throughout, N is fixed."]
  pick(tab, "Induction on n")
  expect tab.is_visible("At 0")
}

fn refuses(tab: BrowserTab, name: Str, value: Str, advice: Str) -> Bool {
  fill(tab, "Value of {name}", value)
  tab.has_text(role(:alert), advice)
}

test "no value can use an induction's n, and one in the step can use what the assumption hands over" {
  tab = guessed("For every positive integer n, there exists an integer k such that n^3 - n = 3k")
  induct(tab)
  pick(tab, "Direct")
  pick(tab, "Direct")
  expect refuses(tab, "k", "n", "can’t depend on n, since the induction has put a number")
  expect refuses(tab, "k", "m", "can’t depend on m, which hasn’t been introduced")
  fill(tab, "Value of k", "0")
  for _ in 0..2 { tab.click("Skip for now") }
  expect refuses(tab, "k₁", "n", "can’t depend on n")
  fill(tab, "Value of k₁", "k + m^2 + m")
  expect copied(tab).filter(row => row != "[GAP]")[2..] == [
    "Choose an integer k.",
    "k = 0",
    "Check that k is an integer.",
    "Show that 1³ − 1 = 3k.",
    "Inductive step.",
    "Let m ≥ 1 be an arbitrary integer.",
    "Assume that there exists an integer k such that m³ − m = 3k.",
    "Take an integer k such that m³ − m = 3k.",
    "Choose an integer k₁.",
    "k₁ = k + m² + m",
    "Check that k₁ is an integer.",
    "Show that (m + 1)³ − (m + 1) = 3k₁.",
  ]
}

test "no case can use an induction's n, and only one in the step can use k" {
  tab = guessed("For every positive integer n, P(n)")
  induct(tab)
  for letters in [["n", "k"], ["n", "j"]] {
    tab.click("Case by case, with cases of your own")
    for letter in letters {
      tab.type("Case 1", "{letter} > 1")
      tab.type("Case 2", "{letter} <= 1")
      tab.click("Use these cases")
      expect tab.has_text(role(:alert), "can’t mention {letter}")
    }

    if letters[1] == "k" { pick(tab, "Direct") }
  }

  tab.type("Case 1", "k > 1")
  tab.type("Case 2", "k <= 1")
  tab.click("Use these cases")
  expect outline(tab).has("Case 2. Assume that k ≤ 1.")
}

test "a strong assumption is used as any fact is, and its range is checked" {
  tab = guessed(
    "For every integer n >= 8, there exist nonnegative integers a and b such that n = 3a + 5b"
  )
  induct(tab, ["Strong", "3"])
  for _ in 0..3 { pick(tab, "Direct") }
  pick(tab, "Use a fact")
  tab.click(css(".gap", text: "Gap Your value for j"))
  fill(tab, "Value of j", "k - 2")
  tab.click("Skip for now")
  fill(tab, "Value of a₁", "a + 1")
  tab.click("Skip for now")
  fill(tab, "Value of b₁", "b")
  rows = copied(tab)
  expect rows.filter(row => row.starts_with("Show")) == [
    "Show that 8 = 3a + 5b.",
    "Show that 9 = 3a + 5b.",
    "Show that 10 = 3a + 5b.",
    "Show that k + 1 = 3a₁ + 5b₁.",
  ]

  fact = "for every integer j with 8 ≤ j ≤ k, there exist nonnegative integers a and b such that j = 3a + 5b"
  expect rows[(rows.find("Inductive step.") else 0) + 1..] == [
    "Let k ≥ 10 be an arbitrary integer.",
    "Assume that {fact}.",
    "To use the fact that {fact}, choose an integer j with 8 ≤ j ≤ k.",
    "j = k − 2",
    "Check that j is an integer and 8 ≤ j ≤ k.",
    "[GAP]",
    "It follows that there exist nonnegative integers a and b such that j = 3a + 5b.",
    "Take a nonnegative integer a such that there exists a nonnegative integer b such that j = 3a + 5b.",
    "Take a nonnegative integer b such that j = 3a + 5b.",
    "Choose a nonnegative integer a₁.",
    "a₁ = a + 1",
    "Check that a₁ is a nonnegative integer.",
    "[GAP]",
    "Choose a nonnegative integer b₁.",
    "b₁ = b",
    "Check that b₁ is a nonnegative integer.",
    "[GAP]",
    "Show that k + 1 = 3a₁ + 5b₁.",
    "[GAP]",
  ]
}

fn inducted(words: Str) -> List<Text> {
  tab = guessed(words)
  induct(tab)
  copied(tab).filter(row => row != "[GAP]")
}

test "a variable inside an induction's n is in the assumption, and one outside it is taken once" {
  expect inducted("For every integer n > -3, n^2 + 2n >= -1")[2] == "Show that (−2)² + 2(−2) ≥ −1."
  expect inducted("For every nonnegative integer n, for every real x > -1, (1+x)^n >= 1 + nx")[2..]
    == [
      "Let x > −1 be an arbitrary real.",
      "Show that (1+x)^0 ≥ 1 + 0·x.",
      "Inductive step.",
      "Let k ≥ 0 be an arbitrary integer.",
      "Assume that for every real x > −1, (1+x)^k ≥ 1 + kx.",
      "Let x > −1 be an arbitrary real.",
      "Show that (1+x)^(k + 1) ≥ 1 + (k + 1)x.",
    ]

  expect inducted("For every real x > -1, for every nonnegative integer n, (1+x)^n >= 1 + nx") == [
    "Let x > −1 be an arbitrary real.",
    "Use induction on n.",
    "Base case (n = 0). (1+x)^0 ≥ 1 + 0·x.",
    "Show that (1+x)^0 ≥ 1 + 0·x.",
    "Inductive step.",
    "Let k ≥ 0 be an arbitrary integer.",
    "Assume that (1+x)^k ≥ 1 + kx.",
    "Show that (1+x)^(k + 1) ≥ 1 + (k + 1)x.",
  ]
}

test "a value that's chosen before the induction can use neither n nor k" {
  tab = guessed("There exists M such that for every positive integer n, a_n <= M")
  pick(tab, "Direct")
  tab.click("Skip for now")
  tab.click("Try another way")
  induct(tab)
  pick(tab, "Direct")
  pick(tab, "Direct")
  expect notes(tab) == ["It may depend on a, but not on n or k."]
  for letter in ["n", "k"] {
    expect refuses(tab, "M", letter, "can’t depend on {letter}, which is introduced after it")
  }

  expect copied(tab).filter(row => row.starts_with("Show"))
    == [`Show that a_{1} ≤ M.`, `Show that a_{k + 1} ≤ M.`]
}

test "a sum keeps its letter, and the inductive step takes another" {
  tab = guessed(`For every positive integer n, \sum_{k=1}^n k = n(n+1)/2`)
  induct(tab)
  expect tab.texts(css(".preamble")) == ["Proof."]
  expect copied(tab).filter(row => row != "[GAP]")[2..] == [
    `Show that Σ_{k=1}^1 k = 1(1+1)/2.`,
    "Inductive step.",
    "Let m ≥ 1 be an arbitrary integer.",
    `Assume that Σ_{k=1}^m k = m(m+1)/2.`,
    `Show that Σ_{k=1}^(m + 1) k = (m + 1)((m + 1)+1)/2.`,
  ]
}

test "a fact's own n isn't taken for the induction's" {
  tab = guessed(`If for every n, a_{n+1} = 2a_n, then for every positive integer n, a_n > 0`)
  pick(tab, "Direct")
  tab.click("Try another way")
  induct(tab)
  pick(tab, "Use a fact")
  expect copied(tab).has(`It follows that a_{n₁+1} = 2a_n₁.`)
  expect notes(tab) == ["It may depend on a. It’s called n₁ because n is taken."]
}

test "a disproof is offered induction" {
  tab = guessed("There exists a positive integer n such that 2^n <= n")
  expect tab.texts(css(".offer strong")) == ["Direct", "Contradiction"]
  disprove(tab)
  induct(tab)
  expect copied(tab)[2] == "Show that 2^1 > 1."
}

test "an edit opens an induction's gaps again, or sets their writing aside, until it's undone" {
  tab = guessed("For every integer n >= 4, 2^n >= n^2")
  induct(tab)
  for _ in 0..2 { pick(tab, "Direct") }
  for text in ["Both are 16.", "Double it."] { fill(tab, "Your argument", text) }
  finished = copied(tab)
  expect finished.last() == "∎"

  edit_layer(tab, "for every integer n ≥ 4, …", "Limit", ">= 5")
  expect copied(tab).has("Show that 2^5 ≥ 5².")
    and copied(tab).has("Let k ≥ 5 be an arbitrary integer.")
  expect tab.texts(css(".gap-count")) == ["2 open gaps"] and not tab.is_visible(css(".set-aside"))

  edit_layer(tab, "for every integer n ≥ 5, …", "Kind of thing", "real")
  expect copied(tab) == ["Let n ≥ 5 be an arbitrary real.", "Show that 2^n ≥ n².", "[GAP]"]
  expect tab.texts(css(".offer strong")) == ["Direct", "Contradiction"]
  tab.click("Writing that’s set aside")
  expect tab.texts(css(".set-aside li")) == ["Both are 16.", "Double it."]

  for _ in 0..2 { tab.click("Undo") }
  expect copied(tab) == finished
}

test "the page asks where the natural numbers start as soon as an edit makes it matter" {
  tab = guessed("For every natural number n >= 2, P(n)")
  induct(tab, ["Strong"])
  edit_layer(tab, "for every natural number n ≥ 2, …", "Limit", "")
  expect tab.texts(css(".gap")) == ["Gap Pick an approach"]
  tab.click("At 0")
  tab.click("Use this induction")
  expect outline(tab)[0] == "Use strong induction on n, where the natural numbers start at 0."
}

test "one answer about the natural numbers does for every induction" {
  tab = guessed("For all natural numbers m and n, P(m, n)")
  induct(tab, ["At 1"], letter: "m")
  for _ in 0..2 {
    // The first is in the base case, and the second in the step.
    while not tab.is_visible(css(".offer strong", text: "Induction on n")) { pick(tab, "Direct") }
    induct(tab)
  }

  expect outline(tab).filter(line => line.starts_with("Show")) == [
    "Show that P(1, 1).",
    "Show that P(1, k + 1).",
    "Show that P(k + 1, 1).",
    "Show that P(k + 1, r + 1).",
  ]
}

test "the base cases count on exactly from the largest first number" {
  tab = guessed("For every integer n >= 9223372036854775799, P(n)")
  induct(tab, ["4"])
  expect outline(tab).has("Show that P(9223372036854775802).")
}

test "a step by contradiction assumes that the next number's expression is odd" {
  tab = guessed("For every positive integer n, n^2 + n is even")
  induct(tab)
  pick(tab, "Direct")
  pick(tab, "Contradiction")
  expect outline(tab)[5..] == [
    "Assume that k² + k is even.",
    "Argue by contradiction.",
    "Assume that (k + 1)² + (k + 1) is odd.",
    "Reach a contradiction.",
  ]
}

test "an induction that makes n an integer makes “odd” the opposite of “even”" {
  tab = guessed("For every n >= 1, n is even or 1/n > 0")
  pick(tab, "Rule out the first side")
  expect outline(tab).has("Assume that n is not even.")
  tab.click(css(".change"))
  induct(tab)
  pick(tab, "Rule out the first side")
  expect outline(tab).has("Assume that 1 is odd.")
}

test "a letter can be known to be an integer and get no induction, or the other way round" {
  for (range, opposite, warnings) in [
    ("whole number n", "odd", 0),
    ("n ∈ ℤ⁺", "odd", 0),
    ("n >= 1", "not even", 1),
  ] {
    tab = guessed("For every {range}, n^2 + n is even")
    expect both_sides(tab).1.ends_with(" n² + n is {opposite}.")
    expect tab.texts(css(".offer strong"))[2..] == List.filled(warnings, "Induction on n")
    expect tab.texts(css(".offer .warning"))
      == List.filled(warnings, "Picking this changes your claim to say “integer n ≥ 1”.")
  }
}
