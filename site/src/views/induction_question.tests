import test_tabs { BrowserTab, css, role }
import ../app { guessed, outline }
import ./approach_question { pick }

with test_tabs

// Each of `options` is the label of a choice in the form.
pub fn induct(tab: BrowserTab, options: [Str] = [], letter: Str = "n") {
  pick(tab, "Induction on {letter}")
  for option in options { tab.click(option) }
  tab.click("Use this induction")
}

pub fn notes(tab: BrowserTab) -> List<Text> { tab.texts(css(".lines .note")) }

// The outline as it's copied, where an exponent can be told from a factor.
pub fn copied(tab: BrowserTab) -> List<Text> {
  tab.click("Copy")
  (tab.copied() else "").lines().map(row => "{row.trim()}")[3..]
}

test "induction looks easiest for a power, and each of its parts has its own approach" {
  tab = guessed("For every integer n >= 4, 2^n >= n^2")
  expect tab.texts(css(".offer .heading"))
    == ["Direct", "Contradiction", "Induction on n Looks easiest"]
  expect tab.texts(css(".offer .base sup")) == ["4"]
  expect tab.texts(css(".offer .fact")).last() == "2k ≥ k²"
  expect tab.texts(css(".offer .aim")).last() == "2k + 1 ≥ (k + 1)²"
  induct(tab)
  pick(tab, "Direct")
  pick(tab, "Direct")
  expect tab.texts(css(".gap")) == ["Gap Your argument", "Gap Your argument"]
  expect tab.texts(css(".lines sup")) == ["4", "4", "k", "k", "+ 1"]
  expect tab.texts(css(".facts li")) == []
  expect copied(tab) == [
    "Use induction on n.",
    "Base case n = 4. 2^4 ≥ 4².",
    "Show that 2^4 ≥ 4².",
    "[GAP]",
    "Inductive step.",
    "Let k ≥ 4 be an arbitrary integer.",
    "Assume that 2^k ≥ k².",
    "Show that 2^(k + 1) ≥ (k + 1)².",
    "[GAP]",
  ]

  tab.click("Skip for now")
  expect tab.texts(css(".facts li")) == ["k is an integer and k ≥ 4", "2k ≥ k²"]
  tab.click("Try another way")
  pick(tab, "Contradiction")
  expect copied(tab)[6..] == [
    "Assume that 2^k ≥ k².",
    "Argue by contradiction.",
    "Assume that 2^(k + 1) < (k + 1)².",
    "Reach a contradiction.",
    "[GAP]",
  ]
}

test "I'm asked once where the natural numbers start, and a base case with dots has a note" {
  tab = guessed("For every natural number n, 1 + 2 + ... + n = n(n+1)/2")
  induct(tab)
  expect tab.has_text(role(:alert), "Say where the natural numbers start")
  tab.click("At 1")
  tab.click("Use this induction")
  expected: List<Text> = [
    "Use induction on n, where the natural numbers start at 1.",
    "Base case n = 1. 1 + 2 + ... + 1 = 1(1+1)/2.",
    "Show that 1 + 2 + ... + 1 = 1(1+1)/2.",
    "Inductive step.",
    "Let k ≥ 1 be an arbitrary integer.",
    "Assume that 1 + 2 + ... + k = k(k+1)/2.",
    "Show that 1 + 2 + ... + (k + 1) = (k + 1)((k + 1)+1)/2.",
  ]

  expect outline(tab) == expected
  expect notes(tab) == ["The dots may stand for fewer terms than are written here."]
  expect copied(tab)[1].ends_with("/2. (The dots may stand for fewer terms than are written here.)")
  tab.reload()
  expect outline(tab) == expected
  tab.click(css(".change"))
  pick(tab, "Induction on n")
  expect not tab.is_visible("At 1")
}

test "I'm not asked where it makes no difference" {
  tab = guessed("For every natural number n >= 2, n^2 > n")
  expect not tab.is_visible("Looks easiest")
  induct(tab)
  expect outline(tab)[..3]
    == ["Use induction on n.", "Base case n = 2. 2² > 2.", "Show that 2² > 2."]
  expect notes(tab) == []
}

test "an induction can be changed, left and undone" {
  tab = guessed("For every positive integer n, P(n)")
  pick(tab, "Induction on n")
  tab.click("Back")
  induct(tab)
  tab.click(css(".change"))
  expect tab.texts(css(".offer[aria-pressed=true] strong")) == ["Induction on n"]
  induct(tab, ["Strong", "4"])
  expect outline(tab).count(line => line.starts_with("Base case")) == 4
  tab.click(css(".change"))
  pick(tab, "Induction on n")
  expect tab.is_checked("Strong") and tab.is_checked("4")
  expect tab.texts(css(".preview .base")) == ["P(1)", "P(2)", "P(3)", "P(4)"]
  tab.click("Back")
  pick(tab, "Direct")
  expect outline(tab) == ["Let n be an arbitrary positive integer.", "Show that P(n)."]
  tab.click("Undo")
  expect outline(tab)[0] == "Use strong induction on n."
}

test "a limit with no kind has a warning, and one Undo takes back the change with the induction" {
  tab = guessed("For every n >= 1, n! >= 2^(n-1)")
  expect tab.texts(css(".offer .warning"))
    == ["Picking this changes your claim to say “integer n ≥ 1”."]
  induct(tab)
  expect tab.has_text(css(".statement"), "Claim. For every integer n ≥ 1, n!")
  expect copied(tab)[1] == "Base case n = 1. 1! ≥ 2^(1−1)."
  tab.click("Undo")
  expect tab.has_text(css(".statement"), "Claim. For every n ≥ 1, n!")
  expect outline(tab)[0] == "Let n ≥ 1 be arbitrary."
}

test "N becomes the natural numbers, and is no longer fixed" {
  tab = guessed("For every n in N, 2^n > n")
  expect tab.texts(css(".offer .warning")) == ["Picking this changes your claim to say “n ∈ ℕ”."]
  induct(tab, ["At 0"])
  expect tab.texts(css(".preamble")) == ["Proof."]
  expect copied(tab)[1] == "Base case n = 0. 2^0 > 0."
  tab.click("Undo")
  expect tab.texts(css(".preamble")) == ["Proof. Throughout, N is fixed."]
  pick(tab, "Induction on n")
  expect tab.is_visible("At 0")
}
