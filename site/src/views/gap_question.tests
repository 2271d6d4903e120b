import test_tabs { css, open_tab, role }
import ../page_steps { confirm, fill, guessed, limit_outline, notes, outline, pick, type_opposite }

with test_tabs

test "a value can't depend on what comes later, on itself or on a stranger" {
  tab = limit_outline()
  fill(tab, "Value of N", "n + 1")
  expect tab.has_text(role(:alert), "N can’t depend on n, which is introduced after it.")
  fill(tab, "Value of N", "2N")
  expect tab.has_text(role(:alert), "in terms of itself")
  fill(tab, "Value of N", "M/eps")
  expect tab.has_text(role(:alert), "M, which hasn’t been introduced")
  expect tab.texts(css(".gap")) == ["Gap Your value for N", "Gap Your argument"]
  fill(tab, "Value of N", "N = 2/eps")
  expect tab.texts(css(".gap")) == ["N = 2/ε", "Gap Your argument"]
}

test "the proof is finished only while every gap is filled" {
  tab = limit_outline()
  tab.click("Fill the gap")
  expect tab.has_text(role(:alert), "Write something first")
  fill(tab, "Value of N", "2/eps")
  fill(tab, "Your argument", "1/n <= eps/2")
  expect tab.is_visible("Every gap is filled.")

  tab.click(css(".gap", text: "N = 2/ε"))
  fill(tab, "Value of N", "1/eps")
  expect not tab.is_visible("Every gap is filled.")
  expect tab.texts(css(".gap"))
    == ["N = 1/ε", "Gap Something above has changed. Check your answer."]
  expect tab.value("Your argument") == "1/n ≤ ε/2"
  fill(tab, "Your argument", " ")
  expect tab.texts(css(".gap")) == ["N = 1/ε", "Gap Your argument"]
}

test "what's half typed outlasts a look at another gap, and a reload" {
  tab = limit_outline()
  tab.type("Value of N", "2/")
  tab.click("Skip for now")
  expect tab.value("Your argument") == ""
  tab.reload()
  expect tab.value("Value of N") == "2/"
  expect tab.texts(css(".gap")) == ["Gap Your value for N", "Gap Your argument"]
}

test "an object from the hypothesis keeps its name, and the one to choose gets another" {
  tab = guessed("if n = 2k for some integer k, then n^2 = 2k for some integer k")
  confirm(tab)
  pick(tab, "Direct")
  expect outline(tab)[2..] == [
    "Take an integer k such that n = 2k.",
    "Choose an integer k₁.",
    "Check that k₁ is an integer.",
    "Show that n² = 2k₁.",
  ]
  expect notes(tab)[1] == "It may depend on n and k. It’s called k₁ because k is taken."
  expect tab.texts(css(".facts li")) == ["k is an integer", "n = 2k"]
  expect tab.texts(css(".aim")) == ["n² = 2k₁"]
  fill(tab, "Value of k₁", "2k^2")
  expect tab.texts(css(".gap var[data-role=obtained]")) == ["k"]
  expect tab.texts(css(".facts li")) == ["k is an integer", "k₁ = 2k²", "n = 2k"]
}

test "a for-every that was assumed can be applied, and hands over its object" {
  tab = guessed("if for all eps > 0 there is N with a_N < eps, then there is M such that a_M < 1")
  pick(tab, "Direct")
  tab.click("Try another way")
  pick(tab, "Use a fact")
  fill(tab, "Value of ε", "1")
  expect outline(tab)[2..] == [
    "To use the fact that for every ε > 0, there exists N such that aN < ε, choose ε > 0.",
    "Check that ε > 0.",
    "It follows that there exists N such that aN < ε.",
    "Take N such that aN < ε.",
    "Choose M.",
    "Show that aM < 1.",
  ]
  expect notes(tab).last() == "It may depend on a, ε and N."
}

test "work on one approach is still there after trying another" {
  tab = guessed("if x > 1, then x > 0")
  pick(tab, "Direct")
  fill(tab, "Your argument", "Since 1 > 0.")
  tab.click(css(".change"))
  pick(tab, "Contrapositive")
  expect tab.texts(css(".gap")) == ["Gap Your argument"]
  tab.click(css(".change"))
  pick(tab, "Direct")
  expect tab.texts(css(".gap")) == ["Since 1 > 0."]
}

test "two tabs work on one proof, and undo can't erase the other's answer" {
  first = limit_outline()
  second = open_tab(first.address())
  fill(second, "Value of N", "2/eps")
  expect first.is_disabled("Undo")
  fill(first, "Your argument", "Clear.")
  expect second.texts(css(".gap")) == ["N = 2/ε", "Clear."]
}

test "an if-then that was assumed is used by showing its hypothesis" {
  tab = guessed("if (if P(k) for some k, then Q) then R")
  pick(tab, "Direct")
  tab.click("Try another way")
  pick(tab, "Use a fact")
  tab.click("Copy")
  expect (tab.copied() else "").lines()[5..] == [
    "  Use the fact that if there exists k such that P(k), then Q.",
    "    Choose k.",
    "      [GAP: a value for k. It may depend on P, Q and R.]",
    "    Show that P(k).",
    "      [GAP]",
    "  It follows that Q.",
    "  Show that R.",
    "    [GAP]",
  ]
}

test "a sufficiently large n isn't fixed, so a value can't use it" {
  tab = guessed("There exists C such that f(n) <= C g(n) for all sufficiently large n")
  pick(tab, "Direct")
  expect tab.texts(css(".preamble")) == ["Proof. Throughout, f and g are fixed."]
  expect notes(tab) == ["It may depend on f and g, but not on n."]
  fill(tab, "Value of C", "f(n)/g(n)")
  expect tab.has_text(role(:alert), "C can’t depend on n, which is introduced after it.")
  fill(tab, "Value of C", "f(1) + 1")
  expect tab.texts(css(".gap")) == ["C = f(1) + 1", "Gap Your argument"]
}

test "a value can't use the n of “for infinitely many n”" {
  tab = guessed("There exists c such that a_n > c for infinitely many n")
  pick(tab, "Direct")
  expect tab.texts(css(".preamble")) == ["Proof. Throughout, a is fixed."]
  fill(tab, "Value of c", "a_n - 1")
  expect tab.has_text(role(:alert), "c can’t depend on n")
  fill(tab, "Value of c", "0")
  expect tab.texts(css(".gap")) == ["c = 0", "Gap Your argument"]
}

test "bars, brackets and a function's arguments don't hide a later variable" {
  tab = guessed("There exists M such that for every n, |a_n| <= M")
  pick(tab, "Direct")
  for value in ["an + 1", "|an| + 1", "max(an, 1)", "(an)^2"] {
    fill(tab, "Value of M", value)
    expect tab.has_text(role(:alert), "M can’t depend on n")
  }

  fill(tab, "Value of M", "an upper bound of a")
  expect tab.texts(css(".gap")) == ["M = an upper bound of a", "Gap Your argument"]
}

test "a letter before a function's name is a variable" {
  tab = guessed("There exists M such that for every a > 0, ln a < M")
  pick(tab, "Direct")
  fill(tab, "Value of M", "a ln 2")
  expect tab.has_text(role(:alert), "M can’t depend on a")
  fill(tab, "Value of M", "a number above 2")
  expect tab.texts(css(".gap")) == ["M = a number above 2", "Gap Your argument"]
}

test "a value can't use a letter that a plain statement binds with a “for” or a “lim”" {
  (words, value) = each(
    ("There exists C such that |f(h)| <= C|h| for all sufficiently small h", "|f(h)/h|"),
    ("There exists C such that |f(h)| <= C for any h", "|f(h)|"),
    ("There exists C such that |f(h)| <= C for h >= 1", "|f(h)|"),
    (`There exists C such that lim_{h -> 0} f(h) = C`, "f(h)"),
  )

  tab = guessed(words)
  pick(tab, "Direct")
  expect tab.texts(css(".preamble")) == ["Proof. Throughout, f is fixed."]
  fill(tab, "Value of C", value)
  expect tab.has_text(role(:alert), "C can’t depend on h, which is introduced after it.")
}

test "a value can't use a letter that a typed opposite binds" {
  tab = guessed("There exists M such that f is bounded by M")
  confirm(tab)
  type_opposite(tab, "f is bounded by M", "|f(x)| > M for some x")
  pick(tab, "Direct")
  fill(tab, "Value of M", "|f(x)|")
  expect tab.has_text(role(:alert), "M can’t depend on x")
}

test "a later variable is found in a value before a word, or as a raised or italic letter" {
  tab = guessed("There exists M such that for every a > 0, for every k, k ln a < M")
  pick(tab, "Direct")
  for (value, name) in [("a over 2", "a"), ("a cubed", "a"), ("2ᵏ", "k"), ("𝑘 + 1", "k")] {
    fill(tab, "Value of M", value)
    expect tab.has_text(role(:alert), "M can’t depend on {name}")
  }
}

test "an object that a fact hands over has a note that it isn't picked" {
  tab = guessed(
    "For every integer n, if there exists an integer k such that n = 4k, then n is even"
  )
  pick(tab, "Direct")
  expect outline(tab)[3] == "Take an integer k such that n = 4k."
  expect notes(tab) == ["You’re handed k, and don’t get to pick it."]
}
