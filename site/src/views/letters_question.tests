import test_tabs { BrowserTab, css, open_tab, role }
import ../page_steps {
  both_sides, confirm, disprove, edit_layer, fill, guessed, outline, pick, saved_earlier,
  start_with,
}

with test_tabs

const continuity =
  "For every eps > 0 there is delta > 0 such that if |x - a| < delta then |f(x) - f(a)| < eps"

const tail = "there is N such that |a_n| < 1 whenever n >= N"

fn asked(tab: BrowserTab) -> List<Text> { tab.texts(css(".adviser legend")) }

fn choose_value(tab: BrowserTab, name: Str, value: Str) {
  tab.click(css(".gap", text: "Gap Your value for {name}"))
  fill(tab, "Value of {name}", value)
}

test "a letter in doubt isn't taken to be fixed without a question" {
  tab = guessed(continuity)
  expect tab.texts(css("#question")) == ["Are these letters given first?"]
  expect tab.is_disabled(css(".gap", text: "Gap Your value for δ"))
  expect tab.is_focused(css("#question"))
  expect tab.texts(css(".adviser label")) == [
    "x is given first, and δ may depend on it",
    "one δ has to work for every x",
    "a is given first, and δ may depend on it",
    "one δ has to work for every a",
  ]
  expect tab.is_checked("x is given first, and δ may depend on it")
  expect tab.is_checked("a is given first, and δ may depend on it")
}

test "a δ that has to work for every x can't use it, and the negation finds an x" {
  tab = guessed(continuity)
  tab.click("one δ has to work for every a")
  tab.click("one δ has to work for every x")
  tab.click("a is given first, and δ may depend on it")
  confirm(tab)
  expect both_sides(tab)
    == (
      "Claim. For every ε > 0, there exists δ > 0 such that for every x, if |x − a| < δ, then |f(x) − f(a)| < ε.",
      "Negation. There exists ε > 0 such that for every δ > 0, there exists x such that |x − a| < δ and |f(x) − f(a)| ≥ ε.",
    )
  expect tab.texts(css(".preamble")) == ["Proof. Throughout, a and f are fixed."]
  pick(tab, "Direct")
  fill(tab, "Value of δ", "|x - a| + 1")
  expect tab.has_text(role(:alert), "δ can’t depend on x")
  fill(tab, "Value of δ", "eps/(2|a|+1)")
  expect tab.texts(css(".gap"))[0] == "δ = ε/(2|a|+1)"
}

test "an answer about a letter in doubt can be undone, and outlasts a reload" {
  tab = guessed(tail)
  expect asked(tab) == ["n"]
  tab.click("one N has to work for every n")
  confirm(tab)
  choose_value(tab, "N", "n + 1")
  expect tab.has_text(role(:alert), "N can’t depend on n")

  tab.click("Undo")
  expect tab.is_checked("n is given first, and N may depend on it")
  confirm(tab)
  tab.click("Undo")
  confirm(tab)
  choose_value(tab, "N", "n + 1")
  tab.reload()
  expect asked(tab) == []
  expect tab.texts(css(".gap"))[0] == "N = n + 1"
}

test "a letter under two “there exists” is asked about once, and each gets its “for every”" {
  tab = guessed(
    "If there exists M such that |f(x)| <= M, then there exists K such that |2f(x)| <= K"
  )
  expect tab.texts(css(".adviser label")) == [
    "x is given first, and M and K may depend on it",
    "one M and one K have to work for every x",
  ]
  tab.click("one M and one K have to work for every x")
  confirm(tab)
  expect tab.texts(css(".statement")) == [
    "Claim. If there exists M such that for every x, |f(x)| ≤ M, then there exists K such that for every x, |2f(x)| ≤ K.",
  ]
  expect tab.texts(css(".preamble")) == ["Proof. Throughout, f is fixed."]
  pick(tab, "Direct")
  fill(tab, "Value of K", "2|f(x)|")
  expect tab.has_text(role(:alert), "K can’t depend on x")
  fill(tab, "Value of K", "2M")
  expect tab.texts(css(".gap"))[0] == "K = 2M"
}

test "there's no question about a letter that's used outside a “there exists”, or only applied" {
  tab = guessed(
    each(
      "If x > 0 then there exists n such that 1/n < x",
      "For every real y there exists a real x such that f(x) = y",
      "There exists c between a and b such that f'(c) = 0",
    )
  )

  expect tab.texts(css("#question")) == ["Which facts seem easier to use?"]
}

test "there's no question about the letter of a definition, even after a reload" {
  tab = start_with(each("n is even", "n is rational"))
  tab.click("Use the definition")
  tab.click("That’s right")
  tab.reload()
  tab.click("Guess the rest for me")
  expect tab.texts(css("#question")) == ["Which facts seem easier to use?"]
}

test "after an edit, only a letter that's newly in doubt is asked about" {
  tab = guessed("there is M such that s < M")
  confirm(tab)
  edit_layer(tab, "s < M", "The statement", "s + t < M")
  expect asked(tab) == ["t"]
  confirm(tab)

  // While the part is being taken apart again, its letters are out of sight.
  edit_layer(tab, "there exists M such that …", "Such that", "s < M and t < M")
  tab.click("Guess the rest for me")
  expect asked(tab) == []

  edit_layer(tab, "t < M", "The statement", "0 < M")
  edit_layer(tab, "0 < M", "The statement", "t < M")
  expect asked(tab) == ["t"]
}

test "a disproof waits for the answer about a letter in doubt, and shares it with the proof" {
  tab = guessed(tail)
  disprove(tab)
  tab.click("one N has to work for every n")
  confirm(tab)
  pick(tab, "Direct")
  expect outline(tab)[..2] == ["Let N be arbitrary.", "Choose n."]
  tab.click("Negation")
  tab.click("Prove the claim after all")
  expect asked(tab) == []
}

fn finished_earlier() -> BrowserTab {
  saved_earlier(
    `{"plain":{"text":"|f(x)| ≤ M","opposite":"|f(x)| > M"}},`
      + `{"quantified":["existential",{"name":"M","kind":"","limit":""}]}`,
    plan: `{"":"direct"}`,
    answers: `{"=":{"text":"|f(x)|","basis":"Choose M."},`
      + `"/v":{"text":"Clear.","basis":"Choose M. |f(x)|\nShow that |f(x)| ≤ M."}}`,
  )
}

test "an older proof's letter in doubt is asked about, and “given first” leaves the proof as it was" {
  tab = finished_earlier()
  expect asked(tab) == ["x"]
  expect tab.is_disabled(css(".gap", text: "Clear."))
  confirm(tab)
  expect tab.texts(css(".gap")) == ["M = |f(x)|", "Clear."]
  expect tab.is_visible("Every gap is filled.")
}

test "“for every x” withdraws an older proof's value, and sets its argument aside" {
  tab = finished_earlier()
  tab.click("one M has to work for every x")
  confirm(tab)
  expect tab.count(css(".gap.is-open")) == 2
  expect tab.value("Value of M") == "|f(x)|"
  tab.click("Writing that’s set aside")
  expect tab.texts(css(".set-aside li")) == ["Clear."]
}

test "an answer in one tab settles the question about letters in another" {
  first = guessed(continuity)
  second = open_tab(first.address())
  first.click("one δ has to work for every a")
  second.click("one δ has to work for every x")
  confirm(second)
  expect asked(first) == []
  expect first.texts(css(".preamble")) == ["Proof. Throughout, a and f are fixed."]
}

test "a claim with no room for another “for every” says so, and is still asked about" {
  tab = guessed("there is M such that " + "not ".repeat(118) + "x < M")
  tab.click("one M has to work for every x")
  confirm(tab)
  expect tab.has_text(role(:alert), "more than one outline can hold")
  expect asked(tab) == ["x"]
}
