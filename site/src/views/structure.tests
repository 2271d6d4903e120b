import test_tabs { BrowserTab, css }
import ../page_steps {
  both_sides, edit_layer, fill, guessed, limit_outline, outline, pick, type_opposite,
}

with test_tabs

test "the layers are listed from the outside in" {
  tab = guessed("for all x > 0, if x < 1 or not P, then there is y such that y^2 = x")
  expect tab.texts(css(".structure li")) == [
    "for every x > 0, …",
    "if …, then …",
    "… or …",
    "x < 1",
    "not …",
    "P",
    "there exists y such that …",
    "y² = x",
  ]
  expect not tab.is_visible(css(".structure .alert"))
}

test "changing a layer opens the gaps that it touches, and cancelling changes nothing" {
  tab = limit_outline()
  fill(tab, "Value of N", "2/eps")
  fill(tab, "Your argument", "Clear.")
  tab.click("1/n < ε")
  tab.type("The statement", "1/n < eps^2")
  tab.click("Cancel")
  expect tab.is_visible("Every gap is filled.")

  edit_layer(tab, "1/n < ε", "The statement", "1/n < eps^2")
  expect outline(tab).last() == "Show that 1/n < ε²."
  expect tab.texts(css(".gap"))
    == ["N = 2/ε", "Gap Something above has changed. Check your answer."]
}

test "a value is withdrawn when the variable that it used is gone" {
  tab = limit_outline()
  fill(tab, "Value of N", "2/eps")
  tab.click("for every ε > 0, …")
  tab.type("Name", "t")
  tab.type("What’s claimed about it", "there is N such that for all eps, eps < N")
  tab.click("That’s right")
  tab.click("Guess the rest for me")
  expect tab.value("Value of N") == "2/ε"
  tab.click("Fill the gap")
  expect tab.has_text(css("[role=alert]"), "N can’t depend on ε")
  expect tab.count(css(".gap.is-open")) == 2
}

test "a name that has escaped its quantifier gets a warning, and the two are told apart" {
  tab = guessed("if n = 2k for some k, then k < n")
  expect tab.has_text(css(".structure .alert"), "You use k outside")
  expect tab.texts(css(".statement"))
    == ["Claim. If there exists k₁ such that n = 2k₁, then k < n."]
  pick(tab, "Direct")
  expect outline(tab)[2..] == ["Take k₁ such that n = 2k₁.", "Show that k < n."]
}

test "the first word of “a can be inverted” is renamed as a variable" {
  tab = guessed("if ab = 1 and a can be inverted for some a, then a > 0")
  expect tab.texts(css(".statement"))
    == ["Claim. If there exists a₁ such that a₁b = 1 and a₁ can be inverted, then a > 0."]
}

test "an argument can still be read after the claim gains a quantifier" {
  tab = guessed("if x > 1, then x > 0")
  pick(tab, "Direct")
  fill(tab, "Your argument", "Since 1 > 0.")
  tab.click("if …, then …")
  tab.click("For every")
  tab.type("Name", "x")
  tab.click("That’s right")
  tab.reload()
  tab.click("Writing that’s set aside")
  expect tab.texts(css(".set-aside li")) == ["Since 1 > 0."]
}

const argument = "Take 2 away."

test "whatever is changed, what was written is in its gap or is set aside, and not both" {
  is_saved = each(true, false)
  clicks: List<Str> = each(
    ["if …, then …", "And", "That’s right"],
    ["if …, then …", "Not", "That’s right"],
    ["if …, then …", "Plain statement", "That’s right"],
    ["n is even", "Use the definition", "That’s right"],
    ["n + 2 is even", "Use the definition", "That’s right"],
    ["Change “Argue directly.”", "Keep it as it is"],
  )

  tab = guessed("if n + 2 is even, then n is even")
  pick(tab, "Direct")
  if is_saved { fill(tab, "Your argument", argument) } else { tab.type("Your argument", argument) }
  for label in clicks { tab.click(label) }
  tab.reload()
  if tab.is_visible("Guess the rest for me") { tab.click("Guess the rest for me") }
  if tab.is_visible(css(".set-aside")) { tab.click("Writing that’s set aside") }

  is_in_gap = tab.texts(css(".gap")).has(argument)
    or (tab.is_visible(css("textarea")) and tab.value("Your argument") == argument)
  expect tab.texts(css(".set-aside li")) == if is_in_gap { [] } else { [argument] }
}

test "a fixed x₁ beside an x that's introduced gets a note" {
  (words, note) = each(
    (
      "there is M such that for every sequence x, x_1 <= M",
      `x₁ is a name of its own, and is unrelated to x. A term is written x_{1}.`,
    ),
    (
      "a_10 > 0 for infinitely many sequences a",
      `a₁₀ is a name of its own, and is unrelated to a. A term is written a_{10}.`,
    ),
  )

  expect guessed(words).texts(css(".lookalike")) == [note]
}

test "there's no note about a name such as x₁ unless it's fixed and its letter is introduced" {
  words = each(
    "x_0 < x",
    "for all x and x_1, x_1 < x",
    "for all x_2, x_1 < x_2",
    "(P(k) for some k) and Q(k)",
  )
  expect not guessed(words).is_visible(css(".lookalike"))
}

test "a term that's written with braces uses its sequence" {
  tab = guessed(`there is M such that for every sequence x, x_{1} <= M`)
  expect not tab.is_visible(css(".lookalike"))
  pick(tab, "Direct")
  fill(tab, "Value of M", `x_{1}`)
  expect tab.has_text(css("[role=alert]"), "M can’t depend on x")
}

// The typo has been corrected, so all that's under the top layer is to be taken apart again.
fn with_typo_corrected() -> BrowserTab {
  tab = guessed("For every subgroup H, if H <= G, then H is finte")
  type_opposite(tab, "H ≤ G", "H is not a subgroup of G")
  pick(tab, "Contrapositive")
  edit_layer(
    tab,
    "for every subgroup H, …",
    "What’s claimed about it",
    "if H ≤ G, then H is finite",
  )
  tab
}

test "a typed opposite outlasts an edit to the top layer, and a reload" {
  tab = with_typo_corrected()
  if each(false, true) { tab.reload() }
  tab.click("Guess the rest for me")
  expect outline(tab)[2..]
    == ["Assume that H is not finite.", "Show that H is not a subgroup of G."]
}

test "after an edit above it, a typed opposite is back in its box, where it can be cleared" {
  (opposite, shown) = each(("H is not a subgroup of G", "H is not a subgroup of G"), ("", "H > G"))
  tab = with_typo_corrected()
  tab.click("That’s right")
  expect tab.value("Its opposite") == "H is not a subgroup of G"
  if opposite == "" { tab.type("Its opposite", "") }
  tab.click("That’s right")
  tab.click("That’s right")
  expect outline(tab).last() == "Show that {shown}."
}

test "a statement that was changed gets a new suggestion, beside one that keeps its opposite" {
  tab = guessed("For every natural number n, n is even or n + 2 is even")
  type_opposite(tab, "n is even", "2 does not divide n")
  edit_layer(
    tab,
    "for every natural number n, …",
    "What’s claimed about it",
    "n is even or n + 1 is even",
  )
  tab.click("Guess the rest for me")
  expect both_sides(tab).1
    == "Negation. There exists a natural number n such that 2 does not divide n and n + 1 is odd."
}

test "a layer that's cut down to one of its statements offers that one's typed opposite" {
  tab = guessed("if H <= G, then P")
  type_opposite(tab, "H ≤ G", "H is not a subgroup of G")
  tab.click("if …, then …")
  tab.click("Plain statement")
  tab.type("The statement", "H <= G")
  expect tab.attribute("Its opposite", "placeholder") == "H is not a subgroup of G"
  tab.click("That’s right")
  expect both_sides(tab).1 == "Negation. H is not a subgroup of G."
}
