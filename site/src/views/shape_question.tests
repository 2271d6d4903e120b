import test_tabs { css, role }
import ../app { outline, start_with }

with test_tabs

test "the questions work inward, and the outline grows with each answer" {
  tab = start_with("For every eps > 0 there is a natural number N such that 1/N < eps")
  expect tab.texts(css(".shapes [aria-pressed=true]")) == ["∀ For every"]
  expect (tab.value("Name"), tab.value("Limit")) == ("ε", "> 0")
  tab.click("That’s right")
  expect tab.texts(css("blockquote")) == ["there is a natural number N such that 1/N < ε"]
  expect tab.is_focused(css("#question"))
  expect tab.value("Kind of thing") == "natural number"
  tab.click("That’s right")
  expect outline(tab) == [
    "Let ε > 0 be arbitrary.",
    "Choose a natural number N.",
    "Check that N is a natural number.",
    "Show that 1/N < ε.",
  ]
}

test "a claim can be built from nothing but answers" {
  tab = start_with("")
  tab.click("That’s right")
  expect tab.has_text(role(:alert), "Write the statement")
  tab.click("For every")
  tab.type("Name", "x1")
  tab.click("That’s right")
  tab.click("And")
  tab.type("First part", "x1 < 1")
  tab.click("That’s right")
  tab.click("That’s right")
  tab.type("The statement", "x1 > 0")
  tab.click("That’s right")
  expect tab.texts(css(".statement")) == ["Claim. For every x₁, x₁ < 1 and x₁ > 0."]
}

test "a name that's already in scope is refused, with another to use" {
  tab = start_with("for all x, there is x such that x > 0")
  tab.click("Guess the rest for me")
  tab.click("That’s right")
  expect tab.has_text(role(:alert), "such as x₁")
  expect outline(tab).size == 2
  tab.type("Name", "y")
  tab.click("That’s right")
  expect outline(tab)[1] == "Choose y."
}

test "a definition can be written out in place of a word" {
  tab = start_with("n is odd")
  tab.click("Use the definition")
  tab.click("Guess the rest for me")
  expect tab.texts(css(".statement")) == ["Claim. There exists an integer k such that n = 2k + 1."]
  expect tab.texts(css(".preamble")) == ["Proof. Throughout, n is fixed."]
}
