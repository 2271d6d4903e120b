import test_tabs { css, role }
import ../page_steps { guessed, notes, outline, start_with }

with test_tabs

test "the questions work inward, and the outline grows with each answer" {
  tab = start_with("For every eps > 0 there is a natural number N such that 1/N < eps")
  expect tab.texts(css(".shapes [aria-pressed=true]")) == ["∀ For every"]
  expect (tab.value("Name"), tab.value("Limit")) == ("ε", "> 0")
  tab.click("That’s right")
  expect tab.texts(css("blockquote")) == ["there is a natural number N such that 1/N < ε"]
  expect tab.is_focused(css("#question"))
  expect tab.value("Kind of thing") == "natural number"
  tab.click("That’s right")
  expect outline(tab) == [
    "Let ε > 0 be arbitrary.",
    "Choose a natural number N.",
    "Check that N is a natural number.",
    "Show that 1/N < ε.",
  ]
}

test "a claim can be built from nothing but answers" {
  tab = start_with("")
  tab.click("That’s right")
  expect tab.has_text(role(:alert), "Write the statement")
  tab.click("For every")
  tab.type("Name", "x1")
  tab.click("That’s right")
  tab.click("And")
  tab.type("First part", "x1 < 1")
  tab.click("That’s right")
  tab.click("That’s right")
  tab.type("The statement", "x1 > 0")
  tab.click("That’s right")
  expect tab.texts(css(".statement")) == ["Claim. For every x₁, x₁ < 1 and x₁ > 0."]
}

test "a name that's already in scope is refused, with another to use" {
  tab = start_with("for all x, there is x such that x > 0")
  tab.click("Guess the rest for me")
  tab.click("That’s right")
  expect tab.has_text(role(:alert), "such as x₁")
  expect outline(tab).size == 2
  tab.type("Name", "y")
  tab.click("That’s right")
  expect outline(tab)[1] == "Choose y."
}

test "a definition can be written out in place of a word" {
  tab = start_with("n is odd")
  tab.click("Use the definition")
  tab.click("Guess the rest for me")
  expect tab.texts(css(".statement")) == ["Claim. There exists an integer k such that n = 2k + 1."]
  expect tab.texts(css(".preamble")) == ["Proof. Throughout, n is fixed."]
}

test "a unique y isn't fixed, and its definition still has y chosen after x" {
  tab = guessed("For every nonzero real x there is a unique y such that xy = 1")
  expect tab.texts(css(".preamble")) == ["Proof."]
  tab.click(css(".structure button", text: "there is a unique y such that xy = 1"))
  tab.click("Use the definition")
  tab.click("That’s right")
  tab.click("Guess the rest for me")
  expect tab.texts(css(".preamble")) == ["Proof."]
  expect outline(tab)[..2] == ["Let x be an arbitrary nonzero real.", "Choose y."]
  expect notes(tab) == ["It may depend on x, but not on z."]
}

test "a unique y is refused inside another y's scope, with another name to use" {
  tab = guessed("for every y, there is a unique y such that y > 0")
  expect tab.has_text(role(:alert), "y would be introduced twice")
  tab.click("That’s right")
  expect tab.has_text(role(:alert), "such as y₁")
  expect tab.texts(css(".gap")) == ["Gap Still to be taken apart"]
  tab.type("The statement", "there is a unique y1 such that y1 > y")
  tab.click("That’s right")
  expect outline(tab)[1] == "Show that there is a unique y₁ such that y₁ > y."
}

test "no definition is offered that would leave a part of the statement out" {
  words = each("A ⊆ B ⊆ C", "there is a unique pair q, r such that a = bq + r", "p divides a or b")
  expect not start_with(words).is_visible("Use the definition")
}

test "a size that's typed into the form has no x in it either" {
  tab = start_with("A = A")
  tab.click("For every")
  tab.type("Kind of thing", "m x n matrix")
  tab.type("Name", "A")
  tab.click("That’s right")
  expect tab.texts(css(".preamble")) == ["Proof. Throughout, m and n are fixed."]
}
