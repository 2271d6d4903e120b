import test_tabs { css, open_tab, role }
import ./page_steps { guessed, notes, outline, start_with }

with test_tabs

test "the first screen shows an outline that's under way" {
  tab = open_tab("/")
  expect outline(tab) == [
    "Let ε > 0 be arbitrary.",
    "Choose δ > 0.",
    "Check that δ > 0.",
    "Let x be arbitrary.",
    "Argue directly.",
    "Assume that |x − 2| < δ.",
    "Show that |3x − 6| < ε.",
  ]
  expect notes(tab) == ["It may depend on ε, but not on x."]
  expect tab.texts(css(".gap")) == ["δ = ε/3", "Gap Your argument", "Gap Your argument"]
}

test "undo and redo go back and forth through the answers" {
  tab = start_with("for all x, x^2 >= 0")
  expect tab.is_disabled("Undo")
  tab.click("That’s right")
  expect outline(tab) == ["Let x be arbitrary.", "Show that x² ≥ 0."]
  tab.click("Undo")
  expect outline(tab) == ["Show that for all x, x² ≥ 0."]
  expect tab.value("Name") == "x"
  tab.press("control+shift+z")
  expect outline(tab) == ["Let x be arbitrary.", "Show that x² ≥ 0."]
}

test "undo never reaches into another proof" {
  tab = guessed("for all x, x^2 >= 0")
  tab.click("New claim")
  tab.click("A limit")
  expect tab.is_disabled("Undo")
}

test "a proof is still there after a reload, however deep its claim" {
  tab = guessed("not ".repeat(119) + "P")
  before = outline(tab)
  tab.reload()
  expect outline(tab) == before
  expect before == ["Show that not P."]
}

test "each screen fits a phone" {
  set_time_limit(120s)
  tab = open_tab("/")
  tab.resize(360, 740)
  expect not tab.overflows_horizontally(css("html"))
  for step in ["Divisibility", "Guess the rest for me", "Negation", "New claim"] {
    tab.click(step)
    expect not tab.overflows_horizontally(css("html"))
  }
}

test "the question about letters fits a phone" {
  set_time_limit(120s)
  tab = guessed("If there is M with |f(x)| <= M + t, then there is K with |2f(x)| <= K")
  tab.resize(360, 740)
  expect tab.count(css(".adviser fieldset")) == 2 and not tab.overflows_horizontally(css("html"))
}

test "the question about an induction fits a phone" {
  set_time_limit(120s)
  tab = guessed("For every n in N, 1 + 2 + ... + n = n(n+1)/2")
  tab.resize(360, 740)
  tab.click(css(".offer strong", text: "Induction on n"))
  for step in ["At 1", "Strong", "Use this induction"] {
    tab.click(step)
    expect not tab.overflows_horizontally(css("html"))
  }
}

test "a full disk is reported, and the work on the screen goes on" {
  tab = open_tab("/")
  tab.set_storage_full(true)
  tab.click("A limit")
  tab.click("That’s right")
  expect outline(tab)[0] == "Let ε > 0 be arbitrary."
  expect tab.has_text(role(:alert), "saved")
}

test "random clicks and typing never break the page" {
  set_time_limit(120s)
  for example in ["A limit", "Two ways to be far from 0", "Divisibility"] {
    tab = open_tab("/", browser: example)
    tab.click(example)
    tab.click("Guess the rest for me")
    tab.run_random_steps(80)
  }
}

test "the whole of an exponent is raised" {
  tab = guessed("x^0.5 > 10^-10")
  expect tab.texts(css(".statement sup")) == ["0.5", "−10"]
}
