import test_tabs { css, open_tab }

with test_tabs

test "the first screen shows an outline that's under way" {
  tab = open_tab("/")
  expect tab.texts(css(".lines .words")) == [
    "Let ε > 0 be arbitrary.",
    "Choose δ > 0.",
    "Check that δ > 0.",
    "Let x be arbitrary.",
    "Argue directly.",
    "Assume that |x − 2| < δ.",
    "Show that |3x − 6| < ε.",
  ]
  expect tab.texts(css(".lines .note")) == ["It may depend on ε, but not on x."]
  expect tab.texts(css(".gap")) == ["δ = ε/3", "Gap Your argument", "Gap Your argument"]
}
