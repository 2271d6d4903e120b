import test_tabs { css }
import ../page_steps { confirm, fill, guessed, limit_outline, pick }

with test_tabs

test "the count of open gaps follows the outline, and the copy marks each one" {
  tab = guessed(
    "for all eps > 0 there is delta > 0 such that for all x, if |x - a| < delta then |2x - 2a| < eps"
  )
  confirm(tab)
  pick(tab, "Direct")
  expect tab.texts(css(".gap-count")) == ["3 open gaps"]
  tab.click("Skip for now")
  fill(tab, "Your argument", "It's half of eps,\nwhich is positive.")
  expect tab.texts(css(".gap-count")) == ["2 open gaps"]
  tab.click("Copy")
  expect tab.copied() == """
    Claim. For every ε > 0, there exists δ > 0 such that for every x, if |x − a| < δ, then |2x − 2a| < ε.

    Proof. Throughout, a is fixed.
    Let ε > 0 be arbitrary.
      Choose δ > 0.
        [GAP: a value for δ. It may depend on a and ε, but not on x.]
      Check that δ > 0.
        It's half of ε,
        which is positive.
      Let x be arbitrary.
        Argue directly.
        Assume that |x − a| < δ.
          Show that |2x − 2a| < ε.
            [GAP]

    """
}

test "only a finished proof ends with a tombstone" {
  tab = limit_outline()
  fill(tab, "Value of N", "2/eps")
  expect tab.texts(css(".gap-count")) == ["1 open gap"]
  fill(tab, "Your argument", "Clear.")
  expect tab.texts(css(".gap-count")) == ["No gaps left"]
  tab.click("Copy")
  expect tab.copied()?.ends_with(
    "    N = 2/ε\n  Let n ≥ N be arbitrary.\n    Show that 1/n < ε.\n      Clear.\n∎\n"
  ) == true
}
