import test_tabs { css }
import ../app { guessed }

with test_tabs

const continuity =
  "For every eps > 0 there is delta > 0 such that if |x - a| < delta then |f(x) - f(a)| < eps"

test "x isn't taken to be fixed without a question" {
  tab = guessed(continuity)
  expect tab.texts(css("#question")) == ["Are these letters given first?"]
  expect tab.is_disabled(css(".gap", text: "Gap Your value for δ"))
}
