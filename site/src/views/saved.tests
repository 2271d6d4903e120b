import test_tabs { css, open_tab, role }
import ../app { outline }
import ./gap_question { fill, limit_outline }

with test_tabs

const limit_title = "For every ε > 0, there exists N such that for every n ≥ N, 1/n < ε"

test "proofs are listed newest first, and can be taken up again" {
  tab = limit_outline()
  tab.click("New claim")
  tab.click("Odd squares")
  tab.click("New claim")
  expect tab.texts(css(".saved a"))
    == ["For every integer n, if n is odd, then n² is odd", limit_title]
  expect tab.texts(css(".saved .gap-count")) == ["1 open gap", "2 open gaps"]
  tab.click(limit_title)
  fill(tab, "Value of N", "2/eps")
  tab.back()
  expect tab.texts(css(".saved .gap-count")) == ["1 open gap", "1 open gap"]
}

test "deleting asks first, and a tab that had the proof open says that it's gone" {
  working = limit_outline()
  tab = open_tab("/")
  tab.click("Delete “{limit_title}”")
  tab.click("Cancel")
  expect outline(working).size == 4 and not working.is_visible(css(".missing"))
  tab.click("Delete “{limit_title}”")
  tab.click(role(:button, "Delete"))
  expect not tab.is_visible("Your proofs")
  expect working.has_text(css(".missing"), "That proof isn’t here.")
}

test "a saved claim that reuses a name isn't loaded" {
  tab = limit_outline()
  saved = tab.stored(:local, "proofs") else ""
  tab.store(:local, "proofs", saved.replace(`"name":"N"`, `"name":"n"`))
  tab.reload()
  expect tab.is_visible(css(".missing"))
}
