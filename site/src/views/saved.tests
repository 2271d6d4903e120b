import test_tabs { BrowserTab, css, open_tab, role }
import ../page_steps {
  disprove, edit_layer, fill, guessed, limit_outline, outline, pick, saved_earlier,
  with_saved_entry,
}

with test_tabs

const limit_title = "For every ε > 0, there exists N such that for every n ≥ N, 1/n < ε"

test "proofs are listed newest first, and can be taken up again" {
  tab = limit_outline()
  tab.click("New claim")
  tab.click("Odd squares")
  tab.click("New claim")
  expect tab.texts(css(".saved a"))
    == ["For every integer n, if n is odd, then n² is odd", limit_title]
  expect tab.texts(css(".saved .gap-count")) == ["1 open gap", "2 open gaps"]
  tab.click(limit_title)
  fill(tab, "Value of N", "2/eps")
  tab.back()
  expect tab.texts(css(".saved .gap-count")) == ["1 open gap", "1 open gap"]
}

test "deleting asks first, and a tab that had the proof open says that it's gone" {
  working = limit_outline()
  tab = open_tab("/")
  tab.click("Delete “{limit_title}”")
  tab.click("Cancel")
  expect outline(working).size == 4 and not working.is_visible(css(".missing"))
  tab.click("Delete “{limit_title}”")
  tab.click(role(:button, "Delete"))
  expect not tab.is_visible("Your proofs")
  expect working.has_text(css(".missing"), "That proof isn’t here.")
}

test "a saved claim that reuses a name isn't loaded" {
  tab = limit_outline()
  saved = tab.stored(:local, "proofs") else ""
  tab.store(:local, "proofs", saved.replace(`"name":"N"`, `"name":"n"`))
  tab.reload()
  expect tab.is_visible(css(".missing"))
}

test "a saved value that uses a sufficiently large n is a gap again" {
  tab = saved_earlier(
    `{"plain":{"text":"f(n) ≤ C g(n) for all sufficiently large n","opposite":""}},`
      + `{"quantified":["existential",{"name":"C","kind":"","limit":""}]}`,
    plan: `{"":"direct"}`,
    answers: `{"=":{"text":"f(n)/g(n)","basis":"Choose C."}}`,
  )

  expect tab.count(css(".gap.is-open")) == 2
  expect tab.value("Value of C") == "f(n)/g(n)"
}

test "a saved claim whose unique y reuses a name opens, and asks about that part again" {
  tab = saved_earlier(
    `{"plain":{"text":"there is a unique y such that y > 0","opposite":""}},`
      + `{"quantified":["universal",{"name":"y","kind":"","limit":""}]}`,
    plan: `{"/v":"direct"}`,
    answers: `{}`,
  )

  expect tab.texts(css(".statement"))
    == ["Claim. For every y, there is a unique y such that y > 0."]
  expect tab.has_text(role(:alert), "y would be introduced twice")
}

test "a wrong opposite that the page once suggested is withdrawn, and a typed one is kept" {
  for (opposite, assumed, open_gaps) in [
    ("f(x) ≤ 0 on [0, 1]", "not (f(x) > 0 on [0, 1])", 1),
    ("f has a root", "f has a root", 0),
  ] {
    basis = `Argue by contradiction. \nAssume that ` + opposite + `. \nReach a contradiction.`
    tab = saved_earlier(
      `{"plain":{"text":"f(x) > 0 on [0, 1]","opposite":"` + opposite + `"}}`,
      plan: `{"":"contradiction"}`,
      answers: `{"/x":{"text":"Clear.","basis":"` + basis + `"}}`,
    )

    expect outline(tab)[1] == "Assume that {assumed}."
    expect tab.count(css(".gap.is-open")) == open_gaps
  }
}

test "a saved flip past a side condition or a connective is withdrawn, unless the person typed it" {
  is_typed = each(false, true)
  for (text, opposite) in [
    ("n! > 2 (n ≥ 4)", "n! ≤ 2 (n ≥ 4)"),
    ("sin x < x (x > 0)", "sin x ≥ x (x > 0)"),
    ("P & x > 0", "P & x ≤ 0"),
    ("P ⇒ n is even", "P ⇒ n is not even"),
  ] {
    basis = `Argue by contradiction. \nAssume that ` + opposite + `. \nReach a contradiction.`
    tab = saved_earlier(
      `{"plain":{"text":"` + text + `","opposite":"` + opposite + `","is_typed":` + "{is_typed}}}",
      plan: `{"":"contradiction"}`,
      answers: `{"/x":{"text":"Clear.","basis":"` + basis + `"}}`,
    )

    expect outline(tab)[1] == "Assume that {if is_typed { opposite } else { "not ({text})" }}."
    expect tab.count(css(".gap.is-open")) == if is_typed { 0 } else { 1 }
  }
}

test "a finished proof from before there was induction opens finished" {
  basis = `Let n be an arbitrary natural number. \nShow that \\sum_{k=1}^n k ≥ 0.`
  tab = saved_earlier(
    `{"plain":{"text":"\\sum_{k=1}^n k ≥ 0","opposite":""}},`
      + `{"quantified":["universal",{"name":"n","kind":"natural number","limit":""}]}`,
    plan: `{"/v":"direct"}`,
    answers: `{"/v":{"text":"Clear.","basis":"` + basis + `"}}`,
  )

  expect tab.is_visible("Every gap is filled.")
  expect outline(tab)[0] == "Let n be an arbitrary natural number."
}

test "a saved value that hid a later variable in bars is a gap again" {
  tab = saved_earlier(
    `{"plain":{"text":"|a_n| ≤ M","opposite":"|a_n| > M"}},`
      + `{"quantified":["universal",{"name":"n","kind":"","limit":""}]},`
      + `{"quantified":["existential",{"name":"M","kind":"","limit":""}]}`,
    plan: `{"":"direct"}`,
    answers: `{"=":{"text":"|an| + 1","basis":"Choose M."}}`,
  )

  expect tab.count(css(".gap.is-open")) == 2
  expect tab.value("Value of M") == "|an| + 1"
}

test "saved proofs that can't be read are reported, and a copy is kept" {
  tab = limit_outline()
  damaged = (tab.stored(:local, "proofs") else "").replace(`"name":"N"`, `"name":"n"`)
  tab.click("New claim")
  expect not tab.is_visible(role(:alert))
  tab.store(:local, "proofs", damaged)
  tab.reload()
  expect tab.has_text(role(:alert), "couldn’t be read")
  tab.click("A limit")
  expect tab.stored(:local, "proofs.unread") == damaged
}

// The page saved just this, before it suggested "odd". `is_typed` is for the opposite of "n is
// even".
fn even_squares(is_typed: Bool = false) -> BrowserTab {
  basis = `Let n be an arbitrary integer. \n`
    + `Prove the contrapositive: if n is not even, then n² is not even. \n`
    + `Assume that n is not even. \nShow that n² is not even.`
  saved_earlier(
    `{"plain":{"text":"n² is even","opposite":"n² is not even","is_typed":false}},`
      + `{"plain":{"text":"n is even","opposite":"n is not even","is_typed":`
      + "{is_typed}}},"
      + `{"joined":"implies"},`
      + `{"quantified":["universal",{"name":"n","kind":"integer","limit":"","is_defined":false}]}`,
    plan: `{"/v":"contrapositive"}`,
    answers: `{"/v/c":{"text":"Clear.","basis":"` + basis + `"}}`,
  )
}

test "a finished proof that says “not even” opens finished, and stays so as other parts are answered" {
  tab = even_squares()
  expect tab.is_visible("Every gap is filled.")
  expect outline(tab)[2..] == ["Assume that n is not even.", "Show that n² is not even."]
  for label in [
    "for every integer n, …",
    "That’s right",
    "if …, then …",
    "That’s right",
    "n is even",
    "Cancel",
  ] {
    tab.click(label)
  }

  tab.reload()
  expect tab.is_visible("Every gap is filled.")
  expect outline(tab)[2..] == ["Assume that n is not even.", "Show that n² is not even."]
}

test "an older “not even” becomes “odd” when its part is answered again, unless it was typed" {
  is_typed = each(false, true)
  tab = even_squares(is_typed: is_typed)
  tab.click("n is even")
  expect tab.value("Its opposite") == if is_typed { "n is not even" } else { "" }
  expect tab.attribute("Its opposite", "placeholder") == "n is odd"
  tab.click("That’s right")
  tab.reload()
  expect outline(tab)[2..] == [
    "Assume that n is {if is_typed { "not even" } else { "odd" }}.",
    "Show that n² is not even.",
  ]
  expect tab.count(css(".gap.is-open")) == if is_typed { 0 } else { 1 }
}

test "an “odd” that was typed before the page marked such opposites is kept, whatever the kind" {
  tab = saved_earlier(
    `{"plain":{"text":"n is even","opposite":"n is odd"}},`
      + `{"quantified":["universal",{"name":"n","kind":"integer","limit":""}]}`,
    plan: `{"/v":"contradiction"}`,
    answers: `{}`,
  )

  edit_layer(tab, "for every integer n, …", "Kind of thing", "permutation")
  expect outline(tab)[2] == "Assume that n is odd."
  tab.click("n is even")
  expect tab.value("Its opposite") == "n is odd"
}

test "a finished proof that took its n for an integer opens as it was" {
  basis = `Prove the contrapositive: if n is odd, then n² is odd. \n`
    + `Assume that n is odd. \nShow that n² is odd.`
  tab = saved_earlier(
    `{"plain":{"text":"n² is even","opposite":"n² is odd","is_typed":false,"follows_kinds":true}},`
      + `{"plain":{"text":"n is even","opposite":"n is odd","is_typed":false,"follows_kinds":true}},`
      + `{"joined":"implies"}`,
    plan: `{"":"contrapositive"}`,
    answers: `{"/c":{"text":"Clear.","basis":"` + basis + `"}}`,
  )

  expect tab.is_visible("Every gap is filled.")
  expect outline(tab)[1..] == ["Assume that n is odd.", "Show that n² is odd."]
}

const odd_primes = "For every integer n, if n is prime, then n is odd"

// This is what the page saves for the steps of `half_disproved`, and what people already have.
const saved_disproof = `"proof":{"claimed":[`
  + `{"plain":{"text":"n is prime","opposite":"n is not prime","is_typed":false,"follows_kinds":false}},`
  + `{"plain":{"text":"n is odd","opposite":"n is even","is_typed":false,"follows_kinds":true}},`
  + `{"joined":"implies"},`
  + `{"quantified":["universal",{"name":"n","kind":"integer","limit":"","is_defined":false}]}],`
  + `"is_disproof":true,"proving":{"plan":{},"answers":{}},`
  + `"disproving":{"plan":{"":"direct"},"answers":{"=":{"text":"2","basis":"Choose an integer n."}}},`
  + `"given":[],"corrections":{"statements":[]}},"unsaved":{"true/v/r":"Half a thought"}`

fn half_disproved() -> BrowserTab {
  tab = guessed(odd_primes)
  disprove(tab)
  pick(tab, "Direct")
  fill(tab, "Value of n", "2")
  tab.type("Your argument", "Half a thought")
  tab.click("New claim")
  tab
}

test "a disproof is listed as one, and opens with what was half typed in it" {
  tab = if each(false, true) { with_saved_entry(saved_disproof) } else { half_disproved() }
  expect tab.texts(css(".saved .badge")) == ["Disproof", "3 open gaps"]
  tab.reload()
  tab.click(odd_primes)
  expect tab.value("Your argument") == "Half a thought"
}

test "a disproof is saved in the form that earlier pages wrote" {
  expect half_disproved().stored(:local, "proofs")
    == `{"entries":[{"id":1,` + saved_disproof + `}],"next_id":2}`
}

test "a proof that was saved in the middle of an edit gets its typed opposite back" {
  // The second is how one is held that was typed before the page marked such opposites.
  is_typed = each("true", "false")
  tab = with_saved_entry(
    `"proof":{"claimed":[{"unread":"if H ≤ G, then H is finite"},`
      + `{"quantified":["universal",{"name":"H","kind":"subgroup","limit":"","is_defined":false}]}],`
      + `"is_disproof":false,"proving":{"plan":{},"answers":{}},"disproving":{"plan":{},"answers":{}},`
      + `"given":[],"corrections":{"statements":[{"path":[0,0],"plain":{"text":"H ≤ G",`
      + `"opposite":"H is not a subgroup of G","is_typed":`
      + is_typed
      + `,"follows_kinds":false}}]}},"unsaved":{}`
  )

  tab.click("For every subgroup H, if H ≤ G, then H is finite")
  tab.click("Guess the rest for me")
  pick(tab, "Contrapositive")
  expect outline(tab).last() == "Show that H is not a subgroup of G."
}
