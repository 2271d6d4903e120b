// What a person does on the page, and what they read from it. Every page test takes its shared
// steps from here, so no page test imports another.
import test_tabs { BrowserTab, css, open_tab }

with test_tabs

pub fn start_with(words: Str) -> BrowserTab {
  tab = open_tab("/")
  tab.type("What do you want to prove?", words)
  tab.click("Take it apart")
  tab
}

// Starts a proof, and accepts all of the adviser's guesses about its shape.
pub fn guessed(words: Str) -> BrowserTab {
  tab = start_with(words)
  tab.click("Guess the rest for me")
  tab
}

// A proof with two open gaps: a value for N, and an argument.
pub fn limit_outline() -> BrowserTab {
  tab = guessed("for every eps > 0 there is N such that for all n >= N, 1/n < eps")
  pick(tab, "Direct")
  tab
}

// The first screen, in a browser that has one saved proof. `fields` is the JSON of its entry.
pub fn with_saved_entry(fields: Str) -> BrowserTab {
  tab = open_tab("/")
  tab.store(:local, "proofs", `{"entries":[{"id":1,` + fields + `}],"next_id":2}`)
  tab.reload()
  tab
}

// Opens a proof that an earlier version of the page saved, given the JSON of its parts.
pub fn saved_earlier(claimed: Str, plan: Str, answers: Str) -> BrowserTab {
  proof = `{"claimed":[` + claimed + `],"proving":{"plan":` + plan + `,"answers":` + answers + `}}`
  tab = with_saved_entry(`"proof":` + proof)
  tab.visit("/?proof=1")
  tab
}

// Picks one of the claim's layers by its words, and answers it again with one field changed.
pub fn edit_layer(tab: BrowserTab, layer: Str, field: Str, text: Str) {
  tab.click(css(".structure button", text: layer))
  tab.type(field, text)
  tab.click("That’s right")
}

pub fn type_opposite(tab: BrowserTab, statement: Str, opposite: Str) {
  edit_layer(tab, statement, "Its opposite", opposite)
}

// Answers the question about letters with the readings that are checked.
pub fn confirm(tab: BrowserTab) { tab.click("That’s what I mean") }

pub fn pick(tab: BrowserTab, title: Str) { tab.click(css(".offer strong", text: title)) }

pub fn fill(tab: BrowserTab, field: Str, text: Str) {
  tab.type(field, text)
  tab.click("Fill the gap")
}

pub fn disprove(tab: BrowserTab) {
  tab.click("Negation")
  tab.click("Disprove the claim instead")
}

pub fn outline(tab: BrowserTab) -> List<Text> { tab.texts(css(".lines .words")) }

pub fn notes(tab: BrowserTab) -> List<Text> { tab.texts(css(".lines .note")) }

// The outline's rows as they're copied, where an exponent can be told from a factor.
pub fn copied(tab: BrowserTab) -> List<Text> {
  tab.click("Copy")
  (tab.copied() else "").lines().map(row => "{row.trim()}")[3..]
}

// The claim and its negation, as the Negation tab words them.
pub fn both_sides(tab: BrowserTab) -> (Text, Text) {
  tab.click("Negation")
  [claimed, negation] = tab.texts(css(".paper > p")) else panic("the tab has just those two")
  tab.click("Outline")
  (claimed, negation)
}

pub fn negation_of(words: Str) -> Text { both_sides(guessed(words)).1 }
