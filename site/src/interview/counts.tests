// Whatever way a statement counts a letter, the letter belongs to that statement alone. Each case
// is built from its parts, so which letters are fixed is known without reading the words.
import ../logic/formula { Binder, Formula, Plain }
import ../logic/naming { free_names, recounted }
import ../logic/wording { sentence }
import ../outline/task { fixed_names }
import ./drafts { taken_apart }
import ./filling { accepted }
import ./mistakes { Mistake }
import ./offers { own_cases }
import ./proof { Proof }

// ONE and MANY stand for the letter and its kind, # for the bare letter, and BODY for what's said.
const counts: List<Str> = [
  "there is a unique ONE such that BODY",
  "there exists exactly one ONE with BODY",
  "exactly one ONE satisfies BODY",
  "there are infinitely many MANY such that BODY",
  "for infinitely many MANY, BODY",
  "for all sufficiently large MANY, BODY",
  "for large enough MANY, BODY",
  "for MANY large enough, BODY",
  "for every ONE sufficiently large, BODY",
  "BODY for a unique ONE",
  "BODY for exactly one ONE",
  "BODY for infinitely many MANY",
  "BODY for infinitely many values of #",
  "BODY for every sufficiently large ONE",
  "BODY for large enough MANY",
  "BODY for all MANY large enough",
  "there is at most one ONE such that BODY",
  "there are at least three MANY such that BODY",
  "there does not exist ONE such that BODY",
  "for all sufficiently small MANY, BODY",
  "for no ONE, BODY",
  "BODY for all but finitely many MANY",
  "BODY for at most 2 MANY",
  "BODY for MANY small enough",
  "BODY for large MANY",
  "BODY for arbitrarily large MANY",
]

// These introduce their letter only if nothing else has.
const conditions: List<Str> = [
  "if # is large enough, then BODY",
  "BODY when # is large enough",
  "BODY whenever # is sufficiently large",
  "BODY when # is small enough",
  "for # ≥ 1, BODY",
]

table Letter | text: Str {
  latin      | "n"
  greek      | "θ"
  numbered   | "n₁"
  constant   | "i"
}

table Kind | one: Str                 | many: Str {
  unnamed  | "#"                      | "#"
  noun     | "integer #"              | "integers #"
  worded   | "positive real number #" | "positive real numbers #"
  hyphened | "non-negative #"         | "non-negative #"
}

table Body   | text: Str {
  simple     | "f(#) ≤ C"
  both       | "f(#) > 0 and f(#) ≤ C"
  either     | "f(#) < 0 or f_# ≤ C"
  quantified | "f(#) ≤ C + x for every x"
}

table Opening | text: Str {
  bare        | "there exists C such that"
  limited     | "there exists C > 0 such that"
}

fn written(pattern: Str, letter: Letter, kind: Kind, body: Body) -> Text {
  pattern
    .replace("BODY", body.text)
    .replace("ONE", kind.one)
    .replace("MANY", kind.many)
    .replace("#", letter.text)
}

test "a counted letter is never fixed, and no value or case can use it" (
  opening: Opening,
  letter: Letter,
  kind: Kind,
  body: Body,
) {
  set_time_limit(120s)
  for pattern in counts + conditions {
    claimed = taken_apart("{opening.text} {written(pattern, letter, kind, body)}")
    expect claimed.first_unread() is none
    expect free_names(claimed.formula) == ["f"]

    var proof = Proof { claimed }
    proof.pick("", :direct)
    line = copy proof.lines()[0]
    gap = line.gap else panic("C has to be chosen")
    expect accepted("f(1) + 1", line, gap) == "f(1) + 1"
    expect accepted("f({letter.text})", line, gap) fails Mistake { .. }
    expect own_cases(["f(1) > 0", "f(1) ≤ 0"], line.task) is :cases(_)
    expect own_cases(["{letter.text} > 0", "{letter.text} ≤ 0"], line.task) fails Mistake { .. }
  }
}

test "a counted letter can't reuse a name from around it, but can one from beside it" (
  letter: Letter,
  kind: Kind,
  body: Body,
) {
  set_time_limit(120s)
  for pattern in counts {
    statement = written(pattern, letter, kind, body)
    expect taken_apart("for every {letter.text} > 0, {statement}").first_unread() is not none
    expect taken_apart("for every m > 0, {statement}").first_unread() is none
    expect taken_apart("({statement}) implies ({statement})").first_unread() is none
  }
}

test "a counted letter gives way to a name that the outline has in scope" (kind: Kind, body: Body) {
  set_time_limit(120s)
  for pattern in counts {
    claimed = taken_apart("(n > 0) and ({written(pattern, :latin, kind, body)})")
    renamed = taken_apart("(n > 0) and ({written(pattern, :numbered, kind, body)})")
    expect claimed.escaped_names() == ["n"]
    expect sentence(claimed.shown()) == sentence(renamed.formula)
  }
}

test "a counted a is renamed wherever it's the variable, and nowhere else" (kind: Kind) {
  for pattern in counts {
    statement = written(pattern, :greek, kind, :simple)
    claimed = taken_apart("(a > 0) and ({statement.replace("θ", "a")})")
    expect sentence(claimed.shown()) == "a > 0 and ({statement.replace("θ", "a₁")})"
  }
}

test "a condition on a letter that's already there introduces nothing" (body: Body) {
  for pattern in conditions {
    claimed = taken_apart("for every n, {written(pattern, :latin, :unnamed, body)}")
    expect claimed.first_unread() is none
    expect sentence(claimed.shown()) == sentence(claimed.formula)
  }

  expect taken_apart("for every n, if n is large enough, then n > 5").part_at([0])
    is some(:joined(:implies, _, _))
}

test "a count in a quantifier's limit keeps its letter too" {
  for words in [
    "for every x with x < f(n) for infinitely many n, x < 1",
    "for every x > 0 and all sufficiently large n, f(n) < x",
    "there exists C > 0 with f(n) ≤ C for all sufficiently large n",
  ] {
    expect free_names(taken_apart(words).formula) == ["f"]
  }

  reused = "for every n, for every x with x < f(n) for infinitely many n, x < 1"
  expect taken_apart(reused).first_unread() == some([0])
  expect taken_apart("for every n with f(n) > 0 for infinitely many n, P").first_unread()
    == some([])
}

test "a sentence is still split where the count leaves the other side alone" {
  expect taken_apart("x > 0 and a_n > x for infinitely many n").formula is :joined(:both, _, _)
}

// These are quantifiers that the person may leave whole, and notations that bind a letter.
const bindings: List<Str> = [
  "for every ONE, f(#) ≤ C", "f(#) ≤ C for any ONE", "f(#) ≤ C (for all MANY)",
  "f(#) > C for some ONE", "there is a ONE with f(#) = C", "there exist MANY such that f(#) = C",
  "there is no ONE with f(#) = C", "not every ONE has f(#) = C", "∀# f(#) ≤ C", "∄# f(#) = C",
  `Σ_{#=1}^9 f(#) ≤ C`, `∏_{1 ≤ # ≤ 9} f(#) ≤ C`, `\sum_{# = 1}^∞ f(#) ≤ C`,
  `lim_{# → 0} f(#) = C`, `sup_{# ∈ ℝ} f(#) = C`, `C ∈ {# : f(#) > 0}`,
  `C = min {# ∈ ℕ | f(#) > 0}`,
]

fn chosen_for(plain: Plain) -> Formula {
  :quantified(:existential, Binder { name: "C" }, :plain(plain))
}

test "a letter that's bound in a statement or its opposite is never fixed" (
  letter: Letter,
  kind: Kind,
) {
  for pattern in bindings + ["f(#) ≤ C for # in ℕ", "max_# f(#) = C"] {
    text = written(pattern, letter, kind, :simple)
    for plain in [Plain { text }, Plain { text: "f is below C", opposite: text, origin: :typed }] {
      expect (text, free_names(chosen_for(plain))) == (text, ["f"])
    }

    expect not fixed_names(chosen_for(Plain { text })).has(letter.text)
  }

  for pattern in bindings {
    expect recounted(written(pattern, letter, kind, :simple), [letter.text]) == letter.text
  }
}

test "a case may count a letter of its own" {
  task = Proof { claimed: taken_apart("f is bounded") }.lines()[0].task
  cases: List<Text> = ["f(n) > 0 for infinitely many n", "f(n) ≤ 0 for all sufficiently large n"]
  expect own_cases(cases, task) is :cases(_)
}
