// Each sentence is built from its parts, so what its "not" covers is known without reading it.
import ../logic/formula { Formula }
import ./keywords { existential_openings }
import ./reader { parsed }

const signs: List<Str> = ["¬", "¬ ", "~", "~ ", "not ", "Not "]

// Each of these needs all of its words.
const quantified: List<Str> = [
  "∀x P(x)",
  "∃x P(x)",
  "∀x ∃y R(x, y)",
  "∃x ∀y R(x, y)",
  "∀x ¬∀y R(x, y)",
  "∀x (P(x) → Q)",
  "∀x P(x) ∧ R(x)",
  "∀x ∃y P(x) ∨ R(y)",
  "for all x, P(x)",
  "for some x, P(x)",
  "for each integer x > 0, x is even or odd",
  "for all x and y, P(y)",
  "for any x, if P(x) and Q then R",
  "for all x, P(x) whenever x > 0",
  "for every x there is y such that R(x, y, z) for all z",
  "there exists x such that P(x) or R(x)",
]

// # stands for the denied part.
const surroundings: List<Str> = [
  "#", "¬#", "# ∧ S", "S ∧ #", "# ∨ S ∧ T", "S ∧ # ∨ T", "# → S", "S → #", "# ↔ ∃x ¬P(x)", "# ∨ #",
  "S, but #", "# only if S", "S whenever #", "if #, then S", "if S then #", "∃t #", "∀t > 0 #",
  "for all t, #", "there is t > 0 such that #", "for all t with t > 0, #", "Suppose S. Then #",
]

test "a not before a quantifier denies all that the quantifier says" {
  for words in quantified {
    for sign in signs {
      expect (sign, words, parsed("{sign}{words}")) == (sign, words, Formula.denied(parsed(words)))
      expect parsed("{sign}{sign}{words}") == :denied(:denied(parsed(words)))
    }
  }
}

test "a denied quantifier stands in a longer claim as any other statement does" {
  for around in surroundings {
    for words in quantified {
      // An "if" reaches to the end of the sentence.
      if words.contains(" if ") and around.cut('#').1 != "" { continue }
      for sign in ["¬", "~", "not "] {
        claimed = around.replace("#", "{sign}{words}")
        expect (claimed, parsed(claimed))
          == (claimed, with_stand_in(around, :denied(parsed(words))))
      }
    }
  }
}

// Reads the surroundings with a simple statement in them, and puts the part in its place.
fn with_stand_in(around: Str, part: Formula) -> Formula {
  swapped(parsed(around.replace("0 #", "0, #").replace("#", "Z(0)")), part)
}

fn swapped(formula: Formula, part: Formula) -> Formula {
  match formula {
    :plain(plain) if plain.text == "Z(0)" => part
    :unread(_) | :plain(_) => formula
    :denied(inner) => :denied(swapped(inner, part))
    :joined(connective, a, b) => :joined(connective, swapped(a, part), swapped(b, part))
    :quantified(quantifier, binder, body) => :quantified(quantifier, binder, swapped(body, part))
  }
}

test "a quantifier at the end doesn't cover the words that deny it" {
  expect parsed("P(x) holds not for all x") is :plain(_)
  expect parsed("P(x), but not for all x") == parsed("P(x) and not (for all x)")
}

test "a not isn't left behind in a limit or a condition" {
  for head in ["∀t > 0", "for all t with t > 0"] {
    for words in ["¬∃x P(x)", "¬¬∃x P(x)", "¬∀x P(x)", "¬(P(t) ∧ Q)"] {
      expect (head, words, parsed("{head} {words}")) == (head, words, parsed("{head}, {words}"))
    }
  }
}

test "a tilde that isn't before a quantifier is left alone" {
  expect parsed("x ~ y for all y") == parsed("for all y, x ~ y")
  expect parsed("x ~ y") is :plain(plain) and plain.text == "x ~ y"
}

test "a “no” after any way of saying “there exists” reads as “there is no” does" {
  opening =
    each(existential_openings.filter(it => it.starts_with("there")) + ["there’s ", "There’s "])
  for rest in [
    "real x such that P(x) and Q(x)",
    "integers x and y with P(x) or Q(y)",
    "prime x between t and 2t",
  ] {
    expect parsed("{opening}no {rest}") == :denied(parsed("there exists {rest}"))
    for around in surroundings
        + ["for all t and u #", "for all t with t > 0 #", "not ∀t P(t) ∧ #"] {
      claimed = around.replace("#", "{opening}no {rest}")
      usual = around.replace("#", "there is no {rest}")
      expect (claimed, parsed(claimed)) == (claimed, parsed(usual))
    }
  }
}

test "a no that introduces no variable keeps its words" {
  for words in ["There's no largest integer", "There’s no largest integer", "There exist no gaps"] {
    expect parsed(words) is :plain(plain) and plain.text == words
  }
}

test "a “there” after a connective starts a statement, with an “are” or with a capital" {
  expect parsed("S and there are no x with P(x)") == parsed("S and (there is no x with P(x))")
  expect parsed("there is x with P(x) or There is no y with P(y)")
    == parsed("there is x such that P(x) or (there is no y with P(y))")
}
