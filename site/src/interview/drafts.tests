import ./inquiry { with_every_suggestion }

pub fn taken_apart(words: Str) -> Claim { with_every_suggestion(Claim.of_words(words)) }

test "the questions work inward, and from left to right" {
  var claimed = Claim.of_words("for all n, if n > 2 then n > 1"), asked = List<Path>()
  while claimed.first_unread() is some(path) and claimed.part_at(path) is some(part) {
    asked.push(path)
    claimed = Draft.for_part(part).applied(claimed, path)
  }

  expect asked == [[], [0], [0, 0], [0, 1]]
  expect sentence(claimed.formula) == "for every n, if n > 2, then n > 1"
  expect claimed.names_around([0, 1]) == ["n"]
}

test "a name can't be introduced inside its own scope, from either end" {
  claimed = taken_apart("for all x, there is y such that x < y")
  expect Draft { shape: :existential, name: "x" }.applied(claimed, [0]) fails Mistake { .. }
  renamed = Draft { ..Draft.for_part(claimed.formula), name: "y" }
  expect renamed.applied(claimed, []) fails Mistake { .. }
  expect taken_apart("for all x, there is x such that x > 0").first_unread() == some([0])
}

test "changing one answer keeps the answers inside it" {
  claimed = taken_apart("for all x, there is y such that x < y")
  flipped =
    Draft.for_part(claimed.formula).reshaped(:existential, claimed.formula).applied(claimed, [])
  expect sentence(flipped.formula) == "there exist x and y such that x < y"
  expect flipped.first_unread() is none

  wrapped = Draft.for_part(claimed.formula).reshaped(:denied, claimed.formula).applied(claimed, [])
  expect wrapped.formula == :denied(claimed.formula)
}

test "a quantifier needs a name, and a plain statement needs words" {
  blank = Claim.of_words("")
  for draft in [
    Draft { shape: :universal },
    Draft { shape: :universal, name: "size" },
    Draft { shape: :plain, first: " " },
  ] {
    expect draft.applied(blank, []) fails Mistake { .. }
  }
}

test "a claim can't grow without end" {
  expect taken_apart("P iff ".repeat(40) + "P").first_unread() is not none
  expect taken_apart("P and ".repeat(50) + "P").first_unread() is none
}

test "a name that's used outside its quantifier is noticed" {
  expect taken_apart("if n = 2k for some k, then k < n").escaped_names() == ["k"]
  expect taken_apart("if n = 2k for some k, then n² = 2k for some k").escaped_names().is_empty()
}

test "words that were typed into a blank part are sorted into the shape that's picked" {
  typed = Draft { shape: :plain, first: "if P then Q" }
  expect typed.reshaped(:implies, :unread("")) == Draft { shape: :implies, first: "P", second: "Q" }
}

test "a typed opposite stays typed, even if it's the one that the page would suggest" {
  typed =
    Draft { shape: :plain, first: "x < 1", opposite: "x >= 1" }.applied(Claim.of_words(""), [])
  expect Draft.for_part(typed.formula).opposite == "x ≥ 1"
  expect Draft.for_part(typed.formula).applied(typed, []) == typed
}

test "two sides that read alike each keep their own opposite" {
  typed =
    Draft { shape: :plain, first: "P", opposite: "Q" }.applied(taken_apart("P or P"), [each(0, 1)])
  expect Draft.for_part(typed.formula).applied(typed, []) == typed
}
