import ../logic/wording { sentence }
import ./drafts { taken_apart }

fn task_for(words: Str) -> Task { Task.for_claim(taken_apart(words).formula) }

fn summary(offer: Offer) -> Text {
  aim = offer.aim.map(it => sentence(it)) else "⊥"
  "{offer.title}: {offer.starts.map(it => sentence(it)).join(" / ")} → {aim}"
}

test "an if-then is offered every way round" {
  expect offers_for(task_for("if x > 2 or x < -2, then x^2 > 4")).map(offer => summary(offer)) == [
    "Direct: x > 2 or x < −2 → x² > 4",
    "Contrapositive: x² ≤ 4 → x ≤ 2 and x ≥ −2",
    "Case by case: x > 2 / x < −2 → x² > 4",
    "Contradiction: (x > 2 or x < −2) and x² ≤ 4 → ⊥",
  ]
}

test "the suggestion is the one that a textbook would take" {
  classics: List<(Str, Approach?)> = [
    ("if n is odd, then n^2 is odd", :direct),
    ("if n^2 is even, then n is even", :contrapositive),
    ("if x + y >= 2, then x >= 1 or y >= 1", :contrapositive),
    ("if x is irrational, then sqrt x is irrational", :contrapositive),
    ("if |x - a| < d, then |3x - 3a| < c", :direct),
    ("if x > 2 or x < -2, then x^2 > 4", :split(0)),
    ("sqrt 2 is irrational", :contradiction),
    ("n^2 + n is even", none),
  ]

  for (words, expected) in classics { expect suggested(offers_for(task_for(words))) == expected }
}

test "cases can mention what a hypothesis hands over, but nothing later" {
  task = task_for("if n = 2k for some k, then n^2 = 4m for some m")
  expect own_cases(["k >= 0", "", "k < 0"], task) is :cases(_)
  expect own_cases(["m >= 0", "m < 0"], task) fails Mistake { .. }
  expect own_cases(["k >= 0", " "], task) fails Mistake { .. }
}
