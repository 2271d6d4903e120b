import ../logic/formula { Binder, said }
import ./gaps { Answer }
import ./moves { Induction }

fn continuity() -> Formula {
  inside = Formula.joined(:implies, said("|x − a| < δ"), said("|3x − 3a| < ε"))
  all_x = Formula.quantified(:universal, Binder { name: "x", kind: "real number" }, inside)
  some_delta = Formula.quantified(:existential, Binder { name: "δ", limit: "> 0" }, all_x)
  :quantified(:universal, Binder { name: "ε", limit: "> 0" }, some_delta)
}

fn direct_lines(answers: Answers) -> List<Line> {
  var plan = Plan()
  plan["/v/v/v"] = :direct
  lines_for(continuity(), plan, answers)
}

fn gaps_with(answers: Answers) -> List<Gap> { direct_lines(answers).filter_map(line => line.gap) }

fn write(edit answers: Answers, at: Int, text: Str) {
  gap = copy gaps_with(answers)[at]
  answers[gap.key] = Answer { text, basis: gap.basis }
}

test "lines are indented under the variables and assumptions that they rely on" {
  drawn = direct_lines(Answers()).map(line => {
    "  ".repeat(line.depth) + text_of(line.phrase) + if line.gap is none { "" } else { " GAP" }
  })

  expect drawn == [
    "Let ε > 0 be arbitrary.",
    "  Choose δ > 0. GAP",
    "  Check that δ > 0. GAP",
    "  Let x be an arbitrary real number.",
    "    Argue directly.",
    "    Assume that |x − a| < δ.",
    "      Show that |3x − 3a| < ε. GAP",
  ]
}

test "a value can use earlier variables and constants, and nothing else" {
  for (value, is_allowed) in [
    ("ε/3", true), ("min(1, aε/π)", true), ("x/3", false), ("δ/2", false), ("ε/M", false),
    ("2ax", false),
  ] {
    var answers = Answers()
    write(edit answers, 0, value)
    expect gaps_with(answers)[0].is_open() == not is_allowed
  }
}

test "changing a value opens the gaps that relied on it" {
  var answers = Answers()
  for at, text in ["ε/3", "Since ε > 0.", "Multiply by 3."] { write(edit answers, at, text) }
  expect gaps_with(answers).count(gap => gap.is_open()) == 0
  write(edit answers, 0, "ε")
  expect gaps_with(answers).map(gap => gap.status)
    == [:filled("ε"), :stale("Since ε > 0."), :stale("Multiply by 3.")]
}

test "a constant's letter is off limits once the claim uses it for a variable" {
  all_i = Formula.quantified(:universal, Binder { name: "i" }, said("i < N"))
  expect Task.for_claim(:quantified(:existential, Binder { name: "N" }, all_i)).scope == ["π", "e"]
}

test "a large enough n isn't mistaken for an n that the proof was handed" {
  handed = Formula.quantified(:existential, Binder { name: "n" }, said("P(n)"))
  var plan = Plan()
  plan[""] = :direct
  lines = lines_for(:joined(:implies, handed, said("Q(n) when n is large enough")), plan, Answers())
  expect lines[2..].map(line => text_of(line.phrase))
    == ["Take n such that P(n).", "Show that Q(n₁) when n₁ is large enough."]
}

fn by_induction(
  binder: Binder,
  text: Str,
  induction: Induction,
  naturals: Naturals? = none,
) -> List<Text> {
  var plan = Plan()
  plan[""] = :induction(induction)
  lines_for(:quantified(:universal, binder, said(text)), plan, Answers(), naturals)
    .map(line => "  ".repeat(line.depth) + line.words + if line.gap is none { "" } else { " GAP" })
}

test "induction has a base case, and a step that alone has the assumption" {
  expect by_induction(Binder { name: "n", kind: "integer", limit: "≥ 4" }, "2^n ≥ n²", Induction {})
    == [
      "Use induction on n.",
      "Base case (n = 4). 2^4 ≥ 4².",
      "  Show that 2^4 ≥ 4². GAP",
      "Inductive step.",
      "  Let k ≥ 4 be an arbitrary integer.",
      "    Assume that 2^k ≥ k².",
      "      Show that 2^(k + 1) ≥ (k + 1)². GAP",
    ]
}

test "strong induction assumes every number from the first, and its letters are ones that are free" {
  binder = Binder { name: "k", kind: "integer", limit: "> −2" }
  expect by_induction(binder, "P(j, k)", Induction { is_strong: true, bases: 2 }) == [
    "Use strong induction on k.",
    "Base case (k = −1). P(j, −1).",
    "  Show that P(j, −1). GAP",
    "Base case (k = 0). P(j, 0).",
    "  Show that P(j, 0). GAP",
    "Inductive step.",
    "  Let m ≥ 0 be an arbitrary integer.",
    "    Assume that for every integer r with −1 ≤ r ≤ m, P(j, r).",
    "      Show that P(j, m + 1). GAP",
  ]
}

test "induction waits to hear where the natural numbers start, and says which" {
  binder = Binder { name: "n", kind: "natural number" }
  expect by_induction(binder, "P(n)", Induction {})
    == ["Show that for every natural number n, P(n). GAP"]
  expect by_induction(binder, "P(n)", Induction {}, :zero)[..2]
    == ["Use induction on n, where the natural numbers start at 0.", "Base case (n = 0). P(0)."]
  expect by_induction(Binder { ..binder, limit: "≥ 2" }, "P(n)", Induction {}, :zero)[..2]
    == ["Use induction on n.", "Base case (n = 2). P(2)."]
}

test "an induction that doesn't fit leaves n arbitrary" {
  expect by_induction(Binder { name: "n", kind: "real", limit: "≥ 4" }, "P(n)", Induction {})
    == ["Let n ≥ 4 be an arbitrary real.", "  Show that P(n). GAP"]
}
