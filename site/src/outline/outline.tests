import ../logic/formula { Binder, said }
import ../logic/wording { sentence }

// A word or two for each move, in order.
fn moves_of(outline: Outline) -> List<Text> {
  scope = outline.task.scope
  summary = match outline.move.step {
    :gap if outline.task.goal is :show(goal) | :covers(goal) => "show {sentence(goal.shown(scope))}"
    :gap => "check"
    :undecided => "decide"
    :begin(opening) if opening.premise is some(fact) => "assume {sentence(fact.shown(scope))}"
    :begin(_) | :argue(_) => ""
    :fix(name, _) => "fix {name}"
    :obtain(name, _, _) => "obtain {name}"
    :choose(name, _, _) => "choose {name}"
  }

  ([summary] + outline.parts.flat_map(part => moves_of(part))).filter(move => move != "")
}

fn moves_with(formula: Formula, approach: Approach) -> List<Text> {
  var plan = Plan()
  plan[""] = approach
  moves_of(Outline.of(formula, plan))
}

fn is_even(text: Str) -> Formula {
  :quantified(:existential, Binder { name: "k", kind: "integer" }, said("{text} = 2k"))
}

test "an if-then waits for an approach" {
  claimed =
    Formula.quantified(:universal, Binder { name: "n" }, :joined(:implies, said("P"), said("Q")))
  expect moves_of(Outline.of(claimed, Plan())) == ["fix n", "decide"]
}

test "each approach starts from its own fact" {
  claimed = Formula.joined(:implies, :joined(:either, said("P"), said("Q")), said("R"))
  expect moves_with(claimed, :direct) == ["assume P or Q", "show R"]
  expect moves_with(claimed, :contrapositive) == ["assume not R", "show not P", "show not Q"]
  expect moves_with(claimed, :split(0))
    == ["assume P or Q", "assume P", "show R", "assume Q", "show R"]
  expect moves_with(claimed, :contradiction) == ["assume (P or Q) and not R", "check"]
}

test "a second k gets a name of its own, and its range is checked" {
  expect moves_with(:joined(:implies, is_even("n"), is_even("n²")), :direct) == [
    "assume there exists an integer k such that n = 2k",
    "obtain k",
    "choose k₁",
    "check",
    "show n² = 2k₁",
  ]
}

test "the person's own cases have to cover everything" {
  cases = Formula.joined(:either, said("n < 0"), said("n > 0"))
  expect moves_with(said("n² ≥ 0"), :cases(cases))
    == ["show n < 0 or n > 0", "assume n < 0", "show n² ≥ 0", "assume n > 0", "show n² ≥ 0"]
}

test "cases about a variable that comes later are ignored" {
  cases = Formula.joined(:either, said("k < 0"), said("k ≥ 0"))
  expect moves_with(is_even("n"), :cases(cases)) == ["decide"]
}
