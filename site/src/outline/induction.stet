part of moves

// Induction. The base cases and the step are about the claim's own formula, with its variable bound
// to a number, to k or to k + 1.
import ../logic/naming { letters_in }
import ../notation/names { unused }
import ../notation/numbers { Number }
import ../reading/ranges { first_of, needs_naturals }
import ./task { Ladder }

pub const max_bases = 4

pub type Bases = Int where 1 <= it <= max_bases
pub data Induction { is_strong: Bool = false, bases: Bases = 1 }

fn induct(task: Task, induction: Induction) -> Move? {
  :show(goal) = task.goal else return none
  :quantified(:universal, binder, body) = goal.formula.opened() else return none

  // An edit has made it matter where the natural numbers start, so the person is asked.
  if task.naturals is none and needs_naturals(binder) { return Move { step: :undecided, next: [] } }

  first = try first_of(binder, task.naturals else :zero)
  last = first + induction.bases - 1
  ladder = Ladder {
    variable: binder.name,
    statement: goal.about(body),
    first,
    last,
    is_strong: induction.is_strong,
  }

  name = task.name_for(binder)
  inside = Task { ..task, spent: task.spent + [name], has_approach: false }
  bases = List.filled_by(induction.bases, at => {
    part(inside, :base_case(at), ladder.rung(:number(first + at)), :base(name, first + at))
  })

  step = Task {
    ..inside,
    goal: :step(ladder),
    opening: Opening { heading: :step },
    place: after_turn(task.place, :inductive_step),
  }

  Move { step: :argue(:induction(induction)), next: bases + [step] }
}

// The step takes an arbitrary k, and goes on to its assumption.
fn climb(task: Task, ladder: Ladder) -> Move {
  used = letters_around(task, ladder)
  (name, slot) = (step_letter(used), task.scope.size)
  bindings = ladder.statement.bindings + [Binding { written: name, term: :variable(slot) }]
  premise = if ladder.is_strong {
    earlier = integers_between(ladder.variable, unused("jrstuv", used + [name]), ladder.first, name)
    Statement { formula: :quantified(:universal, earlier, ladder.statement.formula), bindings }
  } else {
    ladder.rung(:variable(slot))
  }

  next = Task {
    ..task,
    scope: task.scope + [name],
    goal: :show(ladder.rung(:next(slot))),
    opening: Opening { heading: :assumption, premise },
    place: after_turn(task.place, :variable),
  }

  Move {
    step: :fix(name, Variable { binder: integers_from(name, ladder.last), bindings }),
    next: [next],
  }
}

pub fn step_letter(used: [Name]) -> Name { unused("kmrstuv", used) }

fn letters_around(task: Task, ladder: Ladder) -> List<Name> {
  task.scope
    + task.spent
    + [ladder.variable]
    + letters_in(ladder.statement.formula)
    + task.facts.flat_map(fact => letters_in(fact.formula))
}

pub fn integers_from(name: Name, first: Int) -> Binder {
  Binder { name, kind: "integer", limit: "≥ {Number.whole(first).text()}" }
}

// The variable keeps the name that the claim's words have for it, and is shown as `letter`.
pub fn integers_between(name: Name, letter: Name, first: Int, last: Name) -> Binder {
  Binder {
    name,
    letter,
    kind: "integer",
    limit: "with {Number.whole(first).text()} ≤ {name} ≤ {last}",
  }
}
