// The rules of inference. Each move turns a task into one line, and the tasks that are left after
// it.
import ../logic/formula { Binder, Formula, Name }
import ../logic/naming { free_names }
import ./task { Binding, Goal, Heading, Opening, Statement, Task, Variable, bindings_for }
import ./turns { Turn, after_turn }

part induction
part proofs/induction
part proofs/moves

// "A or B" is proved as "if not A, then B", so it has a direct and a contrapositive approach too.
pub type Approach =
  | direct
  | contrapositive
  | contradiction
  | split(fact: Size)  // There's a case for each side of an "or" that's in hand.
  | cases(Formula)     // The cases are the person's own, joined by "or".
  | apply(fact: Size)  // This uses a "for every" or an if-then that's in hand.
  | induction(Induction)

pub type Step =
  | gap
  | undecided  // This is a gap too, until an approach is picked.
  | begin(Opening)
  | argue(Approach)
  | fix(Name, Variable)
  | obtain(Name, Variable, such_that: Statement)
  | choose(Name, Variable, for_fact: Size?)

pub data Move { step: Step, next: List<Task> }

// The name that a step brings into scope, as a list of one or none.
pub fn Step.new_names(self) -> List<Name> {
  match self {
    :fix(name, _) | :obtain(name, _, _) | :choose(name, _, _) => [name]
    else => []
  }
}

// An approach that doesn't fit the task, as after the claim was edited, counts as none.
pub fn advance(task: Task, approach: Approach?) -> Move {
  claim every name in result.step.new_names() { not task.scope.has(name) }
  claim every next in result.next { next.scope == task.scope + result.step.new_names() }
  claim every next in result.next { next.naturals == task.naturals }
  claim if result.step is :gap | :undecided { result.next.is_empty() }

  if task.opening is some(opening) { return begin(task, opening) }
  if task.goal is :in_range(_) | :covers(_) { return Move { step: :gap, next: [] } }
  if task.goal is :step(ladder) { return climb(task, ladder) }
  if obtain(task) is some(move) { return move }
  if approach is some(picked) and detour(task, picked) is some(move) { return move }
  :show(goal) = task.goal else return Move { step: :gap, next: [] }
  follow_shape(task, goal.about(goal.formula.opened()), approach)
}

fn begin(task: Task, opening: Opening) -> Move {
  learned = opening.premise?.links(:both) else []
  Move {
    step: :begin(opening),
    next: [Task { ..task, opening: none, facts: task.facts + learned }],
  }
}

// A fact that says "there exists" hands over its object at once.
fn obtain(task: Task) -> Move? {
  at = try task.facts.find_where(fact => fact.formula is :quantified(:existential, _, _))
  :quantified(_, binder, body) = task.facts[at].formula else return none
  (name, variable) = introduce(task, task.facts[at], binder)
  such_that = Statement { formula: body, bindings: variable.bindings }
  facts = without(task.facts, at) + such_that.links(:both)
  Move {
    step: :obtain(name, variable, such_that),
    next: [Task { ..task, scope: task.scope + [name], facts }],
  }
}

// The approaches that leave the path that the goal's shape would take.
fn detour(task: Task, approach: Approach) -> Move? {
  match approach {
    :direct | :contrapositive => none
    :contradiction => contradict(task)
    :apply(at) => apply(task, at)
    :induction(induction) => induct(task, induction)
    :split(_) | :cases(_) if assume_first(task) is some(move) => move
    :split(at) => split(task, at)
    :cases(formula) => split_own(task, formula)
  }
}

fn contradict(task: Task) -> Move? {
  :show(goal) = task.goal else return none
  opening = Opening { heading: :assumption, premise: goal.about(goal.formula.negated()) }
  Move {
    step: :argue(:contradiction),
    next: [branch(task, :contradiction, :contradiction, opening)],
  }
}

// The hypothesis is assumed before the cases begin. The place stays the same, so the next task
// finds the same approach.
fn assume_first(task: Task) -> Move? {
  :show(goal) = task.goal else return none
  :joined(:implies, hypothesis, conclusion) = goal.formula.opened() else return none
  opening = Opening { heading: :assumption, premise: goal.about(hypothesis) }
  begin(Task { ..task, goal: :show(goal.about(conclusion)) }, opening)
}

fn split(task: Task, at: Size) -> Move? {
  fact = try task.facts.get(at)
  if fact.formula is not :joined(:either, _, _) { return none }
  rest = Task { ..task, facts: without(task.facts, at) }
  Move { step: :argue(:split(at)), next: cases_of(rest, fact, at) }
}

// Cases that mentioned a later variable would let a value be chosen differently for each of its
// values.
fn split_own(task: Task, formula: Formula) -> Move? {
  if not free_names(formula).all(name => task.scope.has(name)) { return none }
  cases = Statement { formula, bindings: bindings_for(task.scope) }
  coverage = branch(task, :coverage, :covers(cases), none)
  Move { step: :argue(:cases(formula)), next: [coverage] + cases_of(task, cases, none) }
}

fn cases_of(task: Task, cases: Statement, fact: Size?) -> List<Task> {
  sides = cases.links(:either)
  List.filled_by(sides.size, at => {
    branch(task, :case(fact, at), task.goal, Opening { heading: :case(at + 1), premise: sides[at] })
  })
}

fn apply(task: Task, at: Size) -> Move? {
  fact = try task.facts.get(at)
  match fact.formula {
    :quantified(:universal, binder, body) => {
      (name, variable) = introduce(task, fact, binder)
      inside = Task { ..task, scope: task.scope + [name] }
      premise = Statement { formula: body, bindings: variable.bindings }
      rest = branch(inside, :consequence(at), task.goal, Opening { heading: :consequence, premise })
      Move { step: :choose(name, variable, at), next: range_check(rest, variable) + [rest] }
    }
    :joined(:implies, hypothesis, conclusion) => {
      opening = Opening { heading: :consequence, premise: fact.about(conclusion) }
      first = branch(task, :hypothesis(at), :show(fact.about(hypothesis)), none)
      Move {
        step: :argue(:apply(at)),
        next: [first, branch(task, :consequence(at), task.goal, opening)],
      }
    }
    else => none
  }
}

fn follow_shape(task: Task, goal: Statement, approach: Approach?) -> Move {
  is_direct = approach is some(:direct) or task.has_approach
  match goal.formula {
    :joined(:implies, a, b) => conditional(task, goal.about(a), goal.about(b), approach)
    :joined(:either, a, b) => conditional(task, goal.about(a.negated()), goal.about(b), approach)
    :joined(:both, _, _) => each_part(task, goal)
    :joined(:equivalent, a, b) => each_direction(task, goal, a, b)
    :quantified(:universal, binder, body) => fix(task, goal, binder, body)
    :quantified(:existential, binder, body) if is_direct or asks_later(body) => {
      choose(task, goal, binder, body, approach is some(:direct))
    }
    :unread(_) => Move { step: :gap, next: [] }
    else => Move { step: if is_direct { :gap } else { :undecided }, next: [] }
  }
}

fn conditional(task: Task, given: Statement, wanted: Statement, approach: Approach?) -> Move {
  match approach {
    some(:direct) => {
      opening = Opening { heading: :assumption, premise: given }
      Move { step: :argue(:direct), next: [branch(task, :direct, :show(wanted), opening)] }
    }
    some(:contrapositive) => {
      opening = Opening { heading: :assumption, premise: wanted.about(wanted.formula.negated()) }
      goal = Goal.show(given.about(given.formula.negated()))
      Move { step: :argue(:contrapositive), next: [branch(task, :contrapositive, goal, opening)] }
    }
    else => Move { step: :undecided, next: [] }
  }
}

fn each_part(task: Task, goal: Statement) -> Move {
  parts = goal.links(:both)
  next = List.filled_by(parts.size, at => part(task, :part(at), parts[at], :part(at + 1)))
  Move { step: :argue(:direct), next }
}

fn each_direction(task: Task, goal: Statement, a: Formula, b: Formula) -> Move {
  forward = part(task, :forward, goal.about(:joined(:implies, a, b)), :forward)
  backward = part(task, :backward, goal.about(:joined(:implies, b, a)), :backward)
  Move { step: :argue(:direct), next: [forward, backward] }
}

fn fix(task: Task, goal: Statement, binder: Binder, body: Formula) -> Move {
  (name, variable) = introduce(task, goal, binder)
  Move { step: :fix(name, variable), next: [go_inside(task, name, variable, body)] }
}

fn choose(task: Task, goal: Statement, binder: Binder, body: Formula, is_picked: Bool) -> Move {
  (name, variable) = introduce(task, goal, binder)
  inside = go_inside(task, name, variable, body)
  rest = Task { ..inside, has_approach: task.has_approach or is_picked }
  Move { step: :choose(name, variable, none), next: range_check(rest, variable) + [rest] }
}

fn range_check(task: Task, variable: Variable) -> List<Task> {
  if not variable.binder.is_restricted() { return [] }
  [branch(task, :range_check, :in_range(variable), none)]
}

// Whether the question of approach is better left until further inside.
fn asks_later(formula: Formula) -> Bool {
  match formula.opened() {
    :unread(_) => true
    :plain(_) | :denied(_) => false
    :joined(:both, a, b) => asks_later(a) or asks_later(b)
    :joined(_, _, _) => true
    :quantified(_, _, body) => asks_later(body)
  }
}

fn introduce(task: Task, statement: Statement, binder: Binder) -> (Name, Variable) {
  bindings =
    statement.bindings + [Binding { written: binder.name, term: :variable(task.scope.size) }]
  (task.name_for(binder), Variable { binder, bindings })
}

fn go_inside(task: Task, name: Name, variable: Variable, body: Formula) -> Task {
  goal = Goal.show(Statement { formula: body, bindings: variable.bindings })
  Task { ..task, scope: task.scope + [name], goal, place: after_turn(task.place, :variable) }
}

fn part(task: Task, turn: Turn, goal: Statement, heading: Heading) -> Task {
  Task {
    ..task,
    goal: :show(goal),
    opening: Opening { heading },
    place: after_turn(task.place, turn),
  }
}

fn branch(task: Task, turn: Turn, goal: Goal, opening: Opening?) -> Task {
  Task { ..task, goal, opening, place: after_turn(task.place, turn), has_approach: true }
}

fn without(facts: [Statement], at: Size) -> List<Statement> {
  proved require at < facts.size

  facts[..at] + facts[at + 1..]
}
