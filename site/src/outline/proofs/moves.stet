part of moves

// Lemmas that each rule of inference is faithful to the task that it starts from. The simplest
// rules need none.
import ../../logic/truth {
  Object, World, admits, holds, links_make_the_chain, negation_is_opposite, opening_changes_nothing,
  standing_for,
}
import ../integers { knows_integers }
import ../meaning {
  are_bound, are_done, are_true, is_done, is_faithful, is_grounded, is_in_range, is_inductive,
  is_reached, is_true, speaks_in_scope, values_of,
}

pub proof fn stays_grounded(task: Task, approach: Approach?) {
  require is_grounded(task)
  claim if advance(task, approach) returns move {
    every next in move.next { is_grounded(next) }
  }
}

pub proof fn step_is_grounded(task: Task, approach: Approach?) {
  require is_grounded(task)
  claim if advance(task, approach) returns move { speaks_in_scope(move.step, task.scope.size) }
}

proof fn links_are_true<W: World>(world: W, statement: Statement, objects: [Object]) {
  claim is_true(world, statement, objects) == are_true(world, statement.links(:both), objects)
  claim is_true(world, statement, objects)
    == any link in statement.links(:either) { is_true(world, link, objects) }

  links_make_the_chain(world, statement.formula, values_of(statement.bindings, objects))
}

proof fn facts_add_up<W: World>(
  world: W,
  first: [Statement],
  second: [Statement],
  objects: [Object],
) {
  claim are_true(world, first + second, objects)
    == (are_true(world, first, objects) and are_true(world, second, objects))
}

proof fn fact_comes_out<W: World>(world: W, facts: List<Statement>, at: Size, objects: [Object]) {
  require at < facts.size
  claim are_true(world, facts, objects)
    == (is_true(world, facts[at], objects) and are_true(world, without(facts, at), objects))
}

proof fn facts_stay<W: World>(world: W, facts: [Statement], objects: [Object], x: Object) {
  require every fact in facts { are_bound(fact.bindings, objects.size) }
  claim are_true(world, facts, objects + [x]) == are_true(world, facts, objects)
}

// A new variable stands for the new object, and changes nothing else.
proof fn introduces<W: World>(
  world: W,
  task: Task,
  statement: Statement,
  binder: Binder,
  objects: [Object],
  x: Object,
) {
  require is_grounded(task),
    objects.size == task.scope.size,
    are_bound(statement.bindings, objects.size)
  claim values_of(introduce(task, statement, binder).1.bindings, objects + [x])
    == values_of(statement.bindings, objects) + [standing_for(binder, x)]
  claim are_true(world, task.facts, objects + [x]) == are_true(world, task.facts, objects)
  claim is_reached(world, task.goal, objects + [x]) == is_reached(world, task.goal, objects)
}

proof fn begins<W: World>(world: W, task: Task, opening: Opening, objects: [Object]) {
  claim is_faithful(world, Task { ..task, opening }, begin(task, opening), objects)

  if opening.premise is some(premise) { links_are_true(world, premise, objects) }
}

// To refute a goal's negation is to prove the goal.
proof fn contradicts<W: World>(world: W, task: Task, objects: [Object]) {
  require task.opening is none
  claim if contradict(task) is some(move) { is_faithful(world, task, move, objects) }

  // The assumption is false just when the goal is true.
  if task.goal is :show(goal) {
    negation_is_opposite(world, goal.formula, values_of(goal.bindings, objects))
  }
}

proof fn assumes_first<W: World>(world: W, task: Task, objects: [Object]) {
  require task.opening is none
  claim if assume_first(task) is some(move) { is_faithful(world, task, move, objects) }

  if task.goal is :show(goal)
      and goal.formula.opened() is :joined(:implies, hypothesis, conclusion) {
    opening_changes_nothing(world, goal.formula, values_of(goal.bindings, objects))
    opening = Opening { heading: :assumption, premise: goal.about(hypothesis) }
    begins(world, Task { ..task, goal: :show(goal.about(conclusion)) }, opening, objects)
  }
}

// Doing every case does the task, as long as one of the cases holds.
proof fn cases_are_done<W: World>(
  world: W,
  task: Task,
  cases: Statement,
  fact: Size?,
  objects: [Object],
) {
  require task.opening is none
  claim are_done(world, cases_of(task, cases, fact), objects)
    == (is_done(world, task, objects) or not is_true(world, cases, objects))

  links_are_true(world, cases, objects)
}

// The "there exists" is traded for a fact about the new object.
proof fn obtains<W: World>(world: W, task: Task, objects: [Object]) {
  require task.opening is none, is_grounded(task), objects.size == task.scope.size
  claim if obtain(task) is some(move) { is_faithful(world, task, move, objects) }

  if task.facts.find_where(fact => fact.formula is :quantified(:existential, _, _)) is some(at)
      and task.facts[at].formula is :quantified(_, binder, body)
      and obtain(task) is some(move) {
    fact = task.facts[at]
    others = without(task.facts, at)
    such_that = Statement { formula: body, bindings: introduce(task, fact, binder).1.bindings }
    fact_comes_out(world, task.facts, at, objects)
    prove every x: Object {
      are_done(world, move.next, objects + [x])
        == (is_reached(world, task.goal, objects)
          or not are_true(world, others, objects)
          or not is_true(world, such_that, objects + [x]))
    } by {
      introduces(world, task, fact, binder, objects, x)
      facts_stay(world, others, objects, x)
      links_are_true(world, such_that, objects + [x])
      facts_add_up(world, others, such_that.links(:both), objects + [x])
    }

    prove every x: Object {
      values_of(such_that.bindings, objects + [x])
        == values_of(fact.bindings, objects) + [standing_for(binder, x)]
    } by {
      introduces(world, task, fact, binder, objects, x)
    }
  }
}

proof fn splits<W: World>(world: W, task: Task, at: Size, objects: [Object]) {
  require task.opening is none
  claim if split(task, at) is some(move) { is_faithful(world, task, move, objects) }

  if at < task.facts.size {
    rest = Task { ..task, facts: without(task.facts, at) }
    cases_are_done(world, rest, task.facts[at], at, objects)
  }
}

proof fn splits_own<W: World>(world: W, task: Task, formula: Formula, objects: [Object]) {
  require task.opening is none
  claim if split_own(task, formula) is some(move) { is_faithful(world, task, move, objects) }

  cases_are_done(
    world,
    task,
    Statement { formula, bindings: bindings_for(task.scope) },
    none,
    objects,
  )
}

proof fn applies<W: World>(world: W, task: Task, at: Size, objects: [Object]) {
  require task.opening is none, is_grounded(task), objects.size == task.scope.size
  claim if apply(task, at) is some(move) { is_faithful(world, task, move, objects) }

  if apply(task, at) is some(move)
      and task.facts[at].formula is :quantified(:universal, binder, _) {
    prove every x: Object {
      if are_done(world, move.next, objects + [x]) { is_done(world, task, objects) }
    } by {
      introduces(world, task, task.facts[at], binder, objects, x)
    }
  }
}

proof fn proves_each_part<W: World>(world: W, task: Task, goal: Statement, objects: [Object]) {
  require task.opening is none,
    is_reached(world, task.goal, objects) == is_true(world, goal, objects)
  claim is_faithful(world, task, each_part(task, goal), objects)

  links_are_true(world, goal, objects)
}

proof fn fixes<W: World>(
  world: W,
  task: Task,
  goal: Statement,
  binder: Binder,
  body: Formula,
  objects: [Object],
) {
  require is_ready(world, task, goal, objects),
    goal.formula == :quantified(:universal, binder, body)
  claim if fix(task, goal, binder, body) returns move { is_faithful(world, task, move, objects) }

  if fix(task, goal, binder, body) returns move and move.step is :fix(_, variable) {
    values = values_of(goal.bindings, objects)
    prove every x: Object {
      is_in_range(world, variable, objects + [x])
          == admits(world, binder, values + [standing_for(binder, x)])
        and are_done(world, move.next, objects + [x])
          == (holds(world, body, values + [standing_for(binder, x)])
            or not are_true(world, task.facts, objects))
    } by {
      introduces(world, task, goal, binder, objects, x)
    }
  }
}

proof fn chooses<W: World>(
  world: W,
  task: Task,
  goal: Statement,
  binder: Binder,
  body: Formula,
  is_picked: Bool,
  objects: [Object],
) {
  require is_ready(world, task, goal, objects),
    goal.formula == :quantified(:existential, binder, body)
  claim if choose(task, goal, binder, body, is_picked) returns move {
    is_faithful(world, task, move, objects)
  }

  if choose(task, goal, binder, body, is_picked) returns move
      and move.step is :choose(_, variable, _) {
    values = values_of(goal.bindings, objects)
    prove every x: Object {
      are_done(world, move.next, objects + [x])
        == ((admits(world, binder, values + [standing_for(binder, x)])
            and holds(world, body, values + [standing_for(binder, x)]))
          or not are_true(world, task.facts, objects))
    } by {
      introduces(world, task, goal, binder, objects, x)
    }
  }
}

// The task has begun, and `goal` is another way to put what it has to show.
spec fn is_ready<W: World>(world: W, task: Task, goal: Statement, objects: [Object]) -> Bool {
  task.opening is none
    and is_grounded(task)
    and objects.size == task.scope.size
    and are_bound(goal.bindings, objects.size)
    and is_reached(world, task.goal, objects) == is_true(world, goal, objects)
}

proof fn follows_shape<W: World>(
  world: W,
  task: Task,
  goal: Statement,
  approach: Approach?,
  objects: [Object],
) {
  require is_ready(world, task, goal, objects)
  claim if follow_shape(task, goal, approach) returns move {
    is_faithful(world, task, move, objects)
  }

  if goal.formula is :quantified(:universal, binder, body) {
    fixes(world, task, goal, binder, body, objects)
  }

  if goal.formula is :quantified(:existential, binder, body) {
    chooses(world, task, goal, binder, body, approach is some(:direct), objects)
  }

  proves_each_part(world, task, goal, objects)

  if goal.formula is :joined(:either, a, b) {
    negation_is_opposite(world, a, values_of(goal.bindings, objects))
  }
}

pub proof fn advances_faithfully<W: World>(
  world: W,
  task: Task,
  approach: Approach?,
  objects: [Object],
) {
  require is_grounded(task), objects.size == task.scope.size
  claim if advance(task, approach) returns move
      and (knows_integers(world, task.naturals) or not is_inductive(task, move.step)) {
    is_faithful(world, task, move, objects)
  }

  if task.opening is some(opening) {
    begins(world, task, opening, objects)
  } else {
    obtains(world, task, objects)
    contradicts(world, task, objects)  // The prover doesn't need this, but a reader may.
    assumes_first(world, task, objects)
    if approach is some(:split(at)) { splits(world, task, at, objects) }
    if approach is some(:cases(formula)) { splits_own(world, task, formula, objects) }
    if approach is some(:apply(at)) { applies(world, task, at, objects) }
    if knows_integers(world, task.naturals) {
      if approach is some(:induction(induction)) { inducts(world, task, induction, objects) }
      if task.goal is :step(ladder) { climbs(world, task, ladder, objects) }
    }

    if task.goal is :show(goal) {
      opening_changes_nothing(world, goal.formula, values_of(goal.bindings, objects))
      follows_shape(world, task, goal.about(goal.formula.opened()), approach, objects)
    }
  }
}
