part of lines

// Proves that the claim and each line, in the names that they're shown with, mean what
// soundness.stet takes them to mean.
import ../logic/formula { Formula, Name }
import ../logic/spelling {
  are_linked, ignores_letters, is_alike, is_legible, is_legible_binder, spelling_keeps_the_meaning,
  spelling_keeps_the_range,
}
import ../logic/truth { World, admits, holds, negation_is_opposite, opening_changes_nothing }
import ./gaps { Answers }
import ./meaning {
  are_bound, in_sight, is_grounded, is_in_range, is_true, speaks_in_scope, values_of,
}
import ./moves { Step, stays_grounded, step_is_grounded }
import ./outline { Outline, Plan }
import ./task {
  Binding, Statement, Task, Variable, fixed_names, lettering, own_aliases, shown_claim,
}

// `givens` has an object for each name that's fixed throughout.
pub proof fn shown_claim_means_the_same<W: World>(world: W, formula: Formula, givens: [Int]) {
  require shown_claim(formula) returns _, ignores_letters(world)

  spec scope = fixed_names(formula)

  require givens.size == scope.size, is_legible(formula, own_aliases(scope), scope)

  spec fixed = in_sight(scope, givens)
  claim is_alike(shown_claim(formula), fixed, formula, fixed)
  claim holds(world, shown_claim(formula), fixed) == holds(world, formula, fixed)

  // This is the negation on the Negation tab.
  claim holds(world, shown_claim(formula).negated(), fixed) == not holds(world, formula, fixed)

  negation_is_opposite(world, shown_claim(formula), fixed)
  spelling_keeps_the_meaning(world, formula, own_aliases(scope), scope, fixed, fixed)
}

// `objects` has an object for each name in the line's scope, and `x` is the one that it introduces.
pub proof fn shown_line_means_the_same<W: World>(
  world: W,
  formula: Formula,
  plan: Plan,
  answers: Answers,
  naturals: Naturals?,
  at: Size,
  objects: [Int],
  x: Int,
) {
  require lines_for(formula, plan, answers, naturals) returns _,
    at < lines_for(formula, plan, answers, naturals).size

  spec task = lines_for(formula, plan, answers, naturals)[at].task
  spec step = lines_for(formula, plan, answers, naturals)[at].step

  require ignores_letters(world), objects.size == task.scope.size

  claim shows_task(world, task, objects)
  claim shows_step(world, step, task.scope, objects, x)

  moves_are_in_scope(Outline.of(formula, plan, naturals))
  prove moves_in(Outline.of(formula, plan, naturals))[at] == (task, step)
  task_is_shown(world, task, objects)
  step_is_shown(world, step, task.scope, objects, x)  // A reader needs this half too.
}

// This is a line's goal, and the facts that it can use.
spec fn shows_task<W: World>(world: W, task: Task, objects: [Int]) -> Bool {
  (if task.goal is :show(goal) | :covers(goal) { shows(world, goal, task.scope, objects) })
    and (if task.goal is :in_range(variable) { shows_range(world, variable, task.scope, objects) })
    and (if task.opening?.premise is some(premise) { shows(world, premise, task.scope, objects) })
    and every fact in task.facts { shows(world, fact, task.scope, objects) }
}

// This is what a line assumes, or says of its new variable.
spec fn shows_step<W: World>(world: W, step: Step, scope: [Name], objects: [Int], x: Int) -> Bool {
  (if step is :begin(opening) and opening.premise is some(premise) {
    shows(world, premise, scope, objects)
  })
    and (if step is :fix(name, variable) | :obtain(name, variable, _) | :choose(name, variable, _) {
      shows_range(world, variable, scope + [name], objects + [x])
    })
    and (if step is :obtain(name, _, such_that) {
      shows(world, such_that, scope + [name], objects + [x])
    })
}

spec fn shows<W: World>(world: W, statement: Statement, scope: [Name], objects: [Int]) -> Bool {
  opaque
  if scope.size < Size.max_items()
      and statement.shown(scope) returns shown
      and is_legible(
        statement.formula.opened(),
        lettering(statement.bindings, scope).aliases,
        scope,
      ) {
    seen = in_sight(scope, objects)
    is_alike(shown, seen, statement.formula.opened(), values_of(statement.bindings, objects))
      and holds(world, shown, seen) == is_true(world, statement, objects)
  }
}

spec fn shows_range<W: World>(world: W, variable: Variable, scope: [Name], objects: [Int]) -> Bool {
  opaque
  if scope.size < Size.max_items()
      and variable.shown(scope) returns shown
      and is_legible_binder(
        variable.binder,
        shown.name,
        lettering(variable.bindings, scope).aliases,
        scope,
      ) {
    admits(world, shown, in_sight(scope, objects)) == is_in_range(world, variable, objects)
  }
}

spec fn are_distinct(names: [Name]) -> Bool {
  every later in 0..names.size {
    every earlier in 0..later { names[earlier] != names[later] }
  }
}

spec fn is_in_scope(task: Task, step: Step) -> Bool {
  is_grounded(task)
    and speaks_in_scope(step, task.scope.size)
    and are_distinct(task.scope + step.new_names())
}

proof fn moves_are_in_scope(outline: Outline) {
  require is_grounded(outline.task), are_distinct(outline.task.scope)
  claim every move in moves_in(outline) { is_in_scope(move.0, move.1) }

  stays_grounded(outline.task, outline.approach)
  step_is_grounded(outline.task, outline.approach)
  prove are_distinct(outline.task.scope + outline.move.step.new_names())
  prove every part in outline.parts {
    every move in moves_in(part) { is_in_scope(move.0, move.1) }
  } by {
    moves_are_in_scope(part)
  }
}

proof fn task_is_shown<W: World>(world: W, task: Task, objects: [Int]) {
  require ignores_letters(world), is_grounded(task), are_distinct(task.scope)
  require objects.size == task.scope.size
  claim shows_task(world, task, objects)

  if task.goal is :show(goal) | :covers(goal) {
    statement_is_shown(world, goal, task.scope, objects)
  }

  if task.goal is :in_range(variable) { range_is_shown(world, variable, task.scope, objects) }

  // A premise and the facts are shown just as a goal is.
  if task.opening?.premise is some(premise) {
    statement_is_shown(world, premise, task.scope, objects)
  }

  prove every fact in task.facts { shows(world, fact, task.scope, objects) } by {
    statement_is_shown(world, fact, task.scope, objects)
  }
}

proof fn step_is_shown<W: World>(world: W, step: Step, scope: [Name], objects: [Int], x: Int) {
  require ignores_letters(world), speaks_in_scope(step, scope.size)
  require are_distinct(scope + step.new_names()), objects.size == scope.size
  claim shows_step(world, step, scope, objects, x)

  if step is :begin(opening) and opening.premise is some(premise) {
    statement_is_shown(world, premise, scope, objects)
  }

  if step is :fix(name, variable) | :obtain(name, variable, _) | :choose(name, variable, _) {
    range_is_shown(world, variable, scope + [name], objects + [x])
  }

  if step is :obtain(name, _, such_that) {
    statement_is_shown(world, such_that, scope + [name], objects + [x])
  }
}

proof fn statement_is_shown<W: World>(
  world: W,
  statement: Statement,
  scope: [Name],
  objects: [Int],
) {
  require ignores_letters(world), are_bound(statement.bindings, scope.size)
  require are_distinct(scope), objects.size == scope.size
  claim shows(world, statement, scope, objects)

  if scope.size < Size.max_items()
      and statement.shown(scope) returns _
      and is_legible(
        statement.formula.opened(),
        lettering(statement.bindings, scope).aliases,
        scope,
      ) {
    meant = values_of(statement.bindings, objects)

    // The scope's names stand for the same objects as the statement's own.
    bindings_link(statement.bindings, scope, objects)
    opening_changes_nothing(world, statement.formula, meant)
    spelling_keeps_the_meaning(
      world,
      statement.formula.opened(),
      lettering(statement.bindings, scope).aliases,
      scope,
      in_sight(scope, objects),
      meant,
    )
  }
}

proof fn range_is_shown<W: World>(world: W, variable: Variable, scope: [Name], objects: [Int]) {
  require ignores_letters(world), are_bound(variable.bindings, scope.size)
  require are_distinct(scope), objects.size == scope.size
  claim shows_range(world, variable, scope, objects)

  if scope.size < Size.max_items()
      and variable.shown(scope) returns shown
      and is_legible_binder(
        variable.binder,
        shown.name,
        lettering(variable.bindings, scope).aliases,
        scope,
      ) {
    bindings_link(variable.bindings, scope, objects)
    spelling_keeps_the_range(
      world,
      variable.binder,
      shown.name,
      lettering(variable.bindings, scope).aliases,
      scope,
      in_sight(scope, objects),
      values_of(variable.bindings, objects),
    )
  }
}

// A binding's variable is found under the name that the scope has for it.
proof fn bindings_link(bindings: List<Binding>, scope: List<Name>, objects: [Int]) {
  require are_bound(bindings, scope.size), are_distinct(scope), objects.size == scope.size
  require lettering(bindings, scope) returns _
  claim are_linked(
    lettering(bindings, scope).aliases,
    scope,
    in_sight(scope, objects),
    values_of(bindings, objects),
  )
}
