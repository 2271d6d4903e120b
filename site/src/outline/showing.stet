part of lines

// Proves that the claim and each line, in the names that they're shown with, mean what
// soundness.stet takes them to mean.
import ../logic/formula { Formula, Name }
import ../logic/instances {
  are_filled_in, are_integers, instance, instance_keeps_the_meaning, object_in, range_takes_numbers,
  takes_numbers, uses_only,
}
import ../logic/spelling {
  object_of, spelled, spelled_binder, spelling_reuses_no_name, stays_linked, are_linked,
  ignores_letters, is_alike, is_legible, is_legible_binder, spelling_keeps_the_meaning,
  spelling_keeps_the_range,
}
import ../logic/truth {
  Object, Value, World, admits, holds, negation_is_opposite, opening_changes_nothing,
}
import ../notation/numbers { Numeral }
import ./gaps { Answers }
import ./meaning {
  are_bound, in_sight, is_before, is_grounded, object_for, is_in_range, is_true, speaks_in_scope,
  values_of,
}
import ./moves { Step, stays_grounded, step_is_grounded }
import ./outline { Outline, Plan }
import ./task {
  Binding, Statement, Task, Variable, fixed_names, lettering, own_aliases, shown_claim,
}

// `givens` has an object for each name that's fixed throughout.
pub proof fn shown_claim_means_the_same<W: World>(world: W, formula: Formula, givens: [Object]) {
  require shown_claim(formula) returns _, ignores_letters(world)

  spec scope = fixed_names(formula)

  require givens.size == scope.size, is_legible(formula, own_aliases(scope), scope)

  spec fixed = in_sight(scope, givens)
  claim is_alike(shown_claim(formula), fixed, formula, fixed)
  claim holds(world, shown_claim(formula), fixed) == holds(world, formula, fixed)

  // This is the negation on the Negation tab.
  claim holds(world, shown_claim(formula).negated(), fixed) == not holds(world, formula, fixed)

  negation_is_opposite(world, shown_claim(formula), fixed)
  spelling_keeps_the_meaning(world, formula, own_aliases(scope), scope, fixed, fixed)
}

// `objects` has an object for each name in the line's scope, and `x` is the one that it introduces.
pub proof fn shown_line_means_the_same<W: World>(
  world: W,
  formula: Formula,
  plan: Plan,
  answers: Answers,
  naturals: Naturals?,
  at: Size,
  objects: [Object],
  x: Object,
) {
  require lines_for(formula, plan, answers, naturals) returns _,
    at < lines_for(formula, plan, answers, naturals).size

  spec task = lines_for(formula, plan, answers, naturals)[at].task
  spec step = lines_for(formula, plan, answers, naturals)[at].step

  require ignores_letters(world), objects.size == task.scope.size

  claim shows_task(world, task, objects)
  claim shows_step(world, step, task.scope, objects, x)

  moves_are_in_scope(Outline.of(formula, plan, naturals))
  prove moves_in(Outline.of(formula, plan, naturals))[at] == (task, step)
  task_is_shown(world, task, objects)
  step_is_shown(world, step, task.scope, objects, x)  // A reader needs this half too.
}

// This is a line's goal, and the facts that it can use.
spec fn shows_task<W: World>(world: W, task: Task, objects: [Object]) -> Bool {
  (if task.goal is :show(goal) | :covers(goal) { shows(world, goal, task.scope, objects) })
    and (if task.goal is :in_range(variable) { shows_range(world, variable, task.scope, objects) })
    and (if task.opening?.premise is some(premise) { shows(world, premise, task.scope, objects) })
    and every fact in task.facts { shows(world, fact, task.scope, objects) }
}

// This is what a line assumes, or says of its new variable.
spec fn shows_step<W: World>(
  world: W,
  step: Step,
  scope: [Name],
  objects: [Object],
  x: Object,
) -> Bool {
  (if step is :begin(opening) and opening.premise is some(premise) {
    shows(world, premise, scope, objects)
  })
    and (if step is :fix(name, variable) | :obtain(name, variable, _) | :choose(name, variable, _) {
      shows_range(world, variable, scope + [name], objects + [x])
    })
    and (if step is :obtain(name, _, such_that) {
      shows(world, such_that, scope + [name], objects + [x])
    })
}

// Its letters are those of the scope, and then any numbers are written in.
spec fn shows<W: World>(world: W, statement: Statement, scope: [Name], objects: [Object]) -> Bool {
  opaque
  if scope.size < Size.max_items()
      and statement.shown(scope) returns shown
      and lettering(statement.bindings, scope) returns names
      and is_legible(statement.formula.opened(), names.aliases, names.taken) {
    (seen, meant) = (in_sight(scope, objects), values_of(statement.bindings, objects))
    lettered = spelled(statement.formula.opened(), names.aliases, names.taken)
    is_alike(lettered, with_letters(seen, names.numerals), statement.formula.opened(), meant)
      and shown == instance(lettered, names.numerals)
      and (if takes_numbers(world, lettered, names.numerals)
          and are_integers(names.numerals, seen) {
            holds(world, shown, seen) == is_true(world, statement, objects)
          })
  }
}

spec fn shows_range<W: World>(
  world: W,
  variable: Variable,
  scope: [Name],
  objects: [Object],
) -> Bool {
  opaque
  if scope.size < Size.max_items()
      and variable.shown(scope) returns shown
      and lettering(variable.bindings, scope) returns names
      and is_legible_binder(variable.binder, shown.name, names.aliases, names.taken) {
    seen = in_sight(scope, objects)
    lettered = spelled_binder(variable.binder, shown.name, names.aliases, names.taken)
    if range_takes_numbers(world, lettered, names.numerals) and are_integers(names.numerals, seen) {
      admits(world, shown, seen) == is_in_range(world, variable, objects)
    }
  }
}

// The variables in sight, and after them the letters that numbers are about to replace.
spec fn with_letters(seen: [Value], numerals: [Numeral]) -> [Value] {
  seen
    + numerals.map(numeral => Value { name: numeral.name, object: object_in(numeral.number, seen) })
}

spec fn are_distinct(names: [Name]) -> Bool {
  every later in 0..names.size {
    every earlier in 0..later { names[earlier] != names[later] }
  }
}

spec fn is_in_scope(task: Task, step: Step) -> Bool {
  is_grounded(task)
    and speaks_in_scope(step, task.scope.size)
    and are_distinct(task.scope + step.new_names())
}

proof fn moves_are_in_scope(outline: Outline) {
  require is_grounded(outline.task), are_distinct(outline.task.scope)
  claim every move in moves_in(outline) { is_in_scope(move.0, move.1) }

  stays_grounded(outline.task, outline.approach)
  step_is_grounded(outline.task, outline.approach)
  prove are_distinct(outline.task.scope + outline.move.step.new_names())
  prove every part in outline.parts {
    every move in moves_in(part) { is_in_scope(move.0, move.1) }
  } by {
    moves_are_in_scope(part)
  }
}

proof fn task_is_shown<W: World>(world: W, task: Task, objects: [Object]) {
  require ignores_letters(world), is_grounded(task), are_distinct(task.scope)
  require objects.size == task.scope.size
  claim shows_task(world, task, objects)

  if task.goal is :show(goal) | :covers(goal) {
    statement_is_shown(world, goal, task.scope, objects)
  }

  if task.goal is :in_range(variable) { range_is_shown(world, variable, task.scope, objects) }

  // A premise and the facts are shown just as a goal is.
  if task.opening?.premise is some(premise) {
    statement_is_shown(world, premise, task.scope, objects)
  }

  prove every fact in task.facts { shows(world, fact, task.scope, objects) } by {
    statement_is_shown(world, fact, task.scope, objects)
  }
}

proof fn step_is_shown<W: World>(
  world: W,
  step: Step,
  scope: [Name],
  objects: [Object],
  x: Object,
) {
  require ignores_letters(world), speaks_in_scope(step, scope.size)
  require are_distinct(scope + step.new_names()), objects.size == scope.size
  claim shows_step(world, step, scope, objects, x)

  if step is :begin(opening) and opening.premise is some(premise) {
    statement_is_shown(world, premise, scope, objects)
  }

  if step is :fix(name, variable) | :obtain(name, variable, _) | :choose(name, variable, _) {
    range_is_shown(world, variable, scope + [name], objects + [x])
  }

  // What's said of an object that a fact hands over is shown in the wider scope too.
  if step is :obtain(name, _, such_that) {
    statement_is_shown(world, such_that, scope + [name], objects + [x])
  }
}

proof fn statement_is_shown<W: World>(
  world: W,
  statement: Statement,
  scope: [Name],
  objects: [Object],
) {
  require ignores_letters(world), are_bound(statement.bindings, scope.size)
  require are_distinct(scope), objects.size == scope.size
  claim shows(world, statement, scope, objects)

  unfold shows
  if scope.size < Size.max_items()
      and statement.shown(scope) returns _
      and lettering(statement.bindings, scope) returns names
      and is_legible(statement.formula.opened(), names.aliases, names.taken) {
    (formula, seen) = (statement.formula.opened(), in_sight(scope, objects))
    (wider, meant) = (with_letters(seen, names.numerals), values_of(statement.bindings, objects))

    // The scope's names stand for the same objects as the statement's own.
    bindings_link(statement.bindings, scope, objects)
    opening_changes_nothing(world, statement.formula, meant)
    spelling_keeps_the_meaning(world, formula, names.aliases, names.taken, wider, meant)

    lettered = spelled(formula, names.aliases, names.taken)
    if not names.numerals.is_empty()
        and takes_numbers(world, lettered, names.numerals)
        and are_integers(names.numerals, seen) {
      letters_are_filled_in(statement.bindings, scope, objects)
      spelling_reuses_no_name(formula, names.aliases, names.taken)
      instance_keeps_the_meaning(world, lettered, names.numerals, names.taken, seen, wider)
    }
  }
}

proof fn range_is_shown<W: World>(world: W, variable: Variable, scope: [Name], objects: [Object]) {
  require ignores_letters(world), are_bound(variable.bindings, scope.size)
  require are_distinct(scope), objects.size == scope.size
  claim shows_range(world, variable, scope, objects)

  unfold shows_range
  if scope.size < Size.max_items()
      and variable.shown(scope) returns shown
      and lettering(variable.bindings, scope) returns names
      and is_legible_binder(variable.binder, shown.name, names.aliases, names.taken) {
    seen = in_sight(scope, objects)
    bindings_link(variable.bindings, scope, objects)
    spelling_keeps_the_range(
      world,
      variable.binder,
      shown.name,
      names.aliases,
      names.taken,
      with_letters(seen, names.numerals),
      values_of(variable.bindings, objects),
    )

    if are_integers(names.numerals, seen) {
      letters_are_filled_in(variable.bindings, scope, objects)
    }
  }
}

// A name of the scope is found in its slot, whatever letters come after the scope's.
proof fn slot_is_in_sight(scope: [Name], objects: [Object], numerals: [Numeral], slot: Int) {
  require are_distinct(scope), objects.size == scope.size, 0 <= slot < scope.size
  require every numeral in numerals { not scope.has(numeral.name) }
  claim object_of(scope[slot], in_sight(scope, objects)) == some(objects[slot])
  claim object_of(scope[slot], with_letters(in_sight(scope, objects), numerals))
    == some(objects[slot])
}

// A binding's variable is found under the name that the scope has for it, or under its own letter.
proof fn bindings_link(bindings: List<Binding>, scope: List<Name>, objects: [Object]) {
  require are_bound(bindings, scope.size), are_distinct(scope), objects.size == scope.size
  require lettering(bindings, scope) returns _
  decreases bindings.size

  spec names = lettering(bindings, scope)
  claim are_linked(
    names.aliases,
    names.taken,
    with_letters(in_sight(scope, objects), names.numerals),
    values_of(bindings, objects),
  )

  unfold lettering
  seen = in_sight(scope, objects)
  if bindings.last() is some(last) {
    rest = bindings[..bindings.size - 1]
    bindings_link(rest, scope, objects)
    before = lettering(rest, scope)
    (wider, meant) = (with_letters(seen, before.numerals), values_of(rest, objects))
    alias = names.aliases[rest.size]
    object = object_for(last.term, objects)
    if last.term is :variable(slot) | :next(slot) {
      slot_is_in_sight(scope, objects, before.numerals, slot)
    }

    if last.term is :variable(slot) {
      prove every at in 0..rest.size { before.aliases[at].shown != alias.shown } by {
        prove is_before(bindings[at].term, slot)
      }
    } else {
      stays_linked(alias, object, before.aliases, before.taken, wider, meant)
    }
  } else {
    unfold are_linked
  }
}

proof fn letters_are_filled_in(bindings: List<Binding>, scope: List<Name>, objects: [Object]) {
  require lettering(bindings, scope) returns _

  spec names = lettering(bindings, scope)
  spec seen = in_sight(scope, objects)

  require are_integers(names.numerals, seen)

  claim are_filled_in(names.numerals, seen, with_letters(seen, names.numerals))
  claim uses_only(names.numerals, names.taken)
}
