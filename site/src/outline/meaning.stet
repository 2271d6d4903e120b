// What tasks and moves mean. Nothing here runs: it's the standard that the moves are proved
// against.
import ../logic/formula { Name }
import ../logic/truth { Object, Value, World, admits, holds, is_between, successor }
import ./moves { Move, Step }
import ./task { Binding, Goal, Ladder, Statement, Task, Term, Variable }

// `objects` has an object for each name in scope. These are the ones that some bindings stand for.
pub spec fn values_of(bindings: [Binding], objects: [Object]) -> [Value] {
  bindings.map(binding => Value {
    name: binding.written,
    object: object_for(binding.term, objects),
  })
}

pub spec fn object_for(term: Term, objects: [Object]) -> Object {
  match term {
    :variable(slot) => object_at(objects, slot)
    :next(slot) => successor(object_at(objects, slot))
    :number(value) => Object.integer(value)
  }
}

spec fn object_at(objects: [Object], slot: Int) -> Object { objects.get(slot) else :other(0) }

// The same objects, under the names that the page shows.
pub spec fn in_sight(scope: [Name], objects: [Object]) -> [Value] {
  range_list(0, scope.size).map(at => Value { name: scope[at], object: object_at(objects, at) })
}

pub spec fn is_true<W: World>(world: W, statement: Statement, objects: [Object]) -> Bool {
  holds(world, statement.formula, values_of(statement.bindings, objects))
}

pub spec fn is_in_range<W: World>(world: W, variable: Variable, objects: [Object]) -> Bool {
  admits(world, variable.binder, values_of(variable.bindings, objects))
}

pub spec fn is_reached<W: World>(world: W, goal: Goal, objects: [Object]) -> Bool {
  match goal {
    :show(statement) | :covers(statement) => is_true(world, statement, objects)
    :in_range(variable) => is_in_range(world, variable, objects)
    :step(ladder) => every x: Object {
      if x is :integer(k) and k >= ladder.last and is_assumed(world, ladder, objects, k) {
        holds_for(world, ladder, objects, successor(x))
      }
    }
    :contradiction => false
  }
}

// What the claim says of one number.
pub spec fn holds_for<W: World>(world: W, ladder: Ladder, objects: [Object], x: Object) -> Bool {
  own = Value { name: ladder.variable, object: x }
  holds(world, ladder.statement.formula, values_of(ladder.statement.bindings, objects) + [own])
}

// What the step may assume, on its way to k + 1.
pub spec fn is_assumed<W: World>(world: W, ladder: Ladder, objects: [Object], k: Int) -> Bool {
  if ladder.is_strong {
    every x: Object {
      if is_between(x, ladder.first, k) { holds_for(world, ladder, objects, x) }
    }
  } else {
    holds_for(world, ladder, objects, :integer(k))
  }
}

pub spec fn are_true<W: World>(world: W, facts: [Statement], objects: [Object]) -> Bool {
  every fact in facts { is_true(world, fact, objects) }
}

// A task is done if its goal follows from its facts.
pub spec fn is_done<W: World>(world: W, task: Task, objects: [Object]) -> Bool {
  is_reached(world, task.goal, objects)
    or not are_true(world, task.facts, objects)
    or (task.opening?.premise is some(premise) and not is_true(world, premise, objects))
}

pub spec fn are_done<W: World>(world: W, tasks: [Task], objects: [Object]) -> Bool {
  every task in tasks { is_done(world, task, objects) }
}

// The tasks that a move leaves are done, in the sense that its line gives them.
pub spec fn is_carried_out<W: World>(world: W, task: Task, move: Move, objects: [Object]) -> Bool {
  match move.step {
    :gap | :undecided => is_done(world, task, objects)
    :begin(opening) => if opening.premise is some(premise)
        and not is_true(world, premise, objects) {
      true
    } else {
      are_done(world, move.next, objects)
    }
    :argue(_) => are_done(world, move.next, objects)
    :fix(_, variable) => every x: Object {
      if is_in_range(world, variable, objects + [x]) { are_done(world, move.next, objects + [x]) }
    }
    :obtain(_, variable, such_that) => every x: Object {
      if is_in_range(world, variable, objects + [x]) and is_true(world, such_that, objects + [x]) {
        are_done(world, move.next, objects + [x])
      }
    }
    :choose(_, _, _) => any x: Object { are_done(world, move.next, objects + [x]) }
  }
}

// The person's own cases may leave something out, and a fact may not apply. Those moves are
// guesses, which can leave a gap that's false though the claim is true.
pub spec fn is_guess(step: Step) -> Bool {
  step is :argue(:cases(_) | :apply(_)) | :choose(_, _, some(_))
}

// These moves rely on what the integers are.
pub spec fn is_inductive(task: Task, step: Step) -> Bool {
  step is :argue(:induction(_)) or task.goal is :step(_)
}

// A move leaves enough to do, and unless it's a guess, no more than enough.
pub spec fn is_faithful<W: World>(world: W, task: Task, move: Move, objects: [Object]) -> Bool {
  (if is_carried_out(world, task, move, objects) { is_done(world, task, objects) })
    and (if is_done(world, task, objects) and not is_guess(move.step) {
      is_carried_out(world, task, move, objects)
    })
}

// Each binding that isn't a number has a variable of the scope to itself.
pub spec fn are_bound(bindings: [Binding], scope_size: Int) -> Bool {
  every at, binding in bindings {
    if binding.term is :variable(slot) | :next(slot) {
      slot < scope_size and every before in 0..at { is_before(bindings[before].term, slot) }
    }
  }
}

pub spec fn is_before(term: Term, slot: Int) -> Bool {
  if term is :variable(own) | :next(own) { own < slot }
}

// Nothing in the task mentions a variable that hasn't been introduced yet.
pub spec fn is_grounded(task: Task) -> Bool {
  size = task.scope.size
  (every fact in task.facts { are_bound(fact.bindings, size) })
    and (if task.goal is :show(statement) | :covers(statement) {
      are_bound(statement.bindings, size)
    })
    and (if task.goal is :in_range(variable) { are_bound(variable.bindings, size) })
    and (if task.goal is :step(ladder) { are_bound(ladder.statement.bindings, size) })
    and (if task.opening?.premise is some(premise) { are_bound(premise.bindings, size) })
}

// Nor does a step, apart from the variable that it introduces.
pub spec fn speaks_in_scope(step: Step, scope_size: Int) -> Bool {
  (if step is :begin(opening) and opening.premise is some(premise) {
    are_bound(premise.bindings, scope_size)
  })
    and (if step is :fix(_, variable) | :obtain(_, variable, _) | :choose(_, variable, _) {
      are_bound(variable.bindings, scope_size + 1)
    })
    and (if step is :obtain(_, _, such_that) { are_bound(such_that.bindings, scope_size + 1) })
}
