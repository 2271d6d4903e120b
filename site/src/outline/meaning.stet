// What tasks and moves mean. Nothing here runs: it's the standard that the moves are proved
// against.
import ../logic/formula { Name }
import ../logic/truth { Value, World, admits, holds, integer }
import ./moves { Move, Step }
import ./task { Binding, Goal, Ladder, Statement, Task, Term, Variable }

// `objects` has an object for each name in scope. These are the ones that some bindings stand for.
pub spec fn values_of(bindings: [Binding], objects: [Int]) -> [Value] {
  bindings.map(binding => Value {
    name: binding.written,
    object: object_for(binding.term, objects),
  })
}

pub spec fn object_for(term: Term, objects: [Int]) -> Int {
  match term {
    :variable(slot) => objects.get(slot) else 0
    :next(slot) => (objects.get(slot) else 0) + integer(1)
    :number(value) => integer(value)
  }
}

// The same objects, under the names that the page shows.
pub spec fn in_sight(scope: [Name], objects: [Int]) -> [Value] {
  range_list(0, scope.size).map(at => Value { name: scope[at], object: objects.get(at) else 0 })
}

pub spec fn is_true<W: World>(world: W, statement: Statement, objects: [Int]) -> Bool {
  holds(world, statement.formula, values_of(statement.bindings, objects))
}

pub spec fn is_in_range<W: World>(world: W, variable: Variable, objects: [Int]) -> Bool {
  admits(world, variable.binder, values_of(variable.bindings, objects))
}

pub spec fn is_reached<W: World>(world: W, goal: Goal, objects: [Int]) -> Bool {
  match goal {
    :show(statement) | :covers(statement) => is_true(world, statement, objects)
    :in_range(variable) => is_in_range(world, variable, objects)
    :step(ladder) => every k: Int {
      if k >= ladder.last and is_assumed(world, ladder, objects, k) {
        holds_for(world, ladder, objects, k + 1)
      }
    }
    :contradiction => false
  }
}

// What the claim says of one integer.
pub spec fn holds_for<W: World>(world: W, ladder: Ladder, objects: [Int], n: Int) -> Bool {
  own = Value { name: ladder.variable, object: integer(n) }
  holds(world, ladder.statement.formula, values_of(ladder.statement.bindings, objects) + [own])
}

// What the step may assume, on its way to k + 1.
pub spec fn is_assumed<W: World>(world: W, ladder: Ladder, objects: [Int], k: Int) -> Bool {
  if ladder.is_strong {
    every j: Int {
      if ladder.first <= j <= k { holds_for(world, ladder, objects, j) }
    }
  } else {
    holds_for(world, ladder, objects, k)
  }
}

pub spec fn are_true<W: World>(world: W, facts: [Statement], objects: [Int]) -> Bool {
  every fact in facts { is_true(world, fact, objects) }
}

// A task is done if its goal follows from its facts.
pub spec fn is_done<W: World>(world: W, task: Task, objects: [Int]) -> Bool {
  is_reached(world, task.goal, objects)
    or not are_true(world, task.facts, objects)
    or (task.opening?.premise is some(premise) and not is_true(world, premise, objects))
}

pub spec fn are_done<W: World>(world: W, tasks: [Task], objects: [Int]) -> Bool {
  every task in tasks { is_done(world, task, objects) }
}

// The tasks that a move leaves are done, in the sense that its line gives them.
pub spec fn is_carried_out<W: World>(world: W, task: Task, move: Move, objects: [Int]) -> Bool {
  match move.step {
    :gap | :undecided => is_done(world, task, objects)
    :begin(opening) => if opening.premise is some(premise)
        and not is_true(world, premise, objects) {
      true
    } else {
      are_done(world, move.next, objects)
    }
    :argue(_) => are_done(world, move.next, objects)
    :fix(_, variable) => every x: Int {
      if is_in_range(world, variable, objects + [x]) { are_done(world, move.next, objects + [x]) }
    }
    :obtain(_, variable, such_that) => every x: Int {
      if is_in_range(world, variable, objects + [x]) and is_true(world, such_that, objects + [x]) {
        are_done(world, move.next, objects + [x])
      }
    }
    :choose(_, _, _) => any x: Int { are_done(world, move.next, objects + [x]) }
  }
}

// The person's own cases may leave something out, and a fact may not apply. Those moves are
// guesses, which can leave a gap that's false though the claim is true.
pub spec fn is_guess(step: Step) -> Bool {
  step is :argue(:cases(_) | :apply(_)) | :choose(_, _, some(_))
}

// A move leaves enough to do, and unless it's a guess, no more than enough.
pub spec fn is_faithful<W: World>(world: W, task: Task, move: Move, objects: [Int]) -> Bool {
  (if is_carried_out(world, task, move, objects) { is_done(world, task, objects) })
    and (if is_done(world, task, objects) and not is_guess(move.step) {
      is_carried_out(world, task, move, objects)
    })
}

// Each binding that isn't a number has a variable of the scope to itself.
pub spec fn are_bound(bindings: [Binding], scope_size: Int) -> Bool {
  every at, binding in bindings {
    if binding.term is :variable(slot) | :next(slot) {
      slot < scope_size and every before in 0..at { is_before(bindings[before].term, slot) }
    }
  }
}

pub spec fn is_before(term: Term, slot: Int) -> Bool {
  if term is :variable(own) | :next(own) { own < slot }
}

// Nothing in the task mentions a variable that hasn't been introduced yet.
pub spec fn is_grounded(task: Task) -> Bool {
  size = task.scope.size
  (every fact in task.facts { are_bound(fact.bindings, size) })
    and (if task.goal is :show(statement) | :covers(statement) {
      are_bound(statement.bindings, size)
    })
    and (if task.goal is :in_range(variable) { are_bound(variable.bindings, size) })
    and (if task.goal is :step(ladder) { are_bound(ladder.statement.bindings, size) })
    and (if task.opening?.premise is some(premise) { are_bound(premise.bindings, size) })
}

// Nor does a step, apart from the variable that it introduces.
pub spec fn speaks_in_scope(step: Step, scope_size: Int) -> Bool {
  (if step is :begin(opening) and opening.premise is some(premise) {
    are_bound(premise.bindings, scope_size)
  })
    and (if step is :fix(_, variable) | :obtain(_, variable, _) | :choose(_, variable, _) {
      are_bound(variable.bindings, scope_size + 1)
    })
    and (if step is :obtain(_, _, such_that) { are_bound(such_that.bindings, scope_size + 1) })
}
