part of moves

// Proves that an induction reaches its whole range, and is never circular.
import ../../logic/truth {
  Object, Value, World, admits, holds, is_between, is_from, opening_changes_nothing, standing_for,
  successor,
}
import ../integers {
  earlier_is_known, extra_changes_nothing, knows_integers, range_is_known, step_is_known,
}
import ../meaning {
  are_bound, are_done, are_true, holds_for, is_assumed, is_done, is_faithful, is_grounded,
  is_in_range, is_reached, is_true, values_of,
}

// The base cases come first, and have nothing in hand that the claim didn't. Each asks for just
// what the claim says of its number. The step takes over from the last of them.
pub proof fn bases_assume_nothing<W: World>(
  world: W,
  task: Task,
  induction: Induction,
  objects: [Object],
) {
  claim if induct(task, induction) returns found
      and found is some(move)
      and move.step != :undecided {
    move.next.size == induction.bases + 1
      and (every next in move.next { next.facts == task.facts and next.opening?.premise is none })
      and move.next[induction.bases].goal is :step(ladder)
      and ladder.last == ladder.first + induction.bases - 1
      and ladder.is_strong == induction.is_strong
      and every at in 0..induction.bases {
        is_reached(world, move.next[at].goal, objects)
          == holds_for(world, ladder, objects, :integer(ladder.first + at))
      }
  }

  if induct(task, induction) returns found
      and found is some(move)
      and move.next.last()?.goal is some(:step(ladder)) {
    prove every at in 0..induction.bases {
      is_reached(world, move.next[at].goal, objects)
        == holds_for(world, ladder, objects, :integer(ladder.first + at))
    } by {
      prove values_of(ladder.rung(:number(ladder.first + at)).bindings, objects)
        == values_of(ladder.statement.bindings, objects)
          + [Value { name: ladder.variable, object: :integer(ladder.first + at) }]
    }
  }
}

// The step shows what the claim says of k + 1. Its one new fact is what the claim says of k, or of
// each number from the first up to k.
pub proof fn step_assumes_only_earlier<W: World>(
  world: W,
  task: Task,
  ladder: Ladder,
  objects: [Object],
  k: Int,
) {
  require knows_integers(world, task.naturals), objects.size == task.scope.size
  require are_bound(ladder.statement.bindings, objects.size), climb(task, ladder) returns _

  spec next = climb(task, ladder).next[0]
  spec inside = objects + [Object.integer(k)]
  claim climb(task, ladder).next.size == 1 and next.facts == task.facts
  claim is_reached(world, next.goal, inside)
    == holds_for(world, ladder, objects, successor(:integer(k)))
  claim next.opening?.premise is some(premise)
    and is_true(world, premise, inside) == is_assumed(world, ladder, objects, k)

  values = values_of(ladder.statement.bindings, objects)
  prove values_of(ladder.rung(:next(objects.size)).bindings, inside)
    == values + [Value { name: ladder.variable, object: successor(:integer(k)) }]
  if not ladder.is_strong {
    prove values_of(ladder.rung(:variable(objects.size)).bindings, inside)
      == values + [Value { name: ladder.variable, object: :integer(k) }]
  }

  if ladder.is_strong
      and next.opening?.premise is some(premise)
      and premise.formula is :quantified(_, earlier, body) {
    used = letters_around(task, ladder)
    own = Value { name: step_letter(used), object: :integer(k) }
    prove used.has(ladder.variable) and not used.has(own.name)
    prove values_of(premise.bindings, inside) == values + [own]
    prove every x: Object {
      admits(world, earlier, values + [own] + [standing_for(earlier, x)])
          == is_between(x, ladder.first, k)
        and holds(world, body, values + [own] + [standing_for(earlier, x)])
          == holds(world, body, values + [standing_for(earlier, x)])
    } by {
      earlier_is_known(
        world, task.naturals, used, ladder.variable, earlier.letter, ladder.first, k, values, x,
      )
      extra_changes_nothing(world, task.naturals, body, values, own, [standing_for(earlier, x)])
    }
  }
}

proof fn climbs<W: World>(world: W, task: Task, ladder: Ladder, objects: [Object]) {
  require knows_integers(world, task.naturals), task.opening is none, task.goal == :step(ladder)
  require is_grounded(task), objects.size == task.scope.size
  claim if climb(task, ladder) returns move { is_faithful(world, task, move, objects) }

  if climb(task, ladder) returns move and move.step is :fix(_, variable) {
    values = values_of(ladder.statement.bindings, objects)
    prove every x: Object {
      is_in_range(world, variable, objects + [x]) == is_from(x, ladder.last)
    } by {
      prove values_of(variable.bindings, objects + [x])
        == values + [standing_for(variable.binder, x)]
      step_is_known(world, task.naturals, letters_around(task, ladder), ladder.last, values, x)
    }

    prove every x: Object {
      if x is :integer(k) {
        are_done(world, move.next, objects + [x])
          == (holds_for(world, ladder, objects, successor(:integer(k)))
            or not is_assumed(world, ladder, objects, k)
            or not are_true(world, task.facts, objects))
      }
    } by {
      if x is :integer(k) { step_assumes_only_earlier(world, task, ladder, objects, k) }
      facts_stay(world, task.facts, objects, x)
    }
  }
}

spec fn holds_up_to<W: World>(world: W, ladder: Ladder, objects: [Object], last: Int) -> Bool {
  every x: Object {
    if is_between(x, ladder.first, last) { holds_for(world, ladder, objects, x) }
  }
}

spec fn holds_from_first<W: World>(world: W, ladder: Ladder, objects: [Object]) -> Bool {
  every x: Object {
    if is_from(x, ladder.first) { holds_for(world, ladder, objects, x) }
  }
}

// This is the principle of induction itself.
proof fn ladder_reaches<W: World>(world: W, ladder: Ladder, objects: [Object], n: Int) {
  require Int.min_value() <= n <= Int.max_value()
  require ladder.first <= ladder.last, holds_up_to(world, ladder, objects, ladder.last)
  require is_reached(world, :step(ladder), objects)
  decreases max(n - ladder.last, 0)
  claim holds_up_to(world, ladder, objects, n)

  if n > ladder.last {
    ladder_reaches(world, ladder, objects, n - 1)
    prove is_assumed(world, ladder, objects, n - 1)
  }
}

// The goal is about just the integers from the first base case on.
proof fn ladder_is_the_goal<W: World>(
  world: W,
  task: Task,
  induction: Induction,
  ladder: Ladder,
  objects: [Object],
) {
  require knows_integers(world, task.naturals), induct(task, induction) returns _
  require induct(task, induction)?.next.last()?.goal == Goal.step(ladder)
  claim is_reached(world, task.goal, objects) == holds_from_first(world, ladder, objects)

  if task.goal is :show(goal) and goal.formula.opened() is :quantified(:universal, binder, body) {
    values = values_of(goal.bindings, objects)
    opening_changes_nothing(world, goal.formula, values)
    prove every x: Object {
      admits(world, binder, values + [standing_for(binder, x)]) == is_from(x, ladder.first)
    } by {
      range_is_known(world, task.naturals, binder, ladder.first, values, x)
    }
  }
}

proof fn inducts<W: World>(world: W, task: Task, induction: Induction, objects: [Object]) {
  require knows_integers(world, task.naturals), task.opening is none
  claim if induct(task, induction) returns found and found is some(move) {
    is_faithful(world, task, move, objects)
  }

  bases_assume_nothing(world, task, induction, objects)
  if induct(task, induction) returns found
      and found is some(move)
      and move.next.last()?.goal is some(:step(ladder)) {
    ladder_is_the_goal(world, task, induction, ladder, objects)
    if are_done(world, move.next, objects) and are_true(world, task.facts, objects) {
      prove every x: Object {
        if is_between(x, ladder.first, ladder.last) { holds_for(world, ladder, objects, x) }
      } by {
        if x is :integer(base) {
          prove is_done(world, move.next[base - ladder.first], objects)
        }
      }

      prove every x: Object {
        if is_from(x, ladder.first) { holds_for(world, ladder, objects, x) }
      } by {
        if x is :integer(n) { ladder_reaches(world, ladder, objects, n) }
      }
    }
  }
}
