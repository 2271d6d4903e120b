// Proves that an outline leaves nothing out, and asks for nothing false.
import ../logic/formula { Formula }
import ../logic/truth { Object, World, holds }
import ../reading/ranges { Naturals }
import ./integers { knows_integers }
import ./meaning {
  are_done, in_sight, is_done, is_grounded, is_guess, is_in_range, is_inductive, is_true, values_of,
}
import ./moves { advances_faithfully, stays_grounded }
import ./outline { Outline, Plan }
import ./task { bindings_for }

// Reads an outline as a mathematician would, and says whether all that its gaps ask for is true. A
// chosen object is picked inside the variables above it and outside those below, so it can depend
// only on the former.
spec fn gaps_are_true<W: World>(world: W, outline: Outline, objects: [Object]) -> Bool {
  match outline.move.step {
    :gap | :undecided => is_done(world, outline.task, objects)
    :argue(_) => every part in outline.parts { gaps_are_true(world, part, objects) }
    :begin(opening) => (opening.premise is some(premise) and not is_true(world, premise, objects))
      or every part in outline.parts { gaps_are_true(world, part, objects) }
    :fix(_, variable) => every x: Object {
      if is_in_range(world, variable, objects + [x]) {
        every part in outline.parts { gaps_are_true(world, part, objects + [x]) }
      }
    }
    :obtain(_, variable, such_that) => every x: Object {
      if is_in_range(world, variable, objects + [x]) and is_true(world, such_that, objects + [x]) {
        every part in outline.parts { gaps_are_true(world, part, objects + [x]) }
      }
    }
    :choose(_, _, _) => any x: Object {
      every part in outline.parts { gaps_are_true(world, part, objects + [x]) }
    }
  }
}

spec fn has_no_guesses(outline: Outline) -> Bool {
  not is_guess(outline.move.step) and every part in outline.parts { has_no_guesses(part) }
}

spec fn has_no_induction(outline: Outline) -> Bool {
  not is_inductive(outline.task, outline.move.step)
    and every part in outline.parts { has_no_induction(part) }
}

// `givens` has an object for each of the claim's free names.
pub proof fn outline_matches_claim<W: World>(
  world: W,
  formula: Formula,
  plan: Plan,
  naturals: Naturals?,
  givens: [Object],
) {
  spec outline = Outline.of(formula, plan, naturals)
  spec fixed = in_sight(outline.task.scope, givens)

  require givens.size == outline.task.scope.size
  require knows_integers(world, naturals) or has_no_induction(outline)

  // Whoever fills every gap has proved the claim, so no obligation is missing.
  claim if gaps_are_true(world, outline, givens) { holds(world, formula, fixed) }

  // A true claim never leads to a false gap, except by a guess of the person's own.
  claim if holds(world, formula, fixed) and has_no_guesses(outline) {
    gaps_are_true(world, outline, givens)
  }

  prove values_of(bindings_for(outline.task.scope), givens) == fixed
  part_matches_task(world, outline, givens)
}

spec fn matches_task<W: World>(world: W, outline: Outline, objects: [Object]) -> Bool {
  (if gaps_are_true(world, outline, objects) { is_done(world, outline.task, objects) })
    and (if is_done(world, outline.task, objects) and has_no_guesses(outline) {
      gaps_are_true(world, outline, objects)
    })
}

proof fn part_matches_task<W: World>(world: W, outline: Outline, objects: [Object]) {
  require is_grounded(outline.task), objects.size == outline.task.scope.size
  require knows_integers(world, outline.task.naturals) or has_no_induction(outline)
  claim matches_task(world, outline, objects)

  advances_faithfully(world, outline.task, outline.approach, objects)
  stays_grounded(outline.task, outline.approach)
  if outline.move.step.new_names().is_empty() {
    prove every part in outline.parts { matches_task(world, part, objects) } by {
      part_matches_task(world, part, objects)
    }
  } else {
    prove every x: Object { parts_match(world, outline, objects + [x]) } by {
      prove every part in outline.parts { matches_task(world, part, objects + [x]) } by {
        part_matches_task(world, part, objects + [x])
      }
    }
  }
}

spec fn parts_match<W: World>(world: W, outline: Outline, objects: [Object]) -> Bool {
  are_filled = every part in outline.parts { gaps_are_true(world, part, objects) }
  (if are_filled { are_done(world, outline.move.next, objects) })
    and (if are_done(world, outline.move.next, objects) and has_no_guesses(outline) { are_filled })
}
