// What the proofs about induction take for granted of the mathematics. Nothing here runs.
import ../logic/formula { Binder, Formula, Name, Plain }
import ../logic/naming { letters_in }
import ../logic/truth { Object, is_between, is_from, Value, World, admits, holds, standing_for }
import ../notation/names { names_in }
import ../reading/ranges { Naturals, first_of }
import ./moves { integers_between, integers_from, step_letter }

// `said` is where the person has said that the natural numbers start. Until then, it may be either.
pub spec fn knows_integers<W: World>(world: W, said: Naturals?) -> Bool {
  opaque
  ((said != Naturals.one and reads_ranges(world, :zero))
      or (said != Naturals.zero and reads_ranges(world, :one)))
    and (every it: Trial { reads_step(world, it) })
    and every it: Extra { ignores(world, it) }
}

// This asks whether x is in a range. `values` has the variables around it.
spec data Trial { values: [Value], x: Object, binder: Binder, step: StepRange }

// `used` has the letters that the step's k has to avoid.
data StepRange { used: List<Name>, first: Int, k: Int }

// A range has just the integers from the first number that was found for it.
spec fn reads_ranges<W: World>(world: W, naturals: Naturals) -> Bool {
  every it: Trial { reads_range(world, naturals, it) }
}

spec fn reads_range<W: World>(world: W, naturals: Naturals, it: Trial) -> Bool {
  if first_of(it.binder, naturals) returns found and found is some(first) {
    admits(world, it.binder, it.values + [standing_for(it.binder, it.x)]) == is_from(it.x, first)
  }
}

// The step's own "integer k ≥ 4" and "integer j with 4 ≤ j ≤ k" mean what they say.
spec fn reads_step<W: World>(world: W, it: Trial) -> Bool {
  (first, k, j) = (it.step.first, it.step.k, it.binder)
  if step_letter(it.step.used) returns name {
    outer = it.values + [Value { name, object: :integer(k) }]
    (if integers_from(name, first) returns own {
      admits(world, own, it.values + [standing_for(own, it.x)]) == is_from(it.x, first)
    })
      and (if j.name != name and integers_between(j.name, j.letter, first, name) returns own {
        admits(world, own, outer + [standing_for(own, it.x)]) == is_between(it.x, first, k)
      })
  }
}

// A variable that stands among some others.
spec data Extra { before: [Value], value: Value, after: [Value], words: Plain, binder: Binder }

// A variable makes no difference to words that don't mention it.
spec fn ignores<W: World>(world: W, it: Extra) -> Bool {
  (more, fewer) = (it.before + [it.value] + it.after, it.before + it.after)
  (if is_missing(it.value.name, it.words.text) {
    world.is_true(it.words.text, more) == world.is_true(it.words.text, fewer)
  })
    and (if it.value.name != it.binder.name
        and is_missing(it.value.name, it.binder.kind)
        and is_missing(it.value.name, it.binder.limit) {
          admits(world, it.binder, more) == admits(world, it.binder, fewer)
        })
}

spec fn is_missing(name: Name, words: Text) -> Bool {
  names_in(words) returns _ and not names_in(words).has(name)
}

pub proof fn range_is_known<W: World>(
  world: W,
  said: Naturals?,
  binder: Binder,
  first: Int,
  values: [Value],
  x: Object,
) {
  require knows_integers(world, said)
  require every start: Naturals {
    if said is none or said == start {
      first_of(binder, start) returns _ and first_of(binder, start) == first
    }
  }

  claim admits(world, binder, values + [standing_for(binder, x)]) == is_from(x, first)

  unfold knows_integers
  trial = Trial { values, x, binder, step: StepRange { used: [], first: 0, k: 0 } }
  if said != Naturals.one and reads_ranges(world, :zero) {
    prove reads_range(world, :zero, trial)
  } else {
    prove reads_range(world, :one, trial)
  }
}

pub proof fn step_is_known<W: World>(
  world: W,
  said: Naturals?,
  used: List<Name>,
  first: Int,
  values: [Value],
  x: Object,
) {
  require knows_integers(world, said)
  claim if step_letter(used) returns name and integers_from(name, first) returns own {
    admits(world, own, values + [standing_for(own, x)]) == is_from(x, first)
  }

  unfold knows_integers
  prove reads_step(world, Trial {
    values,
    x,
    binder: Binder { name: "" },
    step: StepRange { used, first, k: 0 },
  })
}

pub proof fn earlier_is_known<W: World>(
  world: W,
  said: Naturals?,
  used: List<Name>,
  variable: Name,
  letter: Name,
  first: Int,
  k: Int,
  values: [Value],
  x: Object,
) {
  require knows_integers(world, said)
  claim if step_letter(used) returns name
      and name != variable
      and integers_between(variable, letter, first, name) returns own {
    admits(world, own, values + [Value { name, object: :integer(k) }] + [standing_for(own, x)])
      == is_between(x, first, k)
  }

  unfold knows_integers
  prove reads_step(world, Trial {
    values,
    x,
    binder: Binder { name: variable, letter },
    step: StepRange { used, first, k },
  })
}

// So it makes none to a formula that doesn't have its letter.
pub proof fn extra_changes_nothing<W: World>(
  world: W,
  said: Naturals?,
  formula: Formula,
  before: [Value],
  value: Value,
  after: [Value],
) {
  require knows_integers(world, said),
    letters_in(formula) returns _,
    not letters_in(formula).has(value.name)
  claim holds(world, formula, before + [value] + after) == holds(world, formula, before + after)

  unfold knows_integers
  unfold letters_in
  if formula is :unread(words) {
    prove ignores(world, Extra {
      before,
      value,
      after,
      words: Plain { text: words },
      binder: Binder { name: "" },
    })
  }

  if formula is :plain(plain) {
    prove ignores(world, Extra { before, value, after, words: plain, binder: Binder { name: "" } })
  }

  if formula is :denied(inner) {
    extra_changes_nothing(world, said, inner, before, value, after)
  }

  if formula is :joined(_, a, b) {
    extra_changes_nothing(world, said, a, before, value, after)
    extra_changes_nothing(world, said, b, before, value, after)
  }

  if formula is :quantified(_, binder, body) {
    (more, fewer) = (before + [value] + after, before + after)
    prove every x: Object {
      admits(world, binder, more + [standing_for(binder, x)])
          == admits(world, binder, fewer + [standing_for(binder, x)])
        and holds(world, body, more + [standing_for(binder, x)])
          == holds(world, body, fewer + [standing_for(binder, x)])
    } by {
      inside = after + [standing_for(binder, x)]
      prove ignores(world, Extra {
        before,
        value,
        after: inside,
        words: Plain { text: "" },
        binder,
      })

      extra_changes_nothing(world, said, body, before, value, inside)
    }
  }
}
