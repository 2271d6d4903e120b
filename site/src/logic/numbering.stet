part of instances

// What it is for a formula to be written out for some numbers, and the proof that this keeps its
// meaning. Nothing here runs. `seen` has the variables that are shown, and `meant` also has the
// letters that the numbers replace.
import ../notation/numbers { Number }
import ./spelling { Sights, object_of }
import ./truth { Object, Value, World, admits, holds, standing_for, successor }

pub spec fn object_in(number: Number, seen: [Value]) -> Object {
  match number {
    :whole(value) => Object.integer(value)
    :after(name) => successor(object_of(name, seen) else :other(0))
  }
}

// The k of each k + 1 is an integer, and so is k + 1.
pub spec fn are_integers(numerals: [Numeral], seen: [Value]) -> Bool {
  every numeral in numerals {
    if numeral.number is :after(name) {
      object_of(name, seen) is some(:integer(k)) and k < Int.max_value()
    }
  }
}

// Each letter that's replaced stands for its number, and any other for what it's seen to.
pub spec fn are_filled_in(numerals: [Numeral], seen: [Value], meant: [Value]) -> Bool {
  opaque
  are_integers(numerals, seen)
    and (every numeral in numerals {
      object_of(numeral.name, meant) == some(object_in(numeral.number, seen))
    })
    and every name: Name {
      object_of(name, meant) == object_of(name, seen)
        or any numeral in numerals { numeral.name == name }
    }
}

// Each statement, kind and limit by itself says the same with the numbers in it. That's up to
// `with_numbers`, which is only tested.
pub spec fn takes_numbers<W: World>(world: W, formula: Formula, numerals: [Numeral]) -> Bool {
  if numerals.is_empty() { return true }
  match formula {
    :unread(words) => words_take_numbers(world, words, numerals)
    :plain(plain) => words_take_numbers(world, plain.text, numerals)
    :denied(inner) => takes_numbers(world, inner, numerals)
    :joined(_, a, b) => takes_numbers(world, a, numerals) and takes_numbers(world, b, numerals)
    :quantified(_, binder, body) =>
      range_takes_numbers(world, binder, numerals) and takes_numbers(world, body, numerals)
  }
}

spec fn words_take_numbers<W: World>(world: W, words: Text, numerals: [Numeral]) -> Bool {
  every it: Sights { words_agree(world, words, numerals, it.seen, it.meant) }
}

spec fn words_agree<W: World>(
  world: W,
  words: Text,
  numerals: [Numeral],
  seen: [Value],
  meant: [Value],
) -> Bool {
  if are_filled_in(numerals, seen, meant) and with_numbers(words, numerals) returns written {
    world.is_true(written, seen) == world.is_true(words, meant)
  }
}

pub spec fn range_takes_numbers<W: World>(world: W, binder: Binder, numerals: [Numeral]) -> Bool {
  numerals.is_empty()
    or every it: Sights { ranges_agree(world, binder, numerals, it.seen, it.meant) }
}

spec fn ranges_agree<W: World>(
  world: W,
  binder: Binder,
  numerals: [Numeral],
  seen: [Value],
  meant: [Value],
) -> Bool {
  if are_filled_in(numerals, seen, meant) and binder_instance(binder, numerals) returns written {
    admits(world, written, seen) == admits(world, binder, meant)
  }
}

pub spec fn uses_only(numerals: [Numeral], taken: [Name]) -> Bool {
  every numeral in numerals {
    taken.has(numeral.name) and (if numeral.number is :after(name) { taken.has(name) })
  }
}

// Then the whole formula says the same too: the numbers reach every part, and no quantifier takes
// over one of their letters.
pub proof fn instance_keeps_the_meaning<W: World>(
  world: W,
  formula: Formula,
  numerals: [Numeral],
  taken: [Name],
  seen: [Value],
  meant: [Value],
) {
  require not numerals.is_empty(), uses_only(numerals, taken), is_well_named(formula, taken)
  require takes_numbers(world, formula, numerals), are_filled_in(numerals, seen, meant)
  require instance(formula, numerals) returns _
  claim holds(world, instance(formula, numerals), seen) == holds(world, formula, meant)

  unfold instance
  if formula is :denied(inner) {
    instance_keeps_the_meaning(world, inner, numerals, taken, seen, meant)
  }

  if formula is :joined(_, a, b) {
    instance_keeps_the_meaning(world, a, numerals, taken, seen, meant)
    instance_keeps_the_meaning(world, b, numerals, taken, seen, meant)
  }

  if formula is :quantified(_, binder, body) {
    written = binder_instance(binder, numerals)
    prove every x: Object {
      admits(world, written, seen + [standing_for(written, x)])
          == admits(world, binder, meant + [standing_for(binder, x)])
        and holds(world, instance(body, numerals), seen + [standing_for(written, x)])
          == holds(world, body, meant + [standing_for(binder, x)])
    } by {
      inside = Sights {
        seen: seen + [standing_for(binder, x)],
        meant: meant + [standing_for(binder, x)],
      }

      stays_filled_in(numerals, taken, seen, meant, standing_for(binder, x))
      instance_keeps_the_meaning(
        world,
        body,
        numerals,
        taken + [binder.name],
        inside.seen,
        inside.meant,
      )
    }
  }
}

proof fn stays_filled_in(
  numerals: [Numeral],
  taken: [Name],
  seen: [Value],
  meant: [Value],
  value: Value,
) {
  require are_filled_in(numerals, seen, meant),
    uses_only(numerals, taken),
    not taken.has(value.name)
  claim are_filled_in(numerals, seen + [value], meant + [value])
}
