part of spelling

// What it is for two formulas to differ only in their letters, and the proof that a renaming does
// no more than that. Nothing here runs. `seen` has the variables under the names that are shown,
// and `meant` has them under the names that were written.
import ./naming { is_well_named }
import ./truth { Object, Value, World, admits, holds, standing_for }

pub spec fn object_of(name: Name, values: [Value]) -> Object? {
  values.last_where(value => value.name == name)?.object
}

// The words are the same, and each letter stands for the object that it did. One that's counted
// stands for none. Two letters are the same just if they were before.
spec fn are_alike(
  shown: [Piece],
  seen: [Value],
  written: [Piece],
  meant: [Value],
  counted: [Name],
) -> Bool {
  shown.size == written.size
    and (every at, piece in written {
      match piece {
        :words(_) => shown[at] == piece
        :name(name) => shown[at] is :name(other)
          and object_of(other, seen)
            == if counted.has(name) { none } else { object_of(name, meant) }
      }
    })
    and every i in 0..written.size {
      every j in 0..written.size { (shown[i] == shown[j]) == (written[i] == written[j]) }
    }
}

spec fn reads_alike(
  shown: Str,
  seen: [Value],
  words: Str,
  meant: [Value],
  counted: [Name],
) -> Bool {
  opaque
  pieces(shown) returns _
    and pieces(words) returns _
    and are_alike(pieces(shown), seen, pieces(words), meant, counted)
}

pub spec fn binds_alike(shown: Binder, seen: [Value], binder: Binder, meant: [Value]) -> Bool {
  object_of(shown.name, seen) == object_of(binder.name, meant)
    and reads_alike(shown.kind, seen, binder.kind, meant, counted_in(binder.kind))
    and reads_alike(shown.limit, seen, binder.limit, meant, counted_in(binder.limit))
}

// This covers all that the page may show of a formula, including a plain statement's opposite.
pub spec fn is_alike(shown: Formula, seen: [Value], formula: Formula, meant: [Value]) -> Bool {
  match formula {
    :unread(words) => shown is :unread(other) and reads_alike(other, seen, words, meant, [])
    :plain(plain) => shown is :plain(other) and states_alike(other, seen, plain, meant)
    :denied(inner) => shown is :denied(other) and is_alike(other, seen, inner, meant)
    :joined(connective, a, b) => shown is :joined(found, left, right)
      and found == connective
      and is_alike(left, seen, a, meant)
      and is_alike(right, seen, b, meant)
    :quantified(quantifier, binder, body) => shown is :quantified(found, other, inside)
      and found == quantifier
      and every x: Object {
        binds_alike(
          other,
          seen + [standing_for(other, x)],
          binder,
          meant + [standing_for(binder, x)],
        )
          and is_alike(
            inside,
            seen + [standing_for(other, x)],
            body,
            meant + [standing_for(binder, x)],
          )
      }
  }
}

spec fn states_alike(shown: Plain, seen: [Value], plain: Plain, meant: [Value]) -> Bool {
  reads_alike(shown.text, seen, plain.text, meant, counted_in(plain.text))
    and reads_alike(shown.opposite, seen, plain.opposite, meant, counted_in_opposite(plain))
}

pub spec data Sights { seen: [Value], meant: [Value] }

// Mathematics doesn't care which letters are used.
pub spec fn ignores_letters<W: World>(world: W) -> Bool {
  every it: Sights { ignores_letters_in(world, it.seen, it.meant) }
}

spec fn ignores_letters_in<W: World>(world: W, seen: [Value], meant: [Value]) -> Bool {
  (every shown: Text {
    every words: Text {
      if reads_alike(shown, seen, words, meant, [])
          or reads_alike(shown, seen, words, meant, counted_in(words)) {
        world.is_true(shown, seen) == world.is_true(words, meant)
      }
    }
  })
    and every shown: Binder {
      every binder: Binder {
        if binds_alike(shown, seen, binder, meant) {
          admits(world, shown, seen) == admits(world, binder, meant)
        }
      }
    }
}

// Each name is found again where it was put. That's up to `pieces`, which is only tested.
pub spec fn is_legible(formula: Formula, aliases: [Alias], taken: [Name]) -> Bool {
  if not has_room(aliases, taken) or not (spelled(formula, aliases, taken) returns _) {
    return false
  }

  match formula {
    :unread(words) => reads_back(words, [], aliases, taken)
    :plain(plain) => reads_back(plain.text, counted_in(plain.text), aliases, taken)
      and reads_back(plain.opposite, counted_in_opposite(plain), aliases, taken)
    :denied(inner) => is_legible(inner, aliases, taken)
    :joined(_, a, b) => is_legible(a, aliases, taken) and is_legible(b, aliases, taken)
    :quantified(_, binder, body) => {
      if not (fresh_name(binder.wanted_name(), taken) returns _) { return false }
      name = fresh_name(binder.wanted_name(), taken)
      inside = aliases + [Alias { written: binder.name, shown: name }]
      is_legible_binder(binder, name, inside, taken + [name])
        and is_legible(body, inside, taken + [name])
    }
  }
}

// A proof's lists have no limit, but the page's do.
spec fn has_room(aliases: [Alias], taken: [Name]) -> Bool {
  aliases.size < Size.max_items() and taken.size < Size.max_items()
}

pub spec fn is_legible_binder(binder: Binder, name: Name, aliases: [Alias], taken: [Name]) -> Bool {
  spelled_binder(binder, name, aliases, taken) returns _
    and reads_back(binder.kind, counted_in(binder.kind), aliases, taken)
    and reads_back(binder.limit, counted_in(binder.limit), aliases, taken)
}

spec fn reads_back(words: Str, counted: [Name], aliases: [Alias], taken: [Name]) -> Bool {
  opaque
  if respelled(words, counted, aliases, taken) returns put
      and joined(put) returns text
      and pieces(text) returns found {
    return found == put
  }

  false
}

// Each variable has an alias of its own, under which it stands for the same object.
pub spec fn are_linked(aliases: [Alias], taken: [Name], seen: [Value], meant: [Value]) -> Bool {
  opaque
  are_apart(aliases, taken)
    and (every value in seen { taken.has(value.name) })
    and aliases.size == meant.size
    and every at, alias in aliases {
      alias.written == meant[at].name and object_of(alias.shown, seen) == some(meant[at].object)
    }
}

// A renaming captures nothing, and so changes no formula's truth.
pub proof fn spelling_keeps_the_meaning<W: World>(
  world: W,
  formula: Formula,
  aliases: [Alias],
  taken: [Name],
  seen: [Value],
  meant: [Value],
) {
  require are_linked(aliases, taken, seen, meant), is_legible(formula, aliases, taken)

  spec shown = spelled(formula, aliases, taken)
  claim is_alike(shown, seen, formula, meant)
  claim if ignores_letters(world) { holds(world, shown, seen) == holds(world, formula, meant) }

  spelling_is_alike(formula, aliases, taken, seen, meant)
  if ignores_letters(world) { likeness_keeps_truth(world, shown, seen, formula, meant) }
}

// The same goes for the kind and the limit of a variable that has been introduced.
pub proof fn spelling_keeps_the_range<W: World>(
  world: W,
  binder: Binder,
  name: Name,
  aliases: [Alias],
  taken: [Name],
  seen: [Value],
  meant: [Value],
) {
  require are_linked(aliases, taken, seen, meant), is_legible_binder(binder, name, aliases, taken)
  require aliases.last() == Alias { written: binder.name, shown: name }

  spec shown = spelled_binder(binder, name, aliases, taken)
  claim binds_alike(shown, seen, binder, meant)
  claim if ignores_letters(world) { admits(world, shown, seen) == admits(world, binder, meant) }

  binder_is_alike(binder, name, aliases, taken, seen, meant)
}

// No quantifier is shown with a name that's taken, or with that of a quantifier around it.
pub proof fn spelling_reuses_no_name(formula: Formula, aliases: [Alias], taken: [Name]) {
  claim if spelled(formula, aliases, taken) returns shown { is_well_named(shown, taken) }

  if formula is :denied(inner) { spelling_reuses_no_name(inner, aliases, taken) }
  if formula is :joined(_, a, b) {
    spelling_reuses_no_name(a, aliases, taken)
    spelling_reuses_no_name(b, aliases, taken)
  }

  if formula is :quantified(_, binder, body)
      and has_room(aliases, taken)
      and fresh_name(binder.wanted_name(), taken) returns name {
    spelling_reuses_no_name(
      body,
      aliases + [Alias { written: binder.name, shown: name }],
      taken + [name],
    )
  }
}
