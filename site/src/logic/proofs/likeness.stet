part of spelling

// Lemmas that a renaming keeps each letter tied to its variable.
import ../truth { Object, Value, World, admits, holds, standing_for }

// No two variables are shown with one name, and each name that's shown is taken.
spec fn are_apart(aliases: [Alias], taken: [Name]) -> Bool {
  every at, alias in aliases {
    taken.has(alias.shown) and every before in 0..at { aliases[before].shown != alias.shown }
  }
}

spec fn are_one_to_one(aliases: [Alias]) -> Bool {
  every a in aliases {
    every b in aliases { (a.written == b.written) == (a.shown == b.shown) }
  }
}

spec fn is_fitting(alias: Alias, counted: [Name], around: [Alias], taken: [Name]) -> Bool {
  if not counted.has(alias.written) and shown_as(alias.written, around) is some(outer) {
    alias.shown == outer
  } else {
    not taken.has(alias.shown)
  }
}

proof fn letter_is_alike(
  alias: Alias,
  counted: [Name],
  aliases: [Alias],
  taken: [Name],
  seen: [Value],
  meant: [Value],
) {
  require are_linked(aliases, taken, seen, meant), is_fitting(alias, counted, aliases, taken)
  claim object_of(alias.shown, seen)
    == if counted.has(alias.written) { none } else { object_of(alias.written, meant) }
}

proof fn words_are_alike(
  words: Str,
  counted: [Name],
  aliases: [Alias],
  taken: [Name],
  seen: [Value],
  meant: [Value],
) {
  require are_linked(aliases, taken, seen, meant), reads_back(words, counted, aliases, taken)
  claim reads_alike(joined(respelled(words, counted, aliases, taken)), seen, words, meant, counted)

  found = aliases_for(pieces(words), counted, aliases, taken)
  prove every alias in found {
    object_of(alias.shown, seen)
      == if counted.has(alias.written) { none } else { object_of(alias.written, meant) }
  } by {
    letter_is_alike(alias, counted, aliases, taken, seen, meant)
  }
}

proof fn binder_is_alike(
  binder: Binder,
  name: Name,
  aliases: [Alias],
  taken: [Name],
  seen: [Value],
  meant: [Value],
) {
  require are_linked(aliases, taken, seen, meant), is_legible_binder(binder, name, aliases, taken)
  require aliases.last() == Alias { written: binder.name, shown: name }
  claim binds_alike(spelled_binder(binder, name, aliases, taken), seen, binder, meant)

  words_are_alike(binder.kind, counted_in(binder.kind), aliases, taken, seen, meant)
  words_are_alike(binder.limit, counted_in(binder.limit), aliases, taken, seen, meant)
}

// A new name hides no variable that's in sight.
pub proof fn stays_linked(
  alias: Alias,
  object: Object,
  aliases: [Alias],
  taken: [Name],
  seen: [Value],
  meant: [Value],
) {
  require are_linked(aliases, taken, seen, meant), not taken.has(alias.shown)
  claim are_linked(
    aliases + [alias],
    taken + [alias.shown],
    seen + [Value { name: alias.shown, object }],
    meant + [Value { name: alias.written, object }],
  )
}

proof fn spelling_is_alike(
  formula: Formula,
  aliases: [Alias],
  taken: [Name],
  seen: [Value],
  meant: [Value],
) {
  require are_linked(aliases, taken, seen, meant), is_legible(formula, aliases, taken)
  claim is_alike(spelled(formula, aliases, taken), seen, formula, meant)

  if formula is :unread(words) { words_are_alike(words, [], aliases, taken, seen, meant) }
  if formula is :plain(plain) { statement_is_alike(plain, aliases, taken, seen, meant) }
  if formula is :denied(inner) { spelling_is_alike(inner, aliases, taken, seen, meant) }
  if formula is :joined(_, a, b) {
    spelling_is_alike(a, aliases, taken, seen, meant)
    spelling_is_alike(b, aliases, taken, seen, meant)
  }

  if formula is :quantified(quantifier, binder, body) {
    name = fresh_name(binder.wanted_name(), taken)
    alias = Alias { written: binder.name, shown: name }
    (inside, used) = (aliases + [alias], taken + [name])
    prove is_legible_binder(binder, name, inside, used) and is_legible(body, inside, used)
    other = spelled_binder(binder, name, inside, used)
    prove every x: Object {
      binds_alike(other, seen + [standing_for(other, x)], binder, meant + [standing_for(binder, x)])
        and is_alike(
          spelled(body, inside, used),
          seen + [standing_for(other, x)],
          body,
          meant + [standing_for(binder, x)],
        )
    } by {
      stays_linked(alias, x, aliases, taken, seen, meant)
      binder_is_alike(
        binder,
        name,
        inside,
        used,
        seen + [standing_for(other, x)],
        meant + [standing_for(binder, x)],
      )
      spelling_is_alike(
        body,
        inside,
        used,
        seen + [standing_for(other, x)],
        meant + [standing_for(binder, x)],
      )
    }
  }
}

proof fn statement_is_alike(
  plain: Plain,
  aliases: [Alias],
  taken: [Name],
  seen: [Value],
  meant: [Value],
) {
  require are_linked(aliases, taken, seen, meant), is_legible(:plain(plain), aliases, taken)
  claim spelled(:plain(plain), aliases, taken) is :plain(shown)
    and states_alike(shown, seen, plain, meant)

  words_are_alike(plain.text, counted_in(plain.text), aliases, taken, seen, meant)
  words_are_alike(plain.opposite, counted_in_opposite(plain), aliases, taken, seen, meant)
}

proof fn likeness_keeps_truth<W: World>(
  world: W,
  shown: Formula,
  seen: [Value],
  formula: Formula,
  meant: [Value],
) {
  require ignores_letters(world), is_alike(shown, seen, formula, meant)
  claim holds(world, shown, seen) == holds(world, formula, meant)

  if formula is :denied(inner) and shown is :denied(other) {
    likeness_keeps_truth(world, other, seen, inner, meant)
  }

  if formula is :joined(_, a, b) and shown is :joined(_, left, right) {
    likeness_keeps_truth(world, left, seen, a, meant)
    likeness_keeps_truth(world, right, seen, b, meant)
  }

  if formula is :quantified(_, binder, body) and shown is :quantified(_, other, inside) {
    prove every x: Object {
      admits(world, other, seen + [standing_for(other, x)])
          == admits(world, binder, meant + [standing_for(binder, x)])
        and holds(world, inside, seen + [standing_for(other, x)])
          == holds(world, body, meant + [standing_for(binder, x)])
    } by {
      likeness_keeps_truth(
        world,
        inside,
        seen + [standing_for(other, x)],
        body,
        meant + [standing_for(binder, x)],
      )
    }
  }
}
