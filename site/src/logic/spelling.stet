// Gives a formula's variables the names that they're shown with, so that no two are confused.
import ../notation/counts { counted_in }
import ../notation/names { Piece, fresh_name, pieces }
import ./formula { Binder, Formula, Name, Plain }

part likeness
part proofs/likeness

// A variable's name as the person wrote it, and as it's shown.
pub data Alias { written: Name, shown: Name }

// The formula as it's shown where the names in `taken` are in use. `aliases` has every variable
// around it. Its own quantifiers and letters get new names if they need them.
pub fn spelled(formula: Formula, aliases: [Alias], taken: [Name]) -> Formula {
  match formula {
    // Nobody has said yet how far a count in these words reaches.
    :unread(words) => :unread(joined(respelled(words, [], aliases, taken)))
    :plain(plain) => :plain(spelled_plain(plain, aliases, taken))
    :denied(inner) => :denied(spelled(inner, aliases, taken))
    :joined(connective, a, b) => {
      :joined(connective, spelled(a, aliases, taken), spelled(b, aliases, taken))
    }
    :quantified(quantifier, binder, body) => {
      name = fresh_name(binder.wanted_name(), taken)
      inside = aliases + [Alias { written: binder.name, shown: name }]
      shown = spelled_binder(binder, name, inside, taken + [name])
      :quantified(quantifier, shown, spelled(body, inside, taken + [name]))
    }
  }
}

fn spelled_plain(plain: Plain, aliases: [Alias], taken: [Name]) -> Plain {
  text = respelled(plain.text, counted_in(plain.text), aliases, taken)
  opposite = respelled(plain.opposite, counted_in_opposite(plain), aliases, taken)
  Plain { ..plain, text: joined(text), opposite: joined(opposite) }
}

// The opposite of "for infinitely many n" is about the same n, however it's worded.
fn counted_in_opposite(plain: Plain) -> List<Name> {
  if plain.opposite == "" { [] } else { counted_in(plain.text) + counted_in(plain.opposite) }
}

// Here `aliases` and `taken` have the binder's own variable too. Who wrote it isn't shown.
pub fn spelled_binder(binder: Binder, name: Str, aliases: [Alias], taken: [Name]) -> Binder {
  kind = respelled(binder.kind, counted_in(binder.kind), aliases, taken)
  limit = respelled(binder.limit, counted_in(binder.limit), aliases, taken)
  Binder {
    name,
    kind: joined(kind),
    limit: joined(limit),
    is_defined: false,
    letter: "",
    is_sought: false,
  }
}

// Every name is replaced at once, so one that's just been put in is never replaced again.
pub fn renamed(text: Str, aliases: [Alias]) -> Text { joined(with_aliases(pieces(text), aliases)) }

fn respelled(words: Str, counted: [Name], aliases: [Alias], taken: [Name]) -> List<Piece> {
  written = pieces(words)
  with_aliases(written, aliases_for(written, counted, aliases, taken))
}

// A letter that's counted, or that nothing around the words introduces, belongs to the words alone.
// It gives way to any name that's taken, or else it would be read as that variable.
fn aliases_for(written: [Piece], counted: [Name], around: [Alias], taken: [Name]) -> List<Alias> {
  claim every piece in written {
    if piece is :name(name) {
      any alias in result { alias.written == name }
    }
  }

  claim every alias in result { is_fitting(alias, counted, around, taken) }
  claim if are_apart(around, taken) { are_one_to_one(result) }

  var found = List<Alias>()
  for piece in written {
    :name(name) = piece else continue
    if found.any(alias => alias.written == name) { continue }
    outer = if counted.has(name) { none } else { shown_as(name, around) }
    shown = outer else fresh_name(name, taken + found.map(alias => alias.shown))
    found.push(Alias { written: name, shown })
  }

  found
}

// An inner variable hides an outer one that was written the same way.
fn shown_as(name: Str, aliases: [Alias]) -> Name? {
  aliases.last_where(alias => alias.written == name)?.shown
}

fn with_aliases(written: [Piece], aliases: [Alias]) -> List<Piece> {
  written.map(piece => match piece {
    :name(name) => Piece.name(shown_as(name, aliases) else name)
    :words(_) => piece
  })
}

fn joined(parts: [Piece]) -> Text {
  var text = ""
  for part in parts {
    match part {
      :name(words) | :words(words) => text.add(words)
    }
  }

  text
}
