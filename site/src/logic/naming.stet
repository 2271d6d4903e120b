// Which names a formula uses, and how to keep them apart.
import ../notation/names { fresh_name, names_in, pieces }
import ./formula { Binder, Formula, Name, Plain }

// A variable's name as the person wrote it, and as it's shown.
pub data Alias { written: Name, shown: Name }

// No quantifier uses a name that's taken, or that a quantifier around it has introduced.
pub spec fn is_well_named(formula: Formula, taken: [Name]) -> Bool {
  match formula {
    :unread(_) | :plain(_) => true
    :denied(inner) => is_well_named(inner, taken)
    :joined(_, a, b) => is_well_named(a, taken) and is_well_named(b, taken)
    :quantified(_, binder, body) => {
      not taken.has(binder.name) and is_well_named(body, taken + [binder.name])
    }
  }
}

// The first name that's introduced inside its own scope.
pub fn reused_name(formula: Formula, taken: [Name]) -> Name? {
  claim (result is none) == is_well_named(formula, taken)

  match formula {
    :unread(_) | :plain(_) => none
    :denied(inner) => reused_name(inner, taken)
    :joined(_, a, b) => reused_name(a, taken) else try reused_name(b, taken)
    :quantified(_, binder, _) if taken.has(binder.name) => binder.name
    :quantified(_, binder, body) => reused_name(body, taken + [binder.name])
  }
}

// The names that no quantifier introduces, in the order that they first appear.
pub fn free_names(formula: Formula) -> List<Name> {
  claim every later in 0..result.size { not result[..later].has(result[later]) }

  var found = List<Name>()
  for name in free_mentions(formula) {
    if not found.has(name) { found.push(name) }
  }

  found
}

fn free_mentions(formula: Formula) -> List<Name> {
  match formula {
    :unread(_) => []
    :plain(plain) => names_in(plain.text) + names_in(plain.opposite)
    :denied(inner) => free_mentions(inner)
    :joined(_, a, b) => free_mentions(a) + free_mentions(b)
    :quantified(_, binder, body) => {
      mentions = names_in(binder.kind) + names_in(binder.limit) + free_mentions(body)
      mentions.filter(name => name != binder.name)
    }
  }
}

// The formula as it's shown where the names in `taken` are in use. Its own quantifiers get new
// names if they need them.
pub fn spelled(formula: Formula, aliases: [Alias], taken: [Name]) -> Formula {
  claim is_well_named(result, taken)

  match formula {
    :unread(words) => :unread(renamed(words, aliases))
    :plain(plain) => :plain(Plain {
      text: renamed(plain.text, aliases),
      opposite: renamed(plain.opposite, aliases),
    })
    :denied(inner) => :denied(spelled(inner, aliases, taken))
    :joined(connective, a, b) => {
      :joined(connective, spelled(a, aliases, taken), spelled(b, aliases, taken))
    }
    :quantified(quantifier, binder, body) => {
      name = fresh_name(binder.name, taken)
      inside = aliases + [Alias { written: binder.name, shown: name }]
      shown = spelled_binder(binder, name, inside)
      :quantified(quantifier, shown, spelled(body, inside, taken + [name]))
    }
  }
}

pub fn spelled_binder(binder: Binder, name: Str, aliases: [Alias]) -> Binder {
  Binder { name, kind: renamed(binder.kind, aliases), limit: renamed(binder.limit, aliases) }
}

// Every name is replaced at once, so one that's just been put in is never replaced again.
pub fn renamed(text: Str, aliases: [Alias]) -> Text {
  pieces(text)
    .map(piece => match piece {
      :name(name) => aliases.last_where(alias => alias.written == name)?.shown else name
      :words(words) => words
    })
    .join("")
}
