// Which names a formula uses, and whether it uses any twice.
import ../notation/applications { unapplied_in }
import ../notation/counts { counted_in, introduced_in, loose_names }
import ../notation/names { names_in }
import ./formula { Formula, Name }

// No quantifier uses a name that's taken, or that a quantifier around it has introduced.
pub spec fn is_well_named(formula: Formula, taken: [Name]) -> Bool {
  match formula {
    :unread(_) | :plain(_) => true
    :denied(inner) => is_well_named(inner, taken)
    :joined(_, a, b) => is_well_named(a, taken) and is_well_named(b, taken)
    :quantified(_, binder, body) => {
      not taken.has(binder.name) and is_well_named(body, taken + [binder.name])
    }
  }
}

// Nor does a phrase such as "a unique y", in a plain statement or in a quantifier's limit.
pub spec fn is_well_counted(formula: Formula, taken: [Name]) -> Bool {
  match formula {
    :unread(_) => true
    :plain(plain) => every name in counted_in(plain.text) { not taken.has(name) }
    :denied(inner) => is_well_counted(inner, taken)
    :joined(_, a, b) => is_well_counted(a, taken) and is_well_counted(b, taken)
    :quantified(_, binder, body) => {
      (every name in counted_in(binder.limit) { not taken.has(name) and name != binder.name })
        and is_well_counted(body, taken + [binder.name])
    }
  }
}

// The first name that's introduced inside its own scope.
pub fn reused_name(formula: Formula, taken: [Name]) -> Name? {
  claim (result is none) == (is_well_named(formula, taken) and is_well_counted(formula, taken))

  match formula {
    :unread(_) => none
    :plain(plain) => recounted(plain.text, taken)
    :denied(inner) => reused_name(inner, taken)
    :joined(_, a, b) => reused_name(a, taken) else try reused_name(b, taken)
    :quantified(_, binder, _) if taken.has(binder.name) => binder.name
    :quantified(_, binder, body) => {
      inside = taken + [binder.name]
      recounted(binder.limit, inside) else try reused_name(body, inside)
    }
  }
}

// The first letter that some words count, though its name is taken.
pub fn recounted(text: Str, taken: [Name]) -> Name? {
  counted_in(text).first_where(name => taken.has(name))
}

// The letters that a formula's words keep to themselves, which no line of an outline introduces.
pub fn inner_names(formula: Formula) -> List<Name> {
  match formula {
    :unread(_) => []
    :plain(plain) => introduced_in(plain.text) + introduced_in(plain.opposite)
    :denied(inner) => inner_names(inner)
    :joined(_, a, b) => inner_names(a) + inner_names(b)
    :quantified(_, binder, body) => introduced_in(binder.limit) + inner_names(body)
  }
}

// Every letter that a formula has or is shown with, whatever introduces it.
pub fn letters_in(formula: Formula) -> List<Name> {
  match formula {
    :unread(words) => names_in(words)
    :plain(plain) => names_in(plain.text) + names_in(plain.opposite)
    :denied(inner) => letters_in(inner)
    :joined(_, a, b) => letters_in(a) + letters_in(b)
    :quantified(_, binder, body) => {
      own: List<Name> = [binder.name, binder.wanted_name()]
      own + names_in(binder.kind) + names_in(binder.limit) + letters_in(body)
    }
  }
}

// The formula uses the name somewhere that nothing has introduced it.
pub spec fn is_free(formula: Formula, name: Name) -> Bool {
  match formula {
    :unread(_) => false
    :plain(plain) => not introduced_in(plain.text).has(name)
      and (loose_names(plain.text).has(name) or loose_names(plain.opposite).has(name))
    :denied(inner) => is_free(inner, name)
    :joined(_, a, b) => is_free(a, name) or is_free(b, name)
    :quantified(_, binder, body) => name != binder.name
      and (loose_names(binder.kind).has(name)
        or loose_names(binder.limit).has(name)
        or is_free(body, name))
  }
}

// The names that nothing in the formula introduces, in the order that they first appear.
pub fn free_names(formula: Formula) -> List<Name> {
  claim every later in 0..result.size { not result[..later].has(result[later]) }
  claim every name: Name { result.has(name) == is_free(formula, name) }

  var found = List<Name>()
  for name in free_mentions(formula) {
    if not found.has(name) { found.push(name) }
  }

  found
}

// The free names that somewhere stand for themselves, as f doesn't in f(x).
pub fn unapplied_names(formula: Formula) -> List<Name> {
  free_mentions(formula, skips_applied: true)
}

fn free_mentions(formula: Formula, skips_applied: Bool = false) -> List<Name> {
  claim if not skips_applied {
    every name: Name { result.has(name) == is_free(formula, name) }
  }

  match formula {
    :unread(_) => []
    :plain(plain) => {
      own = introduced_in(plain.text)
      mentions = mentions_in(plain.text, skips_applied) + mentions_in(plain.opposite, skips_applied)
      mentions.filter(name => not own.has(name))
    }
    :denied(inner) => free_mentions(inner, skips_applied)
    :joined(_, a, b) => free_mentions(a, skips_applied) + free_mentions(b, skips_applied)
    :quantified(_, binder, body) => {
      mentions = mentions_in(binder.kind, skips_applied)
        + mentions_in(binder.limit, skips_applied)
        + free_mentions(body, skips_applied)
      mentions.filter(name => name != binder.name)
    }
  }
}

fn mentions_in(text: Str, skips_applied: Bool) -> List<Name> {
  if not skips_applied { return loose_names(text) }
  unapplied = unapplied_in(text)
  loose_names(text).filter(name => unapplied.has(name))
}
