// The letters that look fixed, but that one value may have to work for. In "there is N such that
// |a_n| < 1 whenever n ≥ N", the words don't say whether n is given before N is chosen.
import ../logic/formula { Binder, Formula, Name, Quantifier }
import ../logic/naming { free_names, is_free, reused_name, unapplied_names }
import ../logic/wording { Phrase, listed, math, prose }
import ../notation/counts { loose_names }
import ./claims { Claim }

// `values` has the variable of each "there exists" that a "for every" would follow.
pub data Doubt { letter: Name, values: List<Name> }

pub type Reading = given | for_every

pub fn Doubt.phrase(self, reading: Reading) -> Phrase {
  var names = List<Name>()
  for name in @values {
    if not names.has(name) { names.push(name) }
  }

  match reading {
    :given =>
      math(@letter) + prose(" is given first, and ") + listed(names) + prose(" may depend on it")
    :for_every => {
      verb = if names.size == 1 { "has" } else { "have" }
      listed(names.map(name => "one {name}")) + prose(" {verb} to work for every ") + math(@letter)
    }
  }
}

// Some use of the letter isn't within the "such that" of any "there exists" that the person wrote.
spec fn is_used_outside(formula: Formula, letter: Name) -> Bool {
  claim if result { is_free(formula, letter) }

  match formula {
    :unread(_) | :plain(_) => is_free(formula, letter)
    :denied(inner) => is_used_outside(inner, letter)
    :joined(_, a, b) => is_used_outside(a, letter) or is_used_outside(b, letter)
    :quantified(quantifier, binder, body) => {
      is_free(:quantified(quantifier, binder, :unread("")), letter)
        or (binder.name != letter
          and (quantifier == :universal or binder.is_defined)
          and is_used_outside(body, letter))
    }
  }
}

// These are in order of first appearance.
pub fn doubts_in(formula: Formula) -> List<Doubt> {
  claim every letter: Name {
    (any doubt in result { doubt.letter == letter })
      == (is_free(formula, letter)
        and not is_used_outside(formula, letter)
        and unapplied_names(formula).has(letter))
  }

  unapplied = unapplied_names(formula)
  free_names(formula).filter_map(letter => {
    if not unapplied.has(letter) { return none }
    Doubt { letter, values: try holders(formula, letter) }
  })
}

// Makes each value work for every one of the letters, which have to be in order.
pub fn with_for_every(take claimed: Claim, letters: [Name]) -> Claim {
  // None of them is fixed any longer, so no value can use it before its "for every".
  spec before = (old claimed).formula
  claim if succeeds and every letter in letters { reused_name(before, [letter]) is none } {
    every doubt in doubts_in(before) {
      if letters.has(doubt.letter) { not free_names(result.formula).has(doubt.letter) }
    }
  }

  // A variable that shares its name with one of them keeps the other name that it's shown with.
  is_shared = letters.any(letter => reused_name(claimed.formula, [letter]) is not none)
  apart = if is_shared {
    with_origins(claimed.shown(), claimed.formula)
  } else {
    copy claimed.formula
  }

  claimed.replace_part([], with_universals(apart, letters))
  claimed
}

// A formula that's shown has forgotten which of its quantifiers came from definitions.
fn with_origins(shown: Formula, written: Formula) -> Formula {
  match (shown, written) {
    (:denied(inner), :denied(source)) => :denied(with_origins(inner, source))
    (:joined(connective, a, b), :joined(_, left, right)) => {
      :joined(connective, with_origins(a, left), with_origins(b, right))
    }
    (:quantified(quantifier, binder, body), :quantified(_, origin, source)) => {
      :quantified(
        quantifier,
        Binder { ..binder, is_defined: origin.is_defined },
        with_origins(body, source),
      )
    }
    else => shown
  }
}

// The variable of the innermost "there exists" that holds all the uses of a letter, or of each one
// where there's none around them all. It's none if some use is outside them all.
fn holders(formula: Formula, letter: Name) -> List<Name>? {
  claim (result is none) == is_used_outside(formula, letter)
  claim (result is some([])) == not is_free(formula, letter)

  match formula {
    :unread(_) | :plain(_) => if free_names(formula).has(letter) { none } else { some([]) }
    :denied(inner) => holders(inner, letter)
    :joined(_, a, b) => (try holders(a, letter)) + (try holders(b, letter))
    :quantified(_, binder, _) if binder.name == letter => some([])
    :quantified(_, binder, _) if mentions(binder, letter) => none
    :quantified(quantifier, binder, body) => {
      inside = holders(body, letter)
      if may_hold(quantifier, binder) and needs_holder(inside) {
        some([binder.name])
      } else {
        inside
      }
    }
  }
}

fn mentions(binder: Binder, letter: Name) -> Bool {
  loose_names(binder.kind).has(letter) or loose_names(binder.limit).has(letter)
}

// The k of "n = 2k", which the page wrote for "n is even", is meant to depend on n.
fn may_hold(quantifier: Quantifier, binder: Binder) -> Bool {
  quantifier == :existential and not binder.is_defined
}

// Whether a body uses the letter, and no single "there exists" inside it holds all of those uses.
fn needs_holder(inside: read List<Name>?) -> Bool { inside is not some([] | [_]) }

fn with_universals(formula: Formula, letters: [Name]) -> Formula {
  claim every letter in letters {
    is_used_outside(formula, letter) or not is_free(result, letter)
  }

  match formula {
    :unread(_) | :plain(_) => formula
    :denied(inner) => :denied(with_universals(inner, letters))
    :joined(connective, a, b) => {
      :joined(connective, with_universals(a, letters), with_universals(b, letters))
    }
    :quantified(quantifier, binder, body) => {
      loose = letters.filter(letter => letter != binder.name)
      held =
        loose.filter(letter => may_hold(quantifier, binder) and needs_holder(holders(body, letter)))
      inside = with_universals(body, loose.filter(letter => not held.has(letter)))
      :quantified(quantifier, binder, for_every(held, inside))
    }
  }
}

fn for_every(letters: [Name], take body: Formula) -> Formula {
  claim every name: Name {
    is_free(result, name) == (is_free(old body, name) and not letters.has(name))
  }

  name = letters.first() else return body
  :quantified(:universal, Binder { name }, for_every(letters[1..], body))
}
