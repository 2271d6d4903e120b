// Chooses between "n is odd" and "n is not even" as the opposite of "n is even". That depends on
// what the rest of the claim says of n, so it's chosen again after each change.
import ../logic/formula { Formula, Plain }
import ../reading/known_integers { Setting }
import ../reading/opposites { opposite_of, parity_subject }
import ./claims { Claim, parts_of }

// Nothing differs but the opposites that the page is free to choose. One that the person typed is
// the same, and so is one that an older page saved.
spec fn keeps_answers(before: Formula, after: Formula) -> Bool {
  before == after or match (before, after) {
    (:plain(was), :plain(now)) => was.origin == :follows_kinds
      and now == Plain { ..was, opposite: now.opposite }
    (:denied(was), :denied(now)) => keeps_answers(was, now)
    (:joined(was, a, b), :joined(now, c, d)) =>
      was == now and keeps_answers(a, c) and keeps_answers(b, d)
    (:quantified(was, binder, a), :quantified(now, other, b)) =>
      was == now and binder == other and keeps_answers(a, b)
    else => false
  }
}

pub fn with_parities(take claimed: Claim) -> Claim {
  claim keeps_answers((old claimed).formula, result.formula)

  if not has_parity(claimed.formula) { return claimed }
  claimed.replace_part([], resuggested(claimed.formula, Setting {})) catch _ {
    panic("an opposite introduces no name, and adds no part")
  }

  claimed
}

fn resuggested(formula: Formula, setting: Setting) -> Formula {
  claim keeps_answers(formula, result)

  match formula {
    :plain(plain) if plain.origin == :follows_kinds => {
      is_about_integer = parity_subject(plain.text) is some(subject) and setting.is_integer(subject)
      :plain(Plain {
        ..plain,
        opposite: opposite_of(plain.text, is_about_integer: is_about_integer),
      })
    }
    :unread(_) | :plain(_) => formula
    :denied(inner) => :denied(resuggested(inner, setting))
    :joined(:implies, a, b) => {
      inside = setting.assuming(a)
      :joined(:implies, resuggested(a, inside), resuggested(b, inside))
    }
    :joined(connective, a, b) =>
      :joined(connective, resuggested(a, setting), resuggested(b, setting))
    :quantified(quantifier, binder, body) =>
      :quantified(quantifier, binder, resuggested(body, setting.inside(binder)))
  }
}

fn has_parity(formula: Formula) -> Bool {
  if formula is :plain(plain) { return plain.origin == :follows_kinds }
  parts_of(formula).any(part => has_parity(part))
}
