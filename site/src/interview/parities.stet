// Chooses between "n is odd" and "n is not even" as the opposite of "n is even". That depends on
// what the rest of the claim says of n, so it's chosen again after each change.
import ../logic/formula { Formula, Plain }
import ../reading/opposites { opposite_of, parity_subject }
import ../reading/parity { Setting, suspects_in }
import ./claims { Claim }

pub fn with_parities(take claimed: Claim) -> Claim {
  all = words_in(claimed.formula)
  if all.all(words => parity_subject(words) is none) { return claimed }
  setting = Setting { suspects: all.flat_map(words => suspects_in(words)) }
  claimed.replace_part([], resuggested(claimed.formula, setting)) catch _ {
    panic("an opposite introduces no name, and adds no part")
  }

  claimed
}

fn resuggested(formula: Formula, setting: Setting) -> Formula {
  match formula {
    :plain(plain) if plain.follows_kinds and not plain.is_typed => {
      is_about_integer = parity_subject(plain.text) is some(subject) and setting.is_integer(subject)
      :plain(Plain {
        ..plain,
        opposite: opposite_of(plain.text, is_about_integer: is_about_integer),
      })
    }
    :unread(_) | :plain(_) => formula
    :denied(inner) => :denied(resuggested(inner, setting))
    :joined(connective, a, b) =>
      :joined(connective, resuggested(a, setting), resuggested(b, setting))
    :quantified(quantifier, binder, body) => {
      inside = Setting { binders: copy setting.binders + [binder], suspects: copy setting.suspects }
      :quantified(quantifier, binder, resuggested(body, inside))
    }
  }
}

// Each statement and each limit, as the person wrote it.
fn words_in(formula: Formula) -> List<Text> {
  match formula {
    :unread(words) => [words]
    :plain(plain) => [plain.text]
    :denied(inner) => words_in(inner)
    :joined(_, a, b) => words_in(a) + words_in(b)
    :quantified(_, binder, body) => [binder.limit] + words_in(body)
  }
}
