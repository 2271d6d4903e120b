// Writes numbers into every part of a formula. Its variables must have been named apart first, so
// that no quantifier takes over one of the letters.
import ../notation/numbers { Numeral, with_numbers }
import ./formula { Binder, Formula, Name, Plain }
import ./naming { is_well_named }

part numbering

pub fn instance(formula: Formula, numerals: [Numeral]) -> Formula {
  claim if numerals.is_empty() { result == formula }

  if numerals.is_empty() { return formula }
  match formula {
    :unread(words) => :unread(with_numbers(words, numerals))
    :plain(plain) => {
      (text, opposite) =
        (with_numbers(plain.text, numerals), with_numbers(plain.opposite, numerals))
      :plain(Plain { ..plain, text, opposite })
    }
    :denied(inner) => :denied(instance(inner, numerals))
    :joined(connective, a, b) => :joined(connective, instance(a, numerals), instance(b, numerals))
    :quantified(quantifier, binder, body) => {
      :quantified(quantifier, binder_instance(binder, numerals), instance(body, numerals))
    }
  }
}

pub fn binder_instance(binder: Binder, numerals: [Numeral]) -> Binder {
  if numerals.is_empty() { return binder }
  (kind, limit) = (with_numbers(binder.kind, numerals), with_numbers(binder.limit, numerals))
  Binder { ..binder, kind, limit }
}

// If no quantifier has a name in `taken`, none of an instance's has one in a part of it.
pub proof fn instance_reuses_no_name(
  formula: Formula,
  numerals: [Numeral],
  taken: [Name],
  fewer: [Name],
) {
  require is_well_named(formula, taken), every name in fewer { taken.has(name) }
  require not numerals.is_empty(), instance(formula, numerals) returns _
  claim is_well_named(instance(formula, numerals), fewer)

  unfold instance
  if formula is :denied(inner) { instance_reuses_no_name(inner, numerals, taken, fewer) }
  if formula is :joined(_, a, b) {
    instance_reuses_no_name(a, numerals, taken, fewer)
    instance_reuses_no_name(b, numerals, taken, fewer)
  }

  if formula is :quantified(_, binder, body) {
    instance_reuses_no_name(body, numerals, taken + [binder.name], fewer + [binder.name])
  }
}
