part of claims

// Brings what an older page saved up to today's rules. This runs only as a proof is loaded, so no
// other code has to allow for older proofs.
import ../logic/formula { Plain }
import ../logic/naming { recounted }
import ../logic/wording { sentence }
import ../notation/names { has_ordinary_word }
import ../notation/runs { is_word, runs }
import ../reading/marks { marks }
import ../reading/opposites { opposite_of }

fn repaired(formula: Formula) -> Formula {
  claim is_well_counted(result, []) and weight(result) <= weight(formula)
  claim if is_well_named(formula, []) { is_well_named(result, []) }

  proof opposites_change_no_names(formula, [])
  reopened(with_repaired_opposites(formula), [])
}

fn with_repaired_opposites(formula: Formula) -> Formula {
  claim weight(result) == weight(formula)

  match formula {
    :unread(_) => formula
    :plain(plain) => :plain(with_repaired_opposite(plain))
    :denied(inner) => :denied(with_repaired_opposites(inner))
    :joined(connective, a, b) =>
      :joined(connective, with_repaired_opposites(a), with_repaired_opposites(b))
    :quantified(quantifier, binder, body) =>
      :quantified(quantifier, binder, with_repaired_opposites(body))
  }
}

proof fn opposites_change_no_names(formula: Formula, taken: [Name]) {
  claim if with_repaired_opposites(formula) returns changed and is_well_named(formula, taken) {
    is_well_named(changed, taken)
  }

  unfold with_repaired_opposites
  if formula is :denied(inner) { opposites_change_no_names(inner, taken) }
  if formula is :joined(_, a, b) {
    opposites_change_no_names(a, taken)
    opposites_change_no_names(b, taken)
  }

  if formula is :quantified(_, binder, body) {
    opposites_change_no_names(body, taken + [binder.name])
  }
}

// An older page's suggestion could be wrong, so it gives way to today's.
fn with_repaired_opposite(plain: Plain) -> Plain {
  claim result.text == plain.text
  claim if plain.origin == :typed { result == plain }

  if plain.origin != :typed and plain.opposite != "" and was_suggested(plain.text, plain.opposite) {
    return Plain { ..plain, opposite: opposite_of(plain.text) }
  }

  with_typing_marked(plain)
}

// An older page didn't mark the opposites that were typed. One that isn't the suggestion was.
pub fn with_typing_marked(plain: Plain) -> Plain {
  claim result.text == plain.text and result.opposite == plain.opposite
  claim if plain.origin != :suggested or plain.opposite == "" { result == plain }
  claim if plain.origin == :suggested and plain.opposite != "" {
    (result.origin == :typed) == (plain.opposite != opposite_of(plain.text))
  }

  is_typed = plain.origin == :suggested
    and plain.opposite != ""
    and plain.opposite != opposite_of(plain.text)
  if is_typed { Plain { ..plain, origin: :typed } } else { plain }
}

// An older page saved counts that reuse a name. Such a part is asked about again.
fn reopened(formula: Formula, taken: [Name]) -> Formula {
  claim is_well_counted(result, taken)
  claim if is_well_named(formula, taken) { is_well_named(result, taken) }
  claim weight(result) <= weight(formula)
  claim if is_well_counted(formula, taken) { result == formula }

  match formula {
    :plain(plain) if recounted(plain.text, taken) is not none => :unread(plain.text)
    :unread(_) | :plain(_) => formula
    :denied(inner) => :denied(reopened(inner, taken))
    :joined(connective, a, b) => :joined(connective, reopened(a, taken), reopened(b, taken))
    :quantified(_, binder, _) if recounted(binder.limit, taken + [binder.name]) is not none => {
      :unread(sentence(formula))
    }
    :quantified(quantifier, binder, body) => {
      :quantified(quantifier, binder, reopened(body, taken + [binder.name]))
    }
  }
}

// The rest of this file is the rule by which the first pages suggested an opposite. It's a record
// of what they did, so it has lists of its own, and mustn't follow a change to `opposite_of`.

const older_pairs: List<(Str, Str)> = [
  (" is not ", " is "), (" does not divide ", " divides "), ("=", "≠"), ("<", "≥"), (">", "≤"),
  ("∈", "∉"), ("⊆", "⊈"), ("≡", "≢"), ("∣", "∤"),
]

const older_logical_words: List<Str> = [
  "and", "or", "if", "every", "each", "all", "any", "some", "no", "for", "when", "whenever",
  "where", "but", "unless", "always", "never", "sometimes", "eventually", "either", "neither", "as",
]

// They flipped the only relation outside all brackets, unless its subject was in words.
fn was_suggested(text: Str, opposite: Str) -> Bool {
  if runs(text).any(run => older_logical_words.has(run.lower_ascii())) { return false }
  if not marks(text, ["±", "→", "⊂", ","]).is_empty() { return false }
  [mark] = marks(text, older_pairs.flat_map(pair => [pair.0, pair.1])) else return false
  (subject, relation) = (text[..mark.start], text[mark.start..mark.end].lower_ascii())
  is_wordy = subject.words().any(word => runs(word) is [run] and run.size > 2 and is_word(run))
  if subject.is_blank() or (is_wordy and has_ordinary_word(text)) { return false }

  pair = older_pairs.first_where(it => it.0 == relation or it.1 == relation) else return false
  opposite == "{subject}{if pair.0 == relation { pair.1 } else { pair.0 }}{text[mark.end..]}"
}
