// Reads a sentence whose first words give its shape, and works out how far such words reach.
import ../logic/formula { Formula, Name }
import ../notation/counts { opens_with_count }
import ../notation/runs { is_one_letter, is_word, runs }
import ../notation/vocabulary { is_number }
import ./adjectives { opens_with_adjective }
import ./conditionals { end_of_hypothesis }
import ./keywords {
  connectives, existential_openings, if_words, quantifier_openings, universal_openings,
}
import ./marks { after_opening, marks }
import ./quantifiers { read_quantified, variables_after_for }

const denying_openings: List<Str> = [
  "it is not the case that ",
  "it is not true that ",
  "it is false that ",
]

// After "there is" or "for all", these make something that isn't negated as either of those is.
// ../notation/counts.stet has many of the same words for another job. It finds the letter that a
// count introduces, so it needs a whole phrase and its letter. Here the first words are enough, as
// in "there are several primes", since leaving a sentence whole never makes its negation wrong.
const counting_words: List<Str> = [
  "a unique ", "unique ", "exactly ", "precisely ", "only ", "just ", "at most ", "at least ",
  "more than ", "fewer than ", "less than ", "infinitely ", "finitely ", "countably ",
  "uncountably ", "many ", "several ", "almost ", "but ", "not ", "never ", "sufficiently ",
  "large enough ",
]

// These are left out of `reach`, and that changes how a sentence is read. "P only if for all x,
// Q(x) iff R(x)" is split at its "iff", though with "implies" the quantifier would take all the
// rest.
const weak_connectives: List<Str> = [", but ", " implies that ", " only if "] + if_words

const reaching_connectives: List<Str> = connectives.filter(it => not weak_connectives.has(it))

const reaching_openings: List<Str> = quantifier_openings + ["if "]

pub fn read_opening(text: Str) -> Formula? {
  if after_opening(text, denying_openings) is some(rest) { return :denied(:unread(rest)) }
  if after_opening(text, existential_openings) is some(described)
      and after_opening(described, ["no "]) is some(rest) {
    _ = try read_quantified(:existential, rest)
    return :denied(:unread("there exists {rest}"))
  }

  if after_opening(text, ["neither "]) is some(rest) {
    return :denied(:unread(rest.replace_first(" nor ", " or ")))
  }

  if after_opening(text, universal_openings + ["every "]) is some(rest) {
    return read_quantified(:universal, rest)
  }

  if after_opening(text, ["given any ", "given "]) is some(rest) and not rest.starts_with("that ") {
    return read_quantified(:universal, rest)
  }

  if after_opening(text, existential_openings) is some(rest) {
    return read_quantified(:existential, rest)
  }

  rest = try after_opening(text, ["if ", "whenever "])
  mark = try end_of_hypothesis(rest)
  :joined(:implies, :unread(mark.before(rest)), :unread(mark.after(rest)))
}

// "For odd n" is about the n that's already there, if there is one.
pub fn read_bare_for(text: Str, around: [Name]) -> Formula? {
  rest = try variables_after_for(text)
  if counts_things("for all {rest}") { return none }
  guess = try read_quantified(:universal, rest)
  if guess is :quantified(_, binder, _) and around.has(binder.name) { none } else { some(guess) }
}

// A quantifier or an "if" that follows a connective takes all the rest of the sentence. This is
// where that connective stands.
pub fn reach(text: Str) -> Int {
  opener = marks(text, reaching_connectives).first_where(mark => {
    rest = mark.after(text)
    after_opening(rest, reaching_openings) is not none or read_bare_for(rest, []) is not none
  })

  opener?.start else text.size
}

// Whether the text starts by saying how many, and so has to stay a plain statement.
pub fn counts_things(text: Str) -> Bool {
  rest = after_opening(text, quantifier_openings) else ""

  // The number of "for every 10 × 10 matrix" counts nothing.
  if is_number(rest.first_chars(1)) and opens_with_adjective(rest) { return false }
  opens_with_count(text) or opens_with_amount(rest)
}

// A number counts things if a word or a letter follows it, as none does in "0 < x < 1".
fn opens_with_amount(text: Str) -> Bool {
  (first, rest) = text.cut(' ')
  next = runs(rest else "").first() else ""
  after_opening(text, counting_words) is not none
    or (is_number(first) and (is_word(next) or is_one_letter(next)))
}
