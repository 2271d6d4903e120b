// Guesses the outermost shape of a sentence. It's only a suggestion, which the person confirms.
import ../logic/formula { Connective, Formula, Name, Plain }
import ../notation/counts { conditioned_in, counted_in, has_count, loose_names, opens_with_count }
import ../notation/names { names_in }
import ../notation/runs { is_one_letter, is_word, runs }
import ../notation/tidy { tidy }
import ../notation/vocabulary { is_number }
import ./adjectives { opens_with_adjective, with_times_signs }
import ./conditionals { end_of_hypothesis, inner_if }
import ./denials { with_denials_bracketed, with_denials_spelled_out, with_tildes_read }
import ./marks { Mark, after_opening, inside_brackets, joining_marks, marks, outside_clauses }
import ./opposites { opposite_of }
import ./phrases { is_in_phrase }
import ./quantifiers {
  ends_in_denial, existential_openings, kind_and_limit, read_quantified, universal_openings,
  variables_after_for,
}

const symbols: List<(Str, Str)> = [
  ("∀", " for every "), ("∃!", " there exists a unique "), ("∃", " there exists "),
  ("∄", " there is no "), ("∧", " and "), ("∨", " or "), ("¬", " not "),
  ("⇔", " iff "), ("↔", " iff "), ("⇒", " implies "),
]

const denying_openings: List<Str> = [
  "it is not the case that ",
  "it is not true that ",
  "it is false that ",
]

const implying_words: List<Str> = [" implies that ", " implies ", " only if "]

const trailing_quantifiers: List<Str> = [
  " for some ", " for every ", " for all ", " for each ", " for any ",
]

// After "there is" or "for all", these make something that isn't negated as either of those is.
const counting_words: List<Str> = [
  "a unique ", "unique ", "exactly ", "precisely ", "only ", "just ", "at most ", "at least ",
  "more than ", "fewer than ", "less than ", "infinitely ", "finitely ", "countably ",
  "uncountably ", "many ", "several ", "almost ", "but ", "not ", "never ", "sufficiently ",
  "large enough ",
]

// The parts of the result are unread. `around` has the names that are introduced around the words.
pub fn read_outermost(words: Str, around: [Name] = []) -> Formula {
  text = cleaned(words)
  if counts_things(text) { return :plain(Plain { text }) }
  guess = read_shape(text, around)
  if strands_a_letter(text, guess, around) { :plain(Plain { text }) } else { guess }
}

fn read_shape(text: Str, around: [Name]) -> Formula {
  read_opening(text)
    else read_bare_for(text, around)
    else read_supposition(text)
    else read_connective(with_denials_bracketed(text))
    else :plain(Plain { text, opposite: opposite_of(text) })
}

// "For odd n" is about the n that's already there, if there is one.
fn read_bare_for(text: Str, around: [Name]) -> Formula? {
  rest = try variables_after_for(text)
  if counts_things("for all {rest}") { return none }
  guess = try read_quantified(:universal, rest)
  if guess is :quantified(_, binder, _) and around.has(binder.name) { none } else { some(guess) }
}

fn read_connective(text: Str) -> Formula? {
  // Words before an if-then may govern all of it, and have an "and" or an arrow of their own.
  if inner_if(text) is some(mark) and mark.start < reach(text) {
    if mark.before(text).equals_no_case_ascii("not") {
      return :denied(:unread(text[mark.start..].trim()))
    }

    return read_implication(text, implying_words)
  }

  read_implication(text, implying_words + ["→"])
    else read_trailing_quantifier(text, only_if_alone: true)
    else split(text, :either, [" or "])
    else split(text, :both, [" and ", ", but "])
    else read_trailing_quantifier(text, only_if_alone: false)
    else :denied(:unread(try after_opening(text, ["not "])))
}

pub fn cleaned(words: Str) -> Text {
  var text = tidy(words)
  for (symbol, spelling) in symbols { text = text.replace(symbol, spelling) }
  text = with_times_signs(with_tildes_read(text.words().list().join(" ").trim_suffix(".")))
  text = after_opening(text, ["prove that ", "show that ", "either "]) else text
  while inside_brackets(text) is some(inner) { text = inner }
  text = with_denials_spelled_out(text)
  after_opening(text, ["there is at least one ", "there exists at least one "])
      .map(rest => "there exists {rest}")
    else text
}

pub fn read_opening(text: Str) -> Formula? {
  if after_opening(text, denying_openings) is some(rest) { return :denied(:unread(rest)) }
  if after_opening(text, existential_openings) is some(described)
      and after_opening(described, ["no "]) is some(rest) {
    _ = try read_quantified(:existential, rest)
    return :denied(:unread("there exists {rest}"))
  }

  if after_opening(text, ["neither "]) is some(rest) {
    return :denied(:unread(rest.replace_first(" nor ", " or ")))
  }

  if after_opening(text, universal_openings + ["every "]) is some(rest) {
    return read_quantified(:universal, rest)
  }

  if after_opening(text, ["given any ", "given "]) is some(rest) and not rest.starts_with("that ") {
    return read_quantified(:universal, rest)
  }

  if after_opening(text, existential_openings) is some(rest) {
    return read_quantified(:existential, rest)
  }

  rest = try after_opening(text, ["if ", "whenever "])
  mark = try end_of_hypothesis(rest)
  joined(:implies, mark.before(rest), mark.after(rest))
}

fn counts_things(text: Str) -> Bool {
  rest = after_opening(text, universal_openings + existential_openings) else ""

  // The number of "for every 10 × 10 matrix" counts nothing.
  if is_number(rest.first_chars(1)) and opens_with_adjective(rest) { return false }
  opens_with_count(text) or opens_with_amount(rest)
}

// A number counts things if a word or a letter follows it, as none does in "0 < x < 1".
fn opens_with_amount(text: Str) -> Bool {
  (first, rest) = text.cut(' ')
  next = runs(rest else "").first() else ""
  after_opening(text, counting_words) is not none
    or (is_number(first) and (is_word(next) or is_one_letter(next)))
}

// Whether a guess would cut a letter off from the phrase that introduces it, and so leave it fixed.
fn strands_a_letter(text: Str, guess: Formula, around: [Name]) -> Bool {
  match guess {
    :joined(connective, :unread(left), :unread(right)) => {
      // A count at the end covers an "and" or an "or", as a quantifier there does.
      is_covered = connective is :both | :either
        and after_opening(right, universal_openings + existential_openings) is none
        and inside_brackets(right) is none
        and has_count(outside_clauses(right))
        and not opens_with_count(right)
      own = conditioned_in(text).filter(name => not around.has(name))
        + if is_covered { counted_in(right) } else { [] }
      (loose_names(left) + loose_names(right)).any(name => own.has(name))
    }
    :quantified(_, binder, :unread(body)) => {
      // A kind that ends in a bracket has cut a pair such as "(x, y)" in two.
      binder.kind.ends_with("(")
        or counted_in(binder.limit).any(name => loose_names(body).has(name))
    }
    else => false
  }
}

// A textbook often sets the scene in a sentence of its own: "Let n be an integer. Then …".
fn read_supposition(text: Str) -> Formula? {
  mark = try marks(text, [". then ", ". "]).first()
  (scene, rest) = (mark.before(text), mark.after(text))
  if after_opening(scene, ["let "]) is some(subject) {
    (names, description) = subject.cut_text(" be ")
    (kind, limit) = kind_and_limit(description else "")
    return read_quantified(:universal, "{"{kind} {names} {limit}".trim()}, {rest}")
  }

  hypothesis = try after_opening(scene, ["suppose that ", "suppose ", "assume that ", "assume "])
  joined(:implies, hypothesis, rest)
}

fn read_implication(text: Str, arrows: [Str]) -> Formula? {
  if split(text, :equivalent, [" if and only if ", " iff "]) is some(found) { return found }
  if split(text, :implies, arrows) is some(found) { return found }

  mark = try first_split(text, [" whenever ", " if "])
  joined(:implies, mark.after(text), mark.before(text))
}

// In "a = 2k and b = 3k for some k", a quantifier that's alone covers the whole sentence.
fn read_trailing_quantifier(text: Str, only_if_alone: Bool = false) -> Formula? {
  all = marks(text, trailing_quantifiers)
  mark = try all.last()
  head = mark.after(text)
  if mark.start >= reach(text) or counts_things(text[mark.start..].trim()) { return none }
  if ends_in_denial(mark.before(text)) { return none }
  is_last = [" and ", " or "].all(word => first_split(head, [word]) is none)
  if only_if_alone and (all.size > 1 or not is_last) { return none }
  is_some = text[mark.start..].lower_ascii().starts_with(" for some ")
  read_quantified(if is_some { :existential } else { :universal }, "{head}, {mark.before(text)}")
}

fn split(text: Str, connective: Connective, phrases: [Str]) -> Formula? {
  mark = try first_split(text, phrases)
  joined(connective, mark.before(text), mark.after(text))
}

fn joined(connective: Connective, left: Str, right: Str) -> Formula {
  :joined(connective, :unread(left), :unread(right))
}

// The "and" of "a and b are even" doesn't split it, since "a" isn't a statement.
fn first_split(text: Str, phrases: [Str]) -> Mark? {
  (end, if_then) = (reach(text), inner_if(text)?.start else text.size)
  joining_marks(text, phrases).first_where(mark => {
    (left, right) = (mark.before(text), mark.after(text))
    mark.start <= end
      and mark.start < if_then
      and is_statement(left)
      and is_statement(right)
      and not (left.size == 1
        and right.contains(" are ")
        and after_opening(right, ["there "]) is none)
      and not is_in_phrase(text, mark, left)
  })
}

// A quantifier or an "if" that follows a connective takes all the rest of the sentence. This is
// where that connective stands.
pub fn reach(text: Str) -> Int {
  openings = universal_openings + existential_openings + ["if "]
  connectives = marks(text, [" and ", " or ", " implies ", " if and only if ", " iff ", "→"])
  opener = connectives.first_where(mark => {
    rest = mark.after(text)
    after_opening(rest, openings) is not none or read_bare_for(rest, []) is not none
  })

  opener?.start else text.size
}

pub fn is_statement(text: Str) -> Bool {
  parts = runs(text)
  word_count = text.words().list().size
  is_predicate = text.get(0) is some('A'..='Z') and (text.size == 1 or text[1] == '(')
  is_predicate
    or inside_brackets(text) is not none
    or parts.any(part => "= ≠ < > ≤ ≥ ∈ ∉ ⊆ ⊂ ∣ ∤ ≡ →".words().any(it => it == part))
    or (parts.any(part => is_word(part))
      and word_count >= if names_in(text).is_empty() { 3 } else { 2 })
}
