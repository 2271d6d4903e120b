// Guesses the outermost shape of a sentence. It's only a suggestion, which the person confirms.
//
// The reader's files are best read in this order, since none uses one that comes after it:
//   keywords.stet      the words for quantifiers and connectives
//   marks.stet         finding such words outside brackets
//   phrases.stet       what's a statement, and what's only a phrase
//   quantifiers.stet   the variable, kind and limit after "for every" or "there exists"
//   conditionals.stet  which "if" goes with which "then"
//   openings.stet      a sentence whose first words give its shape
//   denials.stet       how far a "not" reaches
//   reader.stet        the order that the guesses are tried in, and splitting at a connective
import ../logic/formula { Connective, Formula, Name, Plain }
import ../notation/counts { conditioned_in, counted_in, has_count, loose_names, opens_with_count }
import ../notation/tidy { tidy }
import ./adjectives { with_times_signs }
import ./conditionals { inner_if }
import ./denials { with_denials_bracketed, with_denials_spelled_out, with_tildes_read }
import ./keywords {
  and_words, if_words, iff_words, implying_words, implying_words_and_arrow, or_words,
  quantifier_openings, trailing_quantifiers,
}
import ./marks { Mark, after_opening, inside_brackets, joining_marks, marks, outside_clauses }
import ./openings { counts_things, reach, read_bare_for, read_opening }
import ./opposites { opposite_of }
import ./phrases { is_in_phrase, is_statement }
import ./quantifiers { ends_in_denial, kind_and_limit, read_quantified }

const symbols: List<(Str, Str)> = [
  ("∀", " for every "), ("∃!", " there exists a unique "), ("∃", " there exists "),
  ("∄", " there is no "), ("∧", " and "), ("∨", " or "), ("¬", " not "),
  ("⇔", " iff "), ("↔", " iff "), ("⇒", " implies "),
]

// The parts of the result are unread. `around` has the names that are introduced around the words.
pub fn read_outermost(words: Str, around: [Name] = []) -> Formula {
  text = cleaned(words)
  if counts_things(text) { return :plain(Plain { text }) }
  guess = read_shape(text, around)
  if strands_a_letter(text, guess, around) { :plain(Plain { text }) } else { guess }
}

// The words in the spellings that the guesses look for.
pub fn cleaned(words: Str) -> Text {
  var text = tidy(words)
  for (symbol, spelling) in symbols { text = text.replace(symbol, spelling) }
  text = with_times_signs(with_tildes_read(text.words().list().join(" ").trim_suffix(".")))
  text = after_opening(text, ["prove that ", "show that ", "either "]) else text
  while inside_brackets(text) is some(inner) { text = inner }
  text = with_denials_spelled_out(text)
  after_opening(text, ["there is at least one ", "there exists at least one "])
      .map(rest => "there exists {rest}")
    else text
}

fn read_shape(text: Str, around: [Name]) -> Formula {
  read_opening(text)
    else read_bare_for(text, around)
    else read_supposition(text)
    else read_connective(with_denials_bracketed(text))
    else :plain(Plain { text, opposite: opposite_of(text) })
}

fn read_connective(text: Str) -> Formula? {
  // Words before an if-then may govern all of it, and have an "and" or an arrow of their own.
  if inner_if(text) is some(mark) and mark.start < reach(text) {
    if mark.before(text).equals_no_case_ascii("not") {
      return :denied(:unread(text[mark.start..].trim()))
    }

    return read_implication(text, implying_words)
  }

  read_implication(text, implying_words_and_arrow)
    else read_trailing_quantifier(text, only_if_alone: true)
    else split(text, :either, or_words)
    else split(text, :both, and_words)
    else read_trailing_quantifier(text, only_if_alone: false)
    else :denied(:unread(try after_opening(text, ["not "])))
}

// Whether a guess would cut a letter off from the phrase that introduces it, and so leave it fixed.
fn strands_a_letter(text: Str, guess: Formula, around: [Name]) -> Bool {
  match guess {
    :joined(connective, :unread(left), :unread(right)) => {
      // A count at the end covers an "and" or an "or", as a quantifier there does.
      is_covered = connective is :both | :either
        and after_opening(right, quantifier_openings) is none
        and inside_brackets(right) is none
        and has_count(outside_clauses(right))
        and not opens_with_count(right)
      own = conditioned_in(text).filter(name => not around.has(name))
        + if is_covered { counted_in(right) } else { [] }
      (loose_names(left) + loose_names(right)).any(name => own.has(name))
    }
    :quantified(_, binder, :unread(body)) => {
      // A kind that ends in a bracket has cut a pair such as "(x, y)" in two.
      binder.kind.ends_with("(")
        or counted_in(binder.limit).any(name => loose_names(body).has(name))
    }
    else => false
  }
}

// A textbook often sets the scene in a sentence of its own: "Let n be an integer. Then …".
fn read_supposition(text: Str) -> Formula? {
  mark = try marks(text, [". then ", ". "]).first()
  (scene, rest) = (mark.before(text), mark.after(text))
  if after_opening(scene, ["let "]) is some(subject) {
    (names, description) = subject.cut_text(" be ")
    (kind, limit) = kind_and_limit(description else "")
    return read_quantified(:universal, "{"{kind} {names} {limit}".trim()}, {rest}")
  }

  hypothesis = try after_opening(scene, ["suppose that ", "suppose ", "assume that ", "assume "])
  joined(:implies, hypothesis, rest)
}

fn read_implication(text: Str, arrows: [Str]) -> Formula? {
  if split(text, :equivalent, iff_words) is some(found) { return found }
  if split(text, :implies, arrows) is some(found) { return found }

  mark = try first_split(text, if_words)
  joined(:implies, mark.after(text), mark.before(text))
}

// In "a = 2k and b = 3k for some k", a quantifier that's alone covers the whole sentence.
fn read_trailing_quantifier(text: Str, only_if_alone: Bool = false) -> Formula? {
  all = marks(text, trailing_quantifiers)
  mark = try all.last()
  head = mark.after(text)
  if mark.start >= reach(text) or counts_things(text[mark.start..].trim()) { return none }
  if ends_in_denial(mark.before(text)) { return none }
  is_last = [" and ", " or "].all(word => first_split(head, [word]) is none)
  if only_if_alone and (all.size > 1 or not is_last) { return none }
  is_some = text[mark.start..].lower_ascii().starts_with(" for some ")
  read_quantified(if is_some { :existential } else { :universal }, "{head}, {mark.before(text)}")
}

fn split(text: Str, connective: Connective, phrases: [Str]) -> Formula? {
  mark = try first_split(text, phrases)
  joined(connective, mark.before(text), mark.after(text))
}

fn joined(connective: Connective, left: Str, right: Str) -> Formula {
  :joined(connective, :unread(left), :unread(right))
}

// The "and" of "a and b are even" doesn't split it, since "a" isn't a statement.
fn first_split(text: Str, phrases: [Str]) -> Mark? {
  (end, if_then) = (reach(text), inner_if(text)?.start else text.size)
  joining_marks(text, phrases).first_where(mark => {
    (left, right) = (mark.before(text), mark.after(text))
    mark.start <= end
      and mark.start < if_then
      and is_statement(left)
      and is_statement(right)
      and not (left.size == 1
        and right.contains(" are ")
        and after_opening(right, ["there "]) is none)
      and not is_in_phrase(text, mark, left)
  })
}
