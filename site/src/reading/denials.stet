// Works out how far the "not" of "not for all x" reaches.
import ../notation/counts { counted_in, loose_names }
import ./keywords { connectives, quantifier_openings }
import ./marks { after_opening, joining_marks, marks }
import ./openings { reach, read_opening }
import ./phrases { is_in_phrase, is_statement }
import ./quantifiers { read_quantified }

// A tilde before a quantifier is a "not". Any other may be a relation, as in "x ~ y".
pub fn with_tildes_read(text: Str) -> Text {
  (before, some(after)) = text.cut('~') else return text
  rest = with_tildes_read(after)
  if after_opening(past_denials(rest), quantifier_openings) is none { return "{before}~{rest}" }
  "{before.trim_end()} not {rest.trim()}".trim()
}

// Writes "there's no x" as "there is no x", which every later guess knows.
pub fn with_denials_spelled_out(text: Str) -> Text {
  var written: Text = text
  for mark in reverse marks(text, ["there's no ", "there’s no "]) {
    if read_quantified(:existential, mark.after(text)) is none { continue }
    written = "{written[..mark.start + "there".size]} is no {written[mark.end..]}"
  }

  written
}

// Turns "not for all x, P(x) or Q" into "not (for all x, P(x)) or Q", so that no later guess cuts
// the quantifier off from its "not", or from its statement.
pub fn with_denials_bracketed(text: Str) -> Text {
  denial = marks(text, ["not "]).first_where(mark => {
    after_opening(mark.after(text), quantifier_openings) is not none
      and starts_clause(text[..mark.start])
  }) else return text

  // A later part of the sentence gets its own turn.
  if denial.start > reach(text) { return text }

  denied = text[denial.end..]
  end = end_of_quantified(denied)
  "{text[..denial.end]}({denied[..end]}){with_denials_bracketed(denied[end..])}"
}

fn starts_clause(before: Str) -> Bool {
  lower = before.lower_ascii()
  before == "" or (connectives + ["→ ", "not "]).any(it => lower.ends_with(it))
}

// It ends at the first connective between two statements, unless its letters are used again.
fn end_of_quantified(text: Str) -> Int {
  for mark in joining_marks(text, connectives) {
    (left, right) = (mark.before(text), mark.after(text))
    next = marks(right, connectives).first()?.before(right) else right
    statement = statement_in(left) else continue
    if not is_statement(next) or is_in_phrase(text, mark, statement) { continue }

    // A later quantifier may take the letter over, but only from there on.
    ahead = marks(right, quantifier_openings).first()?.before(right) else ""
    own = counted_in(left)
    if not (loose_names(ahead) + loose_names(right)).any(name => own.has(name)) {
      return mark.start
    }
  }

  text.size
}

// What's left after the quantifiers. It's none if that isn't a statement yet, or starts with an
// "if", which takes all the rest of the sentence.
fn statement_in(words: Str) -> Text? {
  text = past_denials(words)
  if after_opening(text, ["if ", "whenever "]) is not none { return none }
  match read_opening(text) {
    some(:quantified(_, _, :unread(body)) | :denied(:unread(body))) => statement_in(body)
    else => if is_statement(text) { some(text) } else { none }
  }
}

fn past_denials(text: Str) -> Text {
  after_opening(text.trim(), ["not "]).map(rest => past_denials(rest)) else text.trim()
}
