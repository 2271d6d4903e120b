// Tells a statement from a phrase, and so finds the "and" or "or" that joins no statements.
import ../notation/names { has_ordinary_word, names_in }
import ../notation/runs { is_word, runs }
import ./keywords { connectives }
import ./marks { Mark, after_opening, inside_brackets, joining_marks, marks }
import ./opposites { has_relation }

pub fn is_statement(text: Str) -> Bool {
  parts = runs(text)
  word_count = text.words().list().size
  is_predicate = text.get(0) is some('A'..='Z') and (text.size == 1 or text[1] == '(')
  is_predicate
    or inside_brackets(text) is not none
    or parts.any(part => "= ≠ < > ≤ ≥ ∈ ∉ ⊆ ⊂ ∣ ∤ ≡ →".words().any(it => it == part))
    or (parts.any(part => is_word(part))
      and word_count >= if names_in(text).is_empty() { 3 } else { 2 })
}

// `statement` is what the mark would end, without any quantifier in front of it.
pub fn is_in_phrase(text: Str, mark: Mark, statement: Str) -> Bool {
  text[mark.start..mark.end].lower_ascii() is " and " | " or "
    and not text[..mark.start].ends_with(",")
    and (is_in_comparison(text, mark) or awaits_second_term(statement))
}

// This is the "or" of "less than or equal to" and "equal to or less than".
fn is_in_comparison(text: Str, mark: Mark) -> Bool {
  before = " {text[..mark.start]}".lower_ascii()
  text[mark.start..mark.end].equals_no_case_ascii(" or ")
    and (before.ends_with(" equal to")
      or (before.ends_with(" than") and after_opening(mark.after(text), ["equal to"]) is not none))
}

// "The sum of a" isn't a statement yet, though "A is a subset of B" is.
fn awaits_second_term(text: Str) -> Bool {
  of = marks(text, [" of "]).last() else return false
  term = of.after(text)
  if has_ordinary_word(term) or not marks(term, [","]).is_empty() { return false }
  start = joining_marks(text, connectives).last_where(it => not is_in_comparison(text, it))?.end
  not has_relation(text[(start else 0)..])
}
