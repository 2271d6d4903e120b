// Tells the "if" of "in any group, if P, then Q" from that of "Q if P", which is turned around.
import ./keywords { if_words, quantifier_openings }
import ./marks { Mark, after_opening, marks }
import ./opposites { has_relation }
import ./phrases { is_statement }

// A hypothesis that starts like this may have an if-then of its own.
const layer_openings: List<Str> = quantifier_openings + ["if ", "whenever ", "given "]

// An "if" after one of these starts a clause.
const clause_endings: List<Str> = [",", " that", " then", " if"]

// Words that start like this set a scene, and don't claim anything.
const scene_openings: List<Str> = [
  "for ", "in ", "with ", "when ", "given ", "let ", "suppose ", "assume ",
]

// The first "if" in the middle of a sentence that has its conclusion still to come.
pub fn inner_if(text: Str) -> Mark? {
  ifs = ifs_in(text)
  if ifs.is_empty() { return none }
  thens = marks(text, [" then "])
  openers = ifs.filter(it => clause_endings.any(ending => text[..it.start].ends_with(ending)))
  ifs.first_where(mark => {
    (lead, rest) = (text[..mark.start], mark.after(text))
    later = thens.filter(then => then.start >= mark.end)
    if after_opening(rest, layer_openings) is none {
      return not later.is_empty() or (sets_scene(lead) and has_second_clause(rest))
    }

    // In "P if for all x, if Q(x), then R(x)", the second "if" takes the "then".
    later.any(then => {
      openers.count(it => mark.start < it.start < then.start)
        <= later.count(it => it.start < then.start)
    })
  })
}

// The text follows an opening "if". The "then" of "if P, if Q, then R" belongs to the second one.
pub fn end_of_hypothesis(text: Str) -> Mark? {
  then = marks(text, [" then "]).first() else return marks(text, [","]).last()
  second = inner_if(text) else return then
  is_nested = second.start < then.start
    and text[..second.start].ends_with(",")
    and after_opening(text, layer_openings) is none
  if is_nested { Mark { start: second.start, end: second.start } } else { then }
}

// Those of "only if" and "if and only if" are left out.
fn ifs_in(text: Str) -> List<Mark> {
  lower = text.lower_ascii()
  marks(text, if_words).filter(mark => {
    not lower[..mark.start].ends_with(" only") and not lower[mark.end..].starts_with("and only if ")
  })
}

fn sets_scene(lead: Str) -> Bool {
  [",", ":", "."].any(pause => lead.ends_with(pause))
    and (not has_relation(lead) or after_opening(lead, scene_openings) is not none)
}

fn has_second_clause(text: Str) -> Bool {
  marks(text, [","]).any(mark => is_statement(mark.before(text)) and is_statement(mark.after(text)))
}
