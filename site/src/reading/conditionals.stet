// Tells the "if" of "in any group, if P, then Q" from that of "Q if P", which is turned around.
import ./marks { Mark, after_opening, marks }
import ./opposites { has_relation }
import ./quantifiers { existential_openings, universal_openings }
import ./reader { is_statement }

// A hypothesis that starts like this may have an if-then of its own.
const layer_openings: List<Str> =
  universal_openings + existential_openings + ["if ", "whenever ", "given "]

// Words that start like this set a scene, and don't claim anything.
const scene_openings: List<Str> = [
  "for ", "in ", "with ", "when ", "given ", "let ", "suppose ", "assume ",
]

// The first "if" in the middle of a sentence that has its conclusion still to come.
pub fn inner_if(text: Str) -> Mark? {
  ifs_in(text).first_where(mark => {
    (lead, rest) = (text[..mark.start], mark.after(text))
    if after_opening(rest, layer_openings) is not none { return has_spare_then(rest) }
    not marks(rest, [" then "]).is_empty() or (sets_scene(lead) and has_second_clause(rest))
  })
}

// The text follows an opening "if". The "then" of "if P, if Q, then R" belongs to the second one.
pub fn end_of_hypothesis(text: Str) -> Mark? {
  then = marks(text, [" then "]).first() else return marks(text, [","]).last()
  second = inner_if(text) else return then
  is_nested = second.start < then.start
    and text[..second.start].ends_with(",")
    and after_opening(text, layer_openings) is none
  if is_nested { Mark { start: second.start, end: second.start } } else { then }
}

// Those of "only if" and "if and only if" are left out.
fn ifs_in(text: Str) -> List<Mark> {
  marks(text, [" if ", " whenever "]).filter(mark => {
    not text[..mark.start].lower_ascii().ends_with(" only")
      and after_opening(mark.after(text), ["and only if "]) is none
  })
}

// There's none in "P if for all x, if Q(x), then R(x)", where the second "if" takes the "then".
fn has_spare_then(rest: Str) -> Bool {
  text = ", {rest}".lower_ascii()
  openers = ifs_in(text).filter(mark => {
    [",", " that", " then"].any(ending => text[..mark.start].ends_with(ending))
  })

  for earlier, then in marks(text, [" then "]) {
    if openers.count(mark => mark.start < then.start) <= earlier { return true }
  }

  false
}

fn sets_scene(lead: Str) -> Bool {
  [",", ":", "."].any(pause => lead.ends_with(pause))
    and (not has_relation(lead) or after_opening(lead, scene_openings) is not none)
}

fn has_second_clause(text: Str) -> Bool {
  marks(text, [","]).any(mark => is_statement(mark.before(text)) and is_statement(mark.after(text)))
}
