// The claim that's being taken apart, and the ways to find and change its parts.
import ../logic/formula { Formula, Name }
import ../logic/naming { free_names, inner_names, is_well_counted, is_well_named, reused_name }
import ../outline/task { shown_claim }

part repairs

// The branch to take at each level, from the outside in.
pub type Path = List<Int>

// This is far more than a beginner's claim needs, and keeps the outline quick to draw.
pub const max_weight = 120

pub type Refusal = reused(Name) | too_large

pub type Claim { pub readonly formula: Formula }
  claim is_well_named(@formula, [])
  claim is_well_counted(@formula, [])
  claim weight(@formula) <= max_weight

// A saved claim may have been changed by hand, so it has to pass the same checks as an answer.
pub Claim is StandIn {
  fn stand_in(self) -> Formula { @formula }

  fn from_stand_in(take formula: Formula) -> Claim? {
    // Whatever an older page accepted still opens.
    claim if is_well_named(formula, []) and weight(formula) <= max_weight { result is not none }

    var claimed = Claim.of_words("")
    claimed.replace_part([], repaired(formula)) catch _ { return none }
    claimed
  }
}

pub fn Claim.of_words(words: Str) -> Claim { Claim { formula: :unread(words) } }

pub fn Claim.replace_part(edit self, path: [Int], part: Formula) {
  spec wanted = with_part((old self).formula, path, part)
  claim succeeds
    == (is_well_named(wanted, []) and is_well_counted(wanted, []) and weight(wanted) <= max_weight)
  claim if succeeds { @formula == wanted } else { identical(self, old self) }

  changed = with_part(@formula, path, part)
  if reused_name(changed, []) is some(name) { fail Refusal.reused(name) }
  if weight(changed) > max_weight { fail Refusal.too_large }
  @formula = changed
}

pub fn Claim.shown(self) -> Formula { shown_claim(@formula) }

pub fn Claim.part_at(self, path: [Int]) -> Formula? { part_in(@formula, path) }

// The names that the quantifiers around a part introduce, outermost first.
pub fn Claim.names_around(self, path: [Int]) -> List<Name> {
  var names = List<Name>()
  for depth in 0..path.size {
    if @part_at(path[..depth]) is some(:quantified(_, binder, _)) { names.push(binder.name) }
  }

  names
}

// The part that the next question is about.
pub fn Claim.first_unread(self) -> Path? { unread_in(@formula) }

// The names that are introduced in one part, and also used outside it. That's usually a slip.
pub fn Claim.escaped_names(self) -> List<Name> {
  free_names(@formula).filter(name => reused_name(@formula, [name]) is not none)
}

// The fixed names such as x₁ whose letter the claim introduces too. They may be meant as its terms.
pub fn Claim.lookalike_names(self) -> List<Name> {
  free_names(@formula).filter(name => {
    letter: Name = name.first_chars(1)
    letter != name
      and (reused_name(@formula, [letter]) is not none or inner_names(@formula).has(letter))
  })
}

pub fn parts_of(formula: Formula) -> List<Formula> {
  match formula {
    :unread(_) | :plain(_) => []
    :denied(inner) | :quantified(_, _, inner) => [inner]
    :joined(_, a, b) => [a, b]
  }
}

fn part_in(formula: Formula, path: [Int]) -> Formula? {
  [branch, ..] = path else return formula
  part_in(try parts_of(formula).get(branch), path[1..])
}

fn unread_in(formula: Formula) -> Path? {
  if formula is :unread(_) { return Path() }
  for branch, part in parts_of(formula) {
    if unread_in(part) is some(rest) { return [Int(branch)] + rest }
  }

  none
}

fn with_part(formula: Formula, path: [Int], part: Formula) -> Formula {
  [branch, ..] = path else return copy part
  rest = path[1..]
  match formula {
    :unread(_) | :plain(_) => formula
    :denied(inner) => :denied(with_part(inner, rest, part))
    :joined(connective, a, b) if branch == 0 => :joined(connective, with_part(a, rest, part), b)
    :joined(connective, a, b) => :joined(connective, a, with_part(b, rest, part))
    :quantified(quantifier, binder, body) =>
      :quantified(quantifier, binder, with_part(body, rest, part))
  }
}

// Counts a formula's parts, up to one over the limit. The sides of an "if and only if" count twice,
// since its negation and its proof each have them twice.
fn weight(formula: Formula) -> u8 {
  inside: Int = match formula {
    :unread(_) | :plain(_) => 0
    :denied(inner) | :quantified(_, _, inner) => weight(inner)
    :joined(:equivalent, a, b) => 2 * (Int(weight(a)) + weight(b))
    :joined(_, a, b) => Int(weight(a)) + weight(b)
  }

  u8(min(inside, max_weight) + 1)
}
