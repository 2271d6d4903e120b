// The remarks under a line, which say what a newcomer may and may not do there.
import ../logic/formula { Name }
import ../logic/wording { Phrase, listed, math, prose, sentence }
import ../notation/numbers { has_dots }
import ./lines { Line }
import ./phrasing { shown_goal }
import ./task { Task, Variable }

pub fn note_for(line: Line) -> Phrase {
  match line.step {
    :fix(name, variable) => renaming(name, variable)
    :obtain(name, variable, _) => {
      prose("You’re handed ")
        + math(name)
        + prose(", and don’t get to pick it. ")
        + renaming(name, variable)
    }
    :choose(name, variable, _) => dependence(line) + renaming(name, variable)
    :begin(opening) if opening.heading is :base(_, _) => dots_note(line.task)
    else => []
  }
}

// "1 + 2 + … + 1" has just one term.
fn dots_note(task: Task) -> Phrase {
  goal = shown_goal(task) else return []
  if not has_dots(sentence(goal)) { return [] }
  prose("The dots may stand for fewer terms than are written here.")
}

// The variables that a value may depend on, and those that it may not.
fn dependence(line: Line) -> Phrase {
  var too_late = List<Name>()
  for name in line.later {
    if not too_late.has(name) { too_late.push(name) }
  }

  earlier = line.earlier.map(known => known.name)
  if earlier.is_empty() { return prose("It can’t depend on any variable. ") }
  allowed = prose("It may depend on ") + listed(earlier)
  if too_late.is_empty() { return allowed + prose(". ") }
  allowed + prose(", but not on ") + listed(too_late, last_word: "or") + prose(". ")
}

fn renaming(name: Str, variable: Variable) -> Phrase {
  written = variable.binder.wanted_name()
  if name == written { return [] }
  prose("It’s called ") + math(name) + prose(" because ") + math(written) + prose(" is taken.")
}

// Names that the claim never introduces stand for the same thing all through the proof.
pub fn preamble(given: [Name]) -> Phrase {
  if given.is_empty() { return [] }
  prose("Throughout, ")
    + listed(given)
    + prose(if given.size == 1 { " is fixed." } else { " are fixed." })
}
