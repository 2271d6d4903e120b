// Lays an outline out as the indented lines that are drawn and exported.
import ../logic/formula { Formula, Name }
import ../logic/naming { free_names, inner_names }
import ../logic/wording { Phrase, math, requirement, text_of }
import ../reading/ranges { Naturals }
import ./gaps { Answers, Gap, gap_for, names_in_value }
import ./moves { Step }
import ./outline { Outline, Plan }
import ./phrasing { phrase_for, shown_goal }
import ./task { Task }

part showing
part staleness

pub type Role = given | arbitrary | chosen | obtained
pub data Known { name: Name, role: Role }

pub type Line {
  pub readonly task: Task,
  pub readonly step: Step,
  pub readonly depth: Int,
  pub readonly phrase: Phrase,
  pub readonly words: Text,
  pub readonly gap: Gap?,
  // The variables that were introduced above this line, and those that are introduced under it.
  pub readonly earlier: List<Known>,
  pub readonly later: List<Name>,
  // The limits on the earlier variables, and the values that were chosen for them.
  pub readonly settled: List<Phrase>,
  // The lines that lead down to this one.
  trail: ProofOnly<List<Passed>>,
}
  claim @phrase == phrase_for(@task, @step), @words == text_of(@phrase)
  // A gap's basis has every line that leads to it, and then its own.
  claim if @gap is some(gap) { gap.basis.bytes == transcript(@trail) + @words.bytes }
  // A line has a gap just when it leaves something to show, to decide or to choose.
  claim (@gap is not none) == (@step is :gap | :undecided | :choose(_, _, _))
  // A chosen value names only what was introduced before it.
  claim if @step is :choose(_, _, _) and @gap?.status is some(:filled(value)) {
    every name in names_in_value(value) { @task.scope.has(name) }
  }

// What a line takes from the lines that it's under.
data Above {
  depth: Int,
  known: List<Known>,
  settled: List<Phrase>,
  basis: Text,
  trail: ProofOnly<List<Passed>>,
}

spec fn moves_in(outline: Outline) -> [(Task, Step)] {
  [(outline.task, outline.move.step)] + outline.parts.flat_map(part => moves_in(part))
}

pub fn lines_for(
  formula: Formula,
  plan: Plan,
  answers: Answers,
  naturals: Naturals? = none,
) -> List<Line> {
  // There's a line for every move of the outline, in order, and no other.
  claim result.map(line => (line.task, line.step)) == moves_in(Outline.of(formula, plan, naturals))

  // A line's trail is its route from the top of the outline, as those lines stand now.
  claim result.map(line => route_of(line.trail))
    == routes_in(Outline.of(formula, plan, naturals), [])
  claim are_traced(result, [])
  claim every line in result { is_answered_from(line, answers) }

  known = free_names(formula).map(name => Known { name, role: :given })
  lay_out(
    Outline.of(formula, plan, naturals),
    Above { depth: 0, known, settled: [], basis: "", trail: proof_only([]) },
    answers,
  )
}

// The variables that this line can mention, including one that it introduces.
pub fn Line.variables(self) -> List<Known> { @earlier + introduced_by(@step) }

fn lay_out(outline: Outline, above: Above, answers: Answers) -> List<Line> {
  proved require above.basis.bytes == transcript(above.trail)
  claim result.map(line => (line.task, line.step)) == moves_in(outline)
  claim result.map(line => route_of(line.trail)) == routes_in(outline, route_of(above.trail))
  claim are_traced(result, above.trail)
  claim every line in result { is_answered_from(line, answers) }

  line = line_for(outline, above, answers)
  chosen = if line.gap?.status is some(:filled(value)) { value } else { "" }
  basis = "{above.basis}{line.words} {chosen}\n"
  trail: ProofOnly<List<Passed>> = proof_only(above.trail + [passed(line)])
  settled = above.settled + settled_by(line)
  prove route_of(trail) == route_of(above.trail) + [(outline.task, outline.move.step)]
  var lines: List<Line> = [line]
  for at, part in outline.parts {
    invariant lines.map(it => route_of(it.trail))
      == [route_of(above.trail)]
        + outline.parts[..at].flat_map(it => routes_in(it, route_of(trail)))
    invariant lines.first() == line and are_traced(lines, above.trail)

    depth = above.depth + if is_indented(outline.move.step, at, part.move.step) { 1 } else { 0 }
    under = lay_out(
      part,
      Above { depth, known: line.variables(), settled: copy settled, basis, trail },
      answers,
    )

    proof stays_traced(lines, under, above.trail)
    lines += under
  }

  lines
}

fn line_for(outline: Outline, above: Above, answers: Answers) -> Line {
  proved require above.basis.bytes == transcript(above.trail)
  claim result.task == outline.task and result.step == outline.move.step
  claim result.trail == above.trail and is_answered_from(result, answers)

  (task, step) = (outline.task, outline.move.step)
  phrase = phrase_for(task, step)
  words = text_of(phrase)
  gap = gap_for(task, step, above.basis + words, answers)
  later = outline.parts.flat_map(part => names_under(part)) + counted_under(task, step)
  Line {
    task,
    step,
    depth: above.depth,
    phrase,
    words,
    gap,
    earlier: above.known,
    later,
    settled: above.settled,
    trail: above.trail,
  }
}

// A chosen value's own limit isn't here, since it has still to be checked.
fn settled_by(line: Line) -> List<Phrase> {
  match line.step {
    :fix(name, variable) | :obtain(name, variable, _) if variable.binder.is_restricted() => {
      [requirement(variable.shown(line.task.scope + [name]))]
    }
    :choose(name, _, _) if line.gap?.status is some(:filled(value)) => [math("{name} = {value}")]
    else => []
  }
}

fn names_under(outline: Outline) -> List<Name> {
  step = outline.move.step
  own: List<Name> = if step is :begin(opening) and opening.heading is :base(name, _) {
    [name]
  } else {
    step.new_names()
  }

  own + outline.parts.flat_map(part => names_under(part))
}

// The letters that are counted inside the goal that a value is chosen for.
fn counted_under(task: Task, step: Step) -> List<Name> {
  if step is not :choose(_, _, none) { return [] }
  goal = shown_goal(task) else return []
  inner_names(goal).filter(name => not task.scope.has(name))
}

fn introduced_by(step: Step) -> List<Known> {
  match step {
    :fix(name, _) => [Known { name, role: :arbitrary }]
    :choose(name, _, _) => [Known { name, role: :chosen }]
    :obtain(name, _, _) => [Known { name, role: :obtained }]
    else => []
  }
}

// Indenting shows how far a variable or an assumption reaches. A run of "Let" lines shares one
// level.
fn is_indented(step: Step, at: Int, next: Step) -> Bool {
  match step {
    :fix(_, _) => next is not :fix(_, _)
    :begin(opening) => opening.heading != :consequence
    :argue(:apply(_)) => at == 0
    else => false
  }
}
