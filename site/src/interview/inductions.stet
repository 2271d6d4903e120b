// The inductions that are open at a line: one for each arbitrary integer above it.
import ../logic/formula { Binder, Formula, Name }
import ../logic/wording { described, sentence, text_of }
import ../notation/glyphs { glyphs }
import ../notation/numbers { has_dots, opener_of, units }
import ../outline/lines { Line }
import ../outline/moves { Induction, advance }
import ../outline/phrasing { shown_goal }
import ../outline/task { Goal, Task }
import ../outline/turns { after_turn, is_within }
import ../reading/ranges { Naturals, as_integers, first_of, needs_naturals }
import ./offers { Offer, premises }

// A "for every" that induction could prove. `task` is where it's the goal. If `changes_claim`, then
// the claim has still to be given the binder that's here.
pub data Candidate { task: Task, binder: Binder, changes_claim: Bool }

pub fn candidates_at(lines: [Line], place: Str) -> List<Candidate> {
  lines.filter_map(line => {
    is_above = line.step is :fix(_, _) and is_within(place, after_turn(line.task.place, :variable))
    is_here = line.task.place == place and line.step is not :begin(_) | :obtain(_, _, _)
    if not is_above and not is_here { return none }
    candidate_for(line.task, fixed: lines[0].task.scope.size)
  })
}

// `fixed` is how many names of the scope are fixed throughout.
fn candidate_for(task: Task, fixed: Int) -> Candidate? {
  :show(goal) = task.goal else return none
  :quantified(:universal, written, body) = goal.formula.opened() else return none
  if first_of(written, :zero) is not none {
    return Candidate { task, binder: written, changes_claim: false }
  }

  // An N that the claim introduces isn't the natural numbers.
  binder = try as_integers(written)
  set = goal.bindings.last_where(binding => binding.written == "N")
  is_fixed = set?.term is some(:variable(slot)) and slot < fixed
  if binder.limit != written.limit and not is_fixed { return none }

  meant = Goal.show(goal.about(:quantified(:universal, binder, body)))
  Candidate { task: Task { ..task, goal: meant }, binder, changes_claim: true }
}

pub fn Candidate.asks_for_naturals(self) -> Bool {
  @task.naturals is none and needs_naturals(@binder)
}

// It has no base cases while it's unknown where they start. `naturals` is an answer that hasn't
// been saved yet.
pub fn Candidate.offer(self, induction: Induction, naturals: Naturals? = none) -> Offer {
  is_unknown = @asks_for_naturals() and naturals is none
  task = Task { ..@task, naturals: @task.naturals else naturals else :zero }

  // An ordinary step reads the same wherever they start.
  parts = advance(task, :induction(if is_unknown { Induction {} } else { induction })).next
  step = Task { ..parts[parts.size - 1], opening: none }
  inside = advance(step, none).next
  reason = reason_for(shown_goal(task) else panic("a candidate has a goal"))
  Offer {
    approach: :induction(induction),
    title: "Induction on {task.name_for(@binder)}",
    bases: if is_unknown { [] } else { parts.filter_map(part => shown_goal(part)) },
    starts: premises(inside),
    aim: shown_goal(inside[0]),
    remark: reason else "It helps if each case can be built from the ones before it.",
    warning: if @changes_claim {
      "Picking this changes your claim to say “{text_of(described(@binder))}”."
    } else {
      ""
    },
    score: if reason is none { 0 } else { 6 },
  }
}

// What makes induction look easiest, if anything does.
fn reason_for(goal: Formula) -> Text? {
  :quantified(_, binder, body) = goal else return none
  (name, text) = (binder.name, sentence(body))
  sign = match glyphs(text)
      .first_where(it => it.is_name and it.text == name and it.level != :normal)?.level {
    some(:raised) => "{name} is in an exponent"
    some(_) => "{name} is in a subscript"
    none if is_in_factorial(name, text) => "{name} is in a factorial"
    none if has_dots(text) => "The statement has dots"
    none => return none
  }

  "{sign}, so each case is likely to be built from the one before."
}

fn is_in_factorial(name: Name, text: Str) -> Bool {
  all = units(text)
  for at in 1..all.size {
    if all[at] == "!" and all[opener_of(all, at - 1)..at].has(name) { return true }
  }

  false
}
