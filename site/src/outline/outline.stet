// An outline is the tree of moves that a claim and a plan lead to.
import ../logic/formula { Formula }
import ../reading/ranges { Naturals }
import ./moves { Approach, Move, advance }
import ./task { Task }

// The approach that was picked at each place.
pub type Plan = Map<Text, Approach>

pub type Outline {
  pub readonly task: Task,
  pub readonly approach: Approach?,
  pub readonly move: Move,
  pub readonly parts: List<Outline>,
}
  // Every node follows from its task by a rule, and has a part for each task that the rule leaves.
  claim advance(@task, @approach) returns _, advance(@task, @approach) == @move
  claim @parts.size == @move.next.size
  claim every at, part in @parts { part.task == @move.next[at] }
  // A scope has just the names that were introduced above it, and none is introduced again.
  claim every part in @parts { part.task.scope == @task.scope + @move.step.new_names() }
  claim every name in @move.step.new_names() { not @task.scope.has(name) }

pub fn Outline.of(formula: Formula, plan: Plan, naturals: Naturals? = none) -> Outline {
  claim result.task == Task.for_claim(formula, naturals)

  grow(Task.for_claim(formula, naturals), plan)
}

// Whether the goal at a place is the "for every" whose binder is sought.
pub fn Outline.is_sought_at(self, place: Str) -> Bool {
  (@task.place == place and @task.universal()?.is_sought == true)
    or @parts.any(part => part.is_sought_at(place))
}

fn grow(task: Task, plan: Plan) -> Outline {
  claim result.task == task

  approach = copy plan.get(task.place)
  move = advance(task, approach)
  Outline { task, approach, move, parts: move.next.map(next => grow(next, plan)) }
}
