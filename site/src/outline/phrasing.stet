// The sentence that each move is written as.
import ../logic/formula { Binder, Formula, Name }
import ../logic/wording { Phrase, Span, capitalized, label, math, one, prose, requirement, worded }
import ../notation/numbers { Number }
import ../reading/ranges { needs_naturals }
import ./moves { Approach, Induction, Step }
import ./task { Opening, Statement, Task }

pub fn phrase_for(task: Task, step: Step) -> Phrase {
  // What a line asks for or assumes is put just as showing.stet and grammar.stet take it to be.
  claim if step is :gap | :undecided and task.goal is :show(goal) | :covers(goal) {
    ends_by_saying(result, goal.shown(task.scope))
  }

  claim if step is :begin(opening)
      and opening.heading is :assumption | :consequence | :case(_)
      and opening.premise is some(premise) {
    ends_by_saying(result, premise.shown(task.scope))
  }

  inside = task.scope + step.new_names()
  words = match step {
    :gap | :undecided => asked_for(task)
    :begin(opening) => opened_with(task, opening)
    :argue(approach) => argued(task, approach)
    :fix(_, variable) => fixed(variable.shown(inside))
    :obtain(_, variable, such_that) => {
      prose("Take ")
        + one(variable.shown(inside))
        + prose(" such that ")
        + stated(such_that, inside)
    }
    :choose(_, variable, none) => prose("Choose ") + one(variable.shown(inside))
    :choose(_, variable, some(at)) => {
      fact = stated(task.facts[at], task.scope)
      prose("To use the fact that ") + fact + prose(", choose ") + one(variable.shown(inside))
    }
  }

  words + prose(".")
}

spec fn ends_by_saying(phrase: [Span], formula: Formula) -> Bool {
  said = worded(formula)
  start = phrase.size - 1 - said.size
  start >= 0 and phrase[start..phrase.size - 1] == said
}

pub fn stated(statement: Statement, scope: [Name]) -> Phrase { worded(statement.shown(scope)) }

// This is none if the goal isn't a part of the claim.
pub fn shown_goal(task: Task) -> Formula? {
  :show(goal) = task.goal else return none
  goal.shown(task.scope)
}

fn asked_for(task: Task) -> Phrase {
  match task.goal {
    :show(goal) => prose("Show that ") + stated(goal, task.scope)
    :in_range(variable) => prose("Check that ") + requirement(variable.shown(task.scope))
    :covers(cases) => prose("Check that no case is missing: ") + stated(cases, task.scope)
    :step(_) => panic("a step is never a gap")
    :contradiction => prose("Reach a contradiction")
  }
}

fn opened_with(task: Task, opening: Opening) -> Phrase {
  premise = opening.premise.map(it => stated(it, task.scope)) else []
  goal = shown_goal(task).map(it => capitalized(worded(it))) else []
  match opening.heading {
    :assumption => prose("Assume that ") + premise
    :consequence => prose("It follows that ") + premise
    :case(number) => label("Case {number}. ") + prose("Assume that ") + premise
    :part(number) => label("Part {number}. ") + goal
    :forward => label("(⇒) ") + goal
    :backward => label("(⇐) ") + goal
    :base(name, number) => {
      label("Base case ") + math("({name} = {Number.whole(number).text()})") + prose(". ") + goal
    }
    :step => label("Inductive step")
  }
}

fn argued(task: Task, approach: Approach) -> Phrase {
  match (approach, shown_goal(task)) {
    (:direct, some(:joined(:both, _, _))) => prose("Prove each part in turn")
    (:direct, some(:joined(:equivalent, _, _))) => prose("Prove both directions")
    (:direct, some(:joined(:either, _, _))) =>
      prose("If the first side holds we’re done, so suppose not")
    (:direct, _) => prose("Argue directly")
    (:contrapositive, some(:joined(:implies, a, b))) => {
      prose("Prove the contrapositive: ") + worded(:joined(:implies, b.negated(), a.negated()))
    }
    (:contrapositive, _) => prose("If the other side holds we’re done, so suppose not")
    (:contradiction, _) => prose("Argue by contradiction")
    (:split(at), _) => prose("Split into cases, since ") + stated(task.facts[at], task.scope)
    (:cases(_), _) => prose("Split into cases")
    (:apply(at), _) => prose("Use the fact that ") + stated(task.facts[at], task.scope)
    (:induction(induction), _) => inducted(task, induction)
  }
}

fn inducted(task: Task, induction: Induction) -> Phrase {
  binder = task.universal() else panic("induction is about a for-every")
  words = prose("Use {if induction.is_strong { "strong " } else { "" }}induction on ")
    + math(task.name_for(binder))
  if task.naturals is some(naturals) and needs_naturals(binder) {
    return words + prose(", where the natural numbers start at {Int(naturals)}")
  }

  words
}

// A limit such as "> 0" follows the name, and one such as "with x² < 2" follows the kind.
fn fixed(binder: Binder) -> Phrase {
  is_wordy = binder.limit.get(0) is some('a'..='z') and not binder.limit.starts_with("in ")
  if is_wordy {
    kind = if binder.kind == "" { "object" } else { binder.kind }
    return prose("Let ")
      + math(binder.name)
      + prose(" be an arbitrary ")
      + math("{kind} {binder.limit}")
  }

  subject = prose("Let ") + math("{binder.name} {binder.limit}".trim())
  if binder.kind == "" { return subject + prose(" be arbitrary") }
  subject + prose(" be an arbitrary ") + math(binder.kind)
}
