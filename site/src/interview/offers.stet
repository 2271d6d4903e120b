// The approaches that are open at a task. What each one starts from and aims for is read off the
// move itself, so an offer can't promise one thing and write another.
import ../logic/formula { Formula, Name, Plain }
import ../notation/tidy { tidy }
import ../outline/moves { Approach, advance }
import ../outline/phrasing { shown_goal }
import ../outline/task { Task }
import ../logic/wording { sentence }
import ../notation/counts { loose_names }
import ../reading/opposites { opposite_of }
import ./ease { ease_of }
import ./mistakes { Mistake }

// There's a fact in `starts` for each case, and `aim` is none if it's a contradiction. Only
// an induction has `bases` or a `warning`.
pub data Offer {
  approach: Approach,
  title: Text,
  bases: List<Formula> = [],
  starts: List<Formula>,
  aim: Formula?,
  remark: Text,
  warning: Text = "",
  score: Int,
}

pub fn offers_for(task: Task) -> List<Offer> {
  var offers: List<Offer> = if is_conditional(task) {
    [assuming(task, :direct), assuming(task, :contrapositive)]
  } else {
    [head_on(task)]
  }

  ready = ready_for_cases(task)
  for at, fact in ready.facts {
    if fact.formula is :joined(:either, _, _) { offers.push(by_cases(ready, at)) }
  }

  for at, fact in task.facts {
    if fact.formula is :quantified(:universal, _, _) | :joined(:implies, _, _) {
      offers.push(applying(task, at))
    }
  }

  if task.goal is :show(_) { offers.push(by_contradiction(task)) }
  offers
}

// The offer whose facts look easiest. It's none if there's nothing to go on.
pub fn suggested(offers: [Offer]) -> Approach? {
  best = try offers.map(offer => offer.score).max()
  if best == 0 { return none }
  offers.first_where(offer => offer.score == best)?.approach
}

pub fn is_conditional(task: Task) -> Bool {
  shown_goal(task) is some(:joined(:implies | :either, _, _))
}

// The task as it stands once its hypotheses are assumed, which is where any cases would begin.
pub fn ready_for_cases(task: Task) -> Task {
  // Any split has the hypotheses assumed first, so it doesn't matter which is asked for.
  move = advance(task, :split(0))
  if move.step is :begin(_) | :obtain(_, _, _) { ready_for_cases(move.next[0]) } else { task }
}

// Turns the cases that the person typed into an approach. Blank ones are left out.
pub fn own_cases(typed: [Text], task: Task) -> Approach fails Mistake {
  texts = typed.map(text => tidy(text)).filter(text => text != "")
  if texts.size < 2 {
    fail Mistake { advice: "Write at least two cases, such as “x ≥ 0” and “x < 0”." }
  }

  scope = ready_for_cases(task).scope
  if texts.flat_map(text => loose_names(text)).first_where(name => not scope.has(name))
      is some(name) {
    fail Mistake {
      advice: "The cases can’t mention {name}, which hasn’t been introduced at this point.",
    }
  }

  :cases(any_of(texts))
}

// The cases that an approach has, as they'd be typed.
pub fn typed_cases(approach: Approach?) -> List<Text> {
  if approach is some(:cases(formula)) {
    formula.links(:either).map(link => sentence(link))
  } else {
    ["", ""]
  }
}

fn any_of(texts: [Text]) -> Formula {
  first = Formula.plain(Plain { text: texts[0], opposite: opposite_of(texts[0]) })
  if texts.size == 1 { first } else { :joined(:either, first, any_of(texts[1..])) }
}

pub fn premises(tasks: [Task]) -> List<Formula> {
  tasks.filter_map(task => (try task.opening?.premise).shown(task.scope))
}

fn assuming(task: Task, approach: Approach) -> Offer {
  next = advance(task, copy approach).next
  starts = premises(next)
  ease = ease_of(starts[0])
  is_either = shown_goal(task) is some(:joined(:either, _, _))
  title = match (is_either, approach == :direct) {
    (true, true) => "Rule out the first side"
    (true, false) => "Rule out the other side"
    (false, true) => "Direct"
    (false, false) => "Contrapositive"
  }

  Offer {
    approach,
    title,
    starts,
    aim: shown_goal(next[0]),
    remark: ease.remark,
    score: ease.score,
  }
}

fn head_on(task: Task) -> Offer {
  remark = "Work from the definitions, and whatever you’ve already assumed."
  Offer { approach: :direct, title: "Direct", starts: [], aim: shown_goal(task), remark, score: 0 }
}

// The cases are only as easy as the hardest of them.
fn by_cases(task: Task, at: Size) -> Offer {
  starts = premises(advance(task, :split(at)).next)
  Offer {
    approach: :split(at),
    title: "Case by case",
    starts,
    aim: shown_goal(task),
    remark: "Each case gives you one definite fact, but you need an argument for each.",
    score: starts.map(fact => ease_of(fact).score + 1).min() else 0,
  }
}

fn applying(task: Task, at: Size) -> Offer {
  fact = task.facts[at].shown(task.scope)
  remark = if fact is :quantified(_, binder, _) {
    "You pick the {binder.name} to use it on, and get what it says about that one."
  } else {
    "Show its hypothesis, and you get its conclusion."
  }

  Offer {
    approach: :apply(at),
    title: "Use a fact",
    starts: [fact],
    aim: shown_goal(task),
    remark,
    score: 0,
  }
}

// It's the natural way to prove a negative, and otherwise a last resort.
fn by_contradiction(task: Task) -> Offer {
  is_negative =
    not is_conditional(task) and shown_goal(task).map(it => ease_of(it)) is some(:negative)
  Offer {
    approach: :contradiction,
    title: "Contradiction",
    starts: premises(advance(task, :contradiction).next),
    aim: none,
    remark: if is_negative {
      "The goal says what isn’t so, and its opposite gives you something to work with."
    } else {
      "You get the most to assume, but no target to aim for."
    },
    score: if is_negative { 3 } else { 0 },
  }
}
