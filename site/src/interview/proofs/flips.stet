part of flips

// Proves that the steps on the Negation tab are each right, and add up to the negation above them.
import ../../logic/formula { Connective }
import ../../logic/truth { Value, World, holds, negation_is_opposite }

pub proof fn steps_make_the_negation<W: World>(world: W, formula: Formula, values: [Value]) {
  require flips(formula) returns _

  spec steps = flips(formula)
  claim every step in steps {
    holds(world, step.after, values) == not holds(world, step.before, values)
  }

  // No step is missing, spare or out of order.
  claim followed(formula, steps) is some((found, rest))
    and rest.is_empty()
    and found == formula.negated()

  prove every step in steps {
    holds(world, step.after, values) == not holds(world, step.before, values)
  } by {
    negation_is_opposite(world, step.before, values)
  }

  steps_are_followed(formula, [])
}

// A step's letter, the part that it stands for, and what the later steps make of "not" that part.
spec data Letter { letter: Formula, part: Formula, negation: Formula }

// Negates a formula as a reader would, by the steps alone. The first has to fit its outer layer,
// and each "not A" that it leaves is worked out by the steps that come next. Returns the result,
// and the steps that are left.
spec fn followed(formula: Formula, steps: [Flip]) -> (Formula, [Flip])? {
  decreases steps.size
  claim if result is some((_, rest)) { rest.size < steps.size }

  step = try steps.first()
  match formula {
    :unread(_) | :plain(_) => if step.before == formula { (step.after, steps[1..]) } else { none }
    :denied(inner) => {
      :denied(a) = step.before else return none
      if step.after == a { (inner, steps[1..]) } else { none }
    }
    :quantified(quantifier, binder, body) => {
      :quantified(found, bound, a) = step.before else return none
      if found != quantifier or bound != binder or not denies(step.after, a) { return none }
      (negation, rest) = try followed(body, steps[1..])
      letter = Letter { letter: a, part: body, negation }
      (filled_in(step.after, letter, letter), rest)
    }
    :joined(connective, left, right) => {
      :joined(found, a, b) = step.before else return none
      if found != connective or a == b or not denies(step.after, b) { return none }
      (not_left, later) = if denies(step.after, a) {
        try followed(left, steps[1..])
      } else {
        (left, steps[1..])
      }

      (not_right, rest) = try followed(right, later)
      first = Letter { letter: a, part: left, negation: not_left }
      (filled_in(step.after, first, Letter { letter: b, part: right, negation: not_right }), rest)
    }
  }
}

spec fn denies(pattern: Formula, letter: Formula) -> Bool {
  match pattern {
    :unread(_) | :plain(_) => false
    :denied(inner) => inner == letter
    :joined(_, a, b) => denies(a, letter) or denies(b, letter)
    :quantified(_, _, body) => denies(body, letter)
  }
}

spec fn filled_in(pattern: Formula, a: Letter, b: Letter) -> Formula {
  match pattern {
    :joined(connective, left, right) => {
      :joined(connective, filled_in(left, a, b), filled_in(right, a, b))
    }
    :quantified(quantifier, binder, body) => :quantified(quantifier, binder, filled_in(body, a, b))
    :denied(inner) if inner == a.letter => a.negation
    :denied(inner) if inner == b.letter => b.negation
    _ if pattern == a.letter => a.part
    _ if pattern == b.letter => b.part
    else => pattern
  }
}

proof fn steps_are_followed(formula: Formula, rest: [Flip]) {
  require flips(formula) returns _
  claim followed(formula, flips(formula) + rest) == some((formula.negated(), rest))

  unfold Formula.negated
  if formula is :quantified(_, _, body) {
    prove (flips(formula) + rest)[1..] == flips(body) + rest
    steps_are_followed(body, rest)
  }

  if formula is :joined(connective, a, b) {
    connective_is_flipped(connective, a, b)
    prove (flips(formula) + rest)[0].before == outer_layer(formula)
    steps_are_followed(b, rest)
    if connective == :implies {
      prove (flips(formula) + rest)[1..] == flips(b) + rest
    } else {
      prove (flips(formula) + rest)[1..] == flips(a) + (flips(b) + rest)
      steps_are_followed(a, flips(b) + rest)
    }
  }
}

proof fn connective_is_flipped(connective: Connective, left: Formula, right: Formula) {
  spec whole = Formula.joined(connective, left, right)
  spec after = outer_layer(whole).negated()
  claim outer_layer(whole) is :joined(found, a, b)
    and found == connective
    and a != b
    and denies(after, b)
    and denies(after, a) == (connective != :implies)
    and filled_in(
      after,
      Letter {
        letter: a,
        part: left,
        negation: if connective == :implies { left } else { left.negated() },
      },
      Letter { letter: b, part: right, negation: right.negated() },
    ) == whole.negated()

  unfold Formula.negated
}
