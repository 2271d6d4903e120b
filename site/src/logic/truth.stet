// What it means for a formula to be true. Nothing here runs: it's the standard that the page's
// logic is proved against.
import ./formula { Binder, Formula, Name }

// An object is an integer, or something else that's numbered. The prover needs there to be finitely
// many, so both stop at 64 bits.
pub type Object = integer(Int) | other(Int)

// A variable, and the object that it stands for.
pub data Value { name: Name, object: Object }

// A World decides the mathematics. The proofs hold for every World, so they don't depend on what
// anyone's words mean. `values` has the enclosing variables, outermost first.
pub trait World {
  spec is_true(self, words: Str, values: [Value]) -> Bool

  // Whether the binder's variable is of its kind, and within its limit.
  spec is_in_range(self, binder: Binder, values: [Value]) -> Bool
}

pub spec fn is_from(x: Object, first: Int) -> Bool { x is :integer(n) and n >= first }

pub spec fn is_between(x: Object, first: Int, last: Int) -> Bool {
  x is :integer(n) and first <= n <= last
}

// One more than an integer. The largest integer, and any other object, stays as it is.
pub spec fn successor(object: Object) -> Object {
  if object is :integer(n) and n < Int.max_value() { :integer(n + 1) } else { object }
}

pub spec fn standing_for(binder: Binder, object: Object) -> Value {
  Value { name: binder.name, object }
}

pub spec fn admits<W: World>(world: W, binder: Binder, values: [Value]) -> Bool {
  (binder.kind == "" and binder.limit == "") or world.is_in_range(binder, values)
}

pub spec fn holds<W: World>(world: W, formula: Formula, values: [Value]) -> Bool {
  match formula {
    :unread(words) => world.is_true(words, values)
    :plain(plain) => world.is_true(plain.text, values)
    :denied(inner) => not holds(world, inner, values)
    :joined(:both, a, b) => holds(world, a, values) and holds(world, b, values)
    :joined(:either, a, b) => holds(world, a, values) or holds(world, b, values)
    :joined(:implies, a, b) => not holds(world, a, values) or holds(world, b, values)
    :joined(:equivalent, a, b) => holds(world, a, values) == holds(world, b, values)
    :quantified(:universal, binder, body) => every x: Object {
      if admits(world, binder, values + [standing_for(binder, x)]) {
        holds(world, body, values + [standing_for(binder, x)])
      }
    }
    :quantified(:existential, binder, body) => any x: Object {
      admits(world, binder, values + [standing_for(binder, x)])
        and holds(world, body, values + [standing_for(binder, x)])
    }
  }
}

// A negation is true exactly when the original is false.
pub proof fn negation_is_opposite<W: World>(world: W, formula: Formula, values: [Value]) {
  claim holds(world, formula.negated(), values) == not holds(world, formula, values)

  unfold Formula.negated
  if formula is :joined(_, a, b) {
    negation_is_opposite(world, a, values)
    negation_is_opposite(world, b, values)
  }

  if formula is :quantified(_, binder, body) {
    prove every x: Object {
      holds(world, body.negated(), values + [standing_for(binder, x)])
        == not holds(world, body, values + [standing_for(binder, x)])
    } by {
      negation_is_opposite(world, body, values + [standing_for(binder, x)])
    }
  }
}

pub proof fn opening_changes_nothing<W: World>(world: W, formula: Formula, values: [Value]) {
  claim holds(world, formula.opened(), values) == holds(world, formula, values)

  unfold Formula.opened
  if formula is :denied(inner) {
    negation_is_opposite(world, inner, values)
    if inner is :denied(core) { opening_changes_nothing(world, core, values) }
  }
}

// A chain of "and" is true when all of its links are, and a chain of "or" when any is.
pub proof fn links_make_the_chain<W: World>(world: W, formula: Formula, values: [Value]) {
  decreases layers(formula)
  claim holds(world, formula, values)
    == every link in formula.links(:both) { holds(world, link, values) }
  claim holds(world, formula, values)
    == any link in formula.links(:either) { holds(world, link, values) }

  unfold Formula.links
  opening_changes_nothing(world, formula, values)
  opening_adds_no_layers(formula)
  if formula.opened() is :joined(_, a, b) {
    links_make_the_chain(world, a, values)
    links_make_the_chain(world, b, values)
  }
}

// A measure for induction, which a negation never raises.
spec fn layers(formula: Formula) -> Int {
  claim result >= 0

  match formula {
    :unread(_) | :plain(_) => 0
    :denied(inner) => layers(inner)
    :joined(:equivalent, a, b) => 2 + max(layers(a), layers(b))
    :joined(_, a, b) => 1 + max(layers(a), layers(b))
    :quantified(_, _, _) => 0
  }
}

proof fn negation_adds_no_layers(formula: Formula) {
  claim layers(formula.negated()) <= layers(formula)

  unfold Formula.negated
  if formula is :joined(_, a, b) {
    negation_adds_no_layers(a)
    negation_adds_no_layers(b)
  }
}

proof fn opening_adds_no_layers(formula: Formula) {
  claim layers(formula.opened()) <= layers(formula)

  unfold Formula.opened
  if formula is :denied(inner) {
    negation_adds_no_layers(inner)
    if inner is :denied(core) { opening_adds_no_layers(core) }
  }
}
