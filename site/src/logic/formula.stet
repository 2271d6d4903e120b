// The structure of a mathematical statement, and its negation. Only the logic is taken apart. The
// mathematics inside it stays as the person's own words.

import json { Json }

part saving

pub type Name = Text
pub type Quantifier = universal | existential
pub type Connective = both | either | implies | equivalent

// In "for every real number ε > 0", the name is "ε", the kind "real number" and the limit "> 0".
pub data Binder {
  name: Name,
  kind: Text = "",
  limit: Text = "",
  // The page wrote this "there exists" out from a definition.
  is_defined: Bool = false,
  // The j that strong induction shows in place of the name.
  letter: Name = "",
  // This marks one quantifier in a trial copy of a claim, to find where it turns up in the outline.
  is_sought: Bool = false,
}

// The person's own claim never has either of these.
pub Binder is Json {
  skip letter
  skip is_sought
}

// Where a plain statement's opposite came from, which decides what may change it.
pub type Origin =
  | suggested      // The page wrote it, and it stays until the statement is answered again.
  | follows_kinds  // The page chooses between "odd" and "not even" again after each change.
  | typed          // The person wrote it, and only they can change it.

// A statement with no logic left in it. `opposite` is how its negation reads, or is empty if
// there's nothing better to say than that it's false.
pub data Plain { text: Text, opposite: Text = "", origin: Origin = :suggested }

pub type Formula =
  | unread(Text)  // These words haven't been taken apart yet.
  | plain(Plain)
  | denied(Formula)
  | joined(Connective, Formula, Formula)
  | quantified(Quantifier, Binder, Formula)

pub fn Binder.is_restricted(self) -> Bool { @kind != "" or @limit != "" }

// The name that the variable is shown with, unless that's taken.
pub fn Binder.wanted_name(self) -> Str {
  if @letter == "" { @name } else { @letter }
}

pub table flipped(quantifier: Quantifier) -> Quantifier {
  :universal   => :existential
  :existential => :universal
}

// Pushes a "not" inward, past every quantifier and connective that it meets.
pub fn Formula.negated(self) -> Formula {
  // Putting "not" in front would be true too, but no help. truth.stet proves what the result means.
  claim if self is :quantified(before, _, _) {
    result is :quantified(after, _, _) and after != before
  }

  claim if self is :joined(:both | :equivalent, _, _) { result is :joined(:either, _, _) }
  claim if self is :joined(:either | :implies, _, _) { result is :joined(:both, _, _) }

  match self {
    :unread(_) | :plain(_) => :denied(self)
    :denied(inner) => inner
    :joined(:both, a, b) => :joined(:either, a.negated(), b.negated())
    :joined(:either, a, b) => :joined(:both, a.negated(), b.negated())
    :joined(:implies, a, b) => :joined(:both, a, b.negated())
    :joined(:equivalent, a, b) => {
      :joined(:either, :joined(:both, a, b.negated()), :joined(:both, a.negated(), b))
    }
    :quantified(quantifier, binder, body) => {
      :quantified(flipped(quantifier), binder, body.negated())
    }
  }
}

// The same statement, with no "not" on the outside of a quantifier or a connective.
pub fn Formula.opened(self) -> Formula {
  match self {
    :denied(:denied(inner)) => inner.opened()
    :denied(inner) => inner.negated()
    else => self
  }
}

// The links of a chain such as "A and B and C". Any other formula is a chain of one.
pub fn Formula.links(self, connective: Connective) -> List<Formula> {
  match @opened() {
    :joined(found, a, b) if found == connective => a.links(connective) + b.links(connective)
    other => [other]
  }
}
