// Explains a negation, one layer at a time.
import ../logic/formula { Binder, Formula, Plain }
import ../notation/names { fresh_name, names_in }
import ./claims { parts_of }

part proofs/flips

// The negation of `before` is `after`. A and B stand for the parts further in.
pub type Flip {
  pub readonly before: Formula,
  pub readonly after: Formula,
  pub readonly reason: Text,
}
  claim @after == @before.negated()

// The flips that a "not" makes on its way in. It never enters a hypothesis, or another "not".
pub fn flips(formula: Formula) -> List<Flip> {
  before = outer_layer(formula)
  flip = Flip { before, after: before.negated(), reason: reason_for(formula) }
  match formula {
    :unread(_) | :plain(_) | :denied(_) => [flip]
    :quantified(_, _, inner) | :joined(:implies, _, inner) => [flip] + flips(inner)
    :joined(_, a, b) => [flip] + flips(a) + flips(b)
  }
}

fn outer_layer(formula: Formula) -> Formula {
  (a, b) = (Formula.plain(Plain { text: "A" }), Formula.plain(Plain { text: "B" }))
  match formula {
    :unread(_) | :plain(_) => formula
    :denied(_) => :denied(a)
    :joined(connective, _, _) => :joined(connective, a, b)
    :quantified(quantifier, binder, _) => {
      body = fresh_name("A", [binder.name] + names_in(binder.kind) + names_in(binder.limit))
      :quantified(quantifier, binder, :plain(Plain { text: body }))
    }
  }
}

fn reason_for(formula: Formula) -> Text {
  match formula {
    :unread(_) => "This part hasn’t been taken apart yet."
    :plain(_) => "A plain statement becomes its opposite."
    :denied(_) => "Two nots cancel."
    :joined(:both, _, _) => "It’s enough for one part to fail."
    :joined(:either, _, _) => "Both sides have to fail."
    :joined(:implies, _, _) => "The hypothesis stays as it is, and only the conclusion fails."
    :joined(:equivalent, _, _) => "One side holds without the other."
    :quantified(_, binder, _) if binder.limit != "" =>
      "The quantifier flips, but its limit stays as it is."
    :quantified(:universal, _, _) => "One counterexample is enough."
    :quantified(:existential, _, _) => "Every candidate has to fail."
  }
}

test "a step's letter isn't one that its quantifier mentions" {
  for binder in [
    Binder { name: "A" },
    Binder { name: "x", kind: "A-module" },
    Binder { name: "x", limit: "in A" },
  ] {
    first = flips(:quantified(:universal, binder, :unread("P")))[0]
    expect parts_of(first.before) == [Formula.plain(Plain { text: "A₁" })]
  }
}
