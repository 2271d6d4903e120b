part of formula

// A formula is saved as a flat list, with each node after its parts, since JSON can't nest deeply.
pub type Node =
  | unread(Text)
  | plain(Plain)
  | denied
  | joined(Connective)
  | quantified(Quantifier, Binder)

pub Formula is StandIn {
  fn stand_in(self) -> List<Node> { nodes_of(self) }

  fn from_stand_in(take nodes: List<Node>) -> Formula? {
    var stack = List<Formula>()
    for node in take nodes {
      built: Formula = match take node {
        :unread(words) => :unread(words)
        :plain(plain) => :plain(plain)
        :denied => :denied(try stack.pop())
        :joined(connective) => {
          right = try stack.pop()
          :joined(connective, try stack.pop(), right)
        }
        :quantified(quantifier, binder) => :quantified(quantifier, binder, try stack.pop())
      }

      stack.push(built)
    }

    if stack.size == 1 { stack.pop() } else { none }
  }
}

fn nodes_of(formula: Formula) -> List<Node> {
  match formula {
    :unread(words) => [:unread(words)]
    :plain(plain) => [:plain(plain)]
    :denied(inner) => nodes_of(inner) + [Node.denied]
    :joined(connective, a, b) => nodes_of(a) + nodes_of(b) + [Node.joined(connective)]
    :quantified(quantifier, binder, body) => nodes_of(body) + [Node.quantified(quantifier, binder)]
  }
}

// An opposite's origin is saved as two flags, since that's how people's proofs already have it.
pub data SavedPlain {
  text: Text,
  opposite: Text = "",
  is_typed: Bool = false,
  follows_kinds: Bool = false,
}

pub Plain is StandIn {
  fn stand_in(self) -> SavedPlain {
    SavedPlain {
      text: @text,
      opposite: @opposite,
      is_typed: @origin == :typed,
      follows_kinds: @origin == :follows_kinds,
    }
  }

  fn from_stand_in(take saved: SavedPlain) -> Plain? {
    origin = origin_of(saved.is_typed, saved.follows_kinds)
    Plain { text: take saved.text, opposite: take saved.opposite, origin }
  }
}

table origin_of(is_typed: Bool, follows_kinds: Bool) -> Origin {
  true  | _     => :typed
  false | true  => :follows_kinds
  false | false => :suggested
}
