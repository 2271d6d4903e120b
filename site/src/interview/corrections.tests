// These answer the question about a shape, in any order, on generated claims.
import json { Json }
import ../logic/formula { Binder, Connective, Quantifier }
import ../reading/opposites { opposite_of }
import ./drafts { Draft, taken_apart }
import ./inquiry { Inquiry, with_every_suggestion }
import ./mistakes { Mistake }
import ./proof { Proof }

fn asked(proof: Proof, path: Path) -> Inquiry {
  proof.inquiry_at(path) else panic("there's no such layer")
}

fn form_at(proof: Proof, path: Path) -> Draft { asked(proof, path).first_draft() }

fn answer(edit proof: Proof, path: Path, draft: Draft) {
  proof.set_claim(asked(proof, path).answered(draft))
}

fn guess_the_rest(edit proof: Proof) {
  proof.set_claim(with_every_suggestion(proof.claimed, proof.corrections))
}

fn type_opposite(edit proof: Proof, path: Path, opposite: Text) {
  answer(edit proof, path, Draft { ..form_at(proof, path), opposite })
}

fn retype(edit proof: Proof, path: Path, first: Text) {
  answer(edit proof, path, Draft { ..form_at(proof, path), first })
}

fn plains_in(proof: Proof) -> List<Plain> {
  layers_of(proof.claimed.formula)
    .filter_map(layer => if layer.formula is :plain(plain) { some(plain) } else { none })
}

fn opposites_in(proof: Proof) -> List<Text> { plains_in(proof).map(plain => plain.opposite) }

// # stands for a number that no other statement has. The page would take the last two apart.
table Wording | text: Str {
  signed      | "H ≤ #G"
  parity      | "n + # is even"
  lumped      | "x > # or y > #"
  symbolic    | "P(#) ∧ Q"
}

type Sketch =
  | statement(Wording, is_typed: Bool)
  | denied(Sketch)
  | joined(Connective, Sketch, Sketch)
  | quantified(Quantifier, Sketch)

fn drawn(sketch: Sketch, edit count: Int, depth: Int = 0) -> Formula {
  count += 1
  number = count
  match sketch {
    :statement(wording, is_typed) => {
      text = wording.text.replace("#", "{number}")
      :plain(Plain {
        text,
        opposite: if is_typed { "T({number})" } else { opposite_of(text) },
        origin: if is_typed { :typed } else { :suggested },
      })
    }
    _ if depth == 4 => drawn(:statement(:signed, true), edit count)
    :denied(inner) => :denied(drawn(inner, edit count, depth + 1))
    :joined(connective, a, b) => {
      left = drawn(a, edit count, depth + 1)
      :joined(connective, left, drawn(b, edit count, depth + 1))
    }
    :quantified(quantifier, body) => {
      binder = Binder { name: "{"stuv".char_list()[depth]}", kind: "integer" }
      :quantified(quantifier, binder, drawn(body, edit count, depth + 1))
    }
  }
}

// # stands for the words that were there.
table Change | text: Str {
  before     | "R and (#)"
  after      | "(#) or R"
  assumed    | "if R, then #"
}

data Saved { proof: Proof }
Saved is Json

type Step = change(layer: u8, Change) | answer_one | guess_the_rest | reload
type Steps = List<Step> where it.size <= 6

fn take_step(edit proof: Proof, step: Step) {
  match step {
    :change(layer, change) => {
      layers =
        layers_of(proof.claimed.formula).filter(it => it.formula is not :plain(_) | :unread(_))
      path = copy (layers.get(Int(layer) % max(layers.size, 1)) else return).path
      retype(edit proof, path, change.text.replace("#", form_at(proof, path).first))
    }
    :answer_one => if proof.claimed.first_unread() is some(path) {
      answer(edit proof, path, form_at(proof, path))
    }
    :guess_the_rest => guess_the_rest(edit proof)
    :reload => proof = json.decode<Saved>(json.encode(Saved { proof })).proof
  }
}

test "every typed opposite outlasts any edits around its statement, and no other statement gets one" (
  sketch: Sketch,
  first: Change,
  steps: Steps,
) {
  var count = 0
  formula = Formula.quantified(:universal, Binder { name: "w" }, drawn(sketch, edit count))
  var proof = Proof { claimed: Claim.from_stand_in(formula) else return }
  typed = plains_in(proof).filter(plain => plain.origin == :typed)
  for step in [Step.change(0, first)] + steps + [Step.guess_the_rest] {
    // An edit that makes the claim too large is refused.
    take_step(edit proof, step) catch Mistake(_) {}
  }

  if proof.claimed.first_unread() is not none { return }

  // A denied statement is shown as its opposite, so it's read back with the two the other way
  // round.
  found = plains_in(proof).filter(plain => plain.origin == :typed)
  expect found.map(it => [it.text, it.opposite].sorted())
    == typed.map(it => [it.text, it.opposite].sorted())
}

test "statements that read alike each keep their own typed opposite" {
  (left, right) = each(("A", "B"), ("A", ""), ("", "B"))
  var proof = Proof { claimed: taken_apart("for all x, (P or P) and Q") }
  type_opposite(edit proof, [0, 0, 0], left)
  type_opposite(edit proof, [0, 0, 1], right)
  retype(edit proof, [], "(P or P) and R")
  if each(false, true) {
    guess_the_rest(edit proof)
  } else {
    while proof.claimed.first_unread() is not none { take_step(edit proof, :answer_one) }
  }

  expect opposites_in(proof) == [left, right, ""]
}

test "the opposites of statements that read alike keep their order when they move" {
  var proof = Proof { claimed: taken_apart("for all x, P or P") }
  type_opposite(edit proof, [0, 0], "A")
  type_opposite(edit proof, [0, 1], "B")
  retype(edit proof, [], "if Q, then P or P")
  guess_the_rest(edit proof)
  expect opposites_in(proof) == ["", "A", "B"]
}

test "a statement keeps its opposite when it moves to the place of a later twin that had none" {
  var proof = Proof { claimed: taken_apart("for all x, P and P and Q") }
  type_opposite(edit proof, [0, 0], "A")
  retype(edit proof, [], "R and P and P and Q")
  guess_the_rest(edit proof)
  expect opposites_in(proof)[..2] == ["", "A"]
}

test "a statement keeps its opposite when it's all that's left of a layer" {
  var proof = Proof { claimed: taken_apart("if H <= G, then P") }
  type_opposite(edit proof, [0], "A")
  answer(edit proof, [], Draft { shape: :plain, first: "H <= G" })
  expect opposites_in(proof) == ["A"]
}

test "a statement gets its opposite back after being a part of a larger plain statement" {
  var proof = Proof { claimed: taken_apart("for all x, if H <= G, then P") }
  type_opposite(edit proof, [0, 0], "A")
  retype(edit proof, [], "in any group, if H ≤ G, then P")
  guess_the_rest(edit proof)
  answer(edit proof, [0], Draft { shape: :implies, first: "H <= G", second: "P" })
  guess_the_rest(edit proof)
  expect opposites_in(proof) == ["A", ""]
}

test "an opposite that was cleared doesn't come back" {
  var proof = Proof { claimed: taken_apart("for all x, H <= G") }
  type_opposite(edit proof, [0], "A")
  retype(edit proof, [], "H ≤ G and P")
  guess_the_rest(edit proof)
  type_opposite(edit proof, [0, 0], "")
  retype(edit proof, [], "H ≤ G")
  guess_the_rest(edit proof)
  expect opposites_in(proof) == ["H > G"]
}

test "an opposite that was typed before the page marked such opposites outlasts an edit" {
  older = Formula.plain(Plain { text: "H ≤ G", opposite: "A" })
  var proof = Proof {
    claimed: Claim.from_stand_in(:quantified(:universal, Binder { name: "x" }, older))
      else panic("it's refused"),
  }

  retype(edit proof, [], "H ≤ G and P")
  guess_the_rest(edit proof)
  expect opposites_in(proof) == ["A", ""]
}
