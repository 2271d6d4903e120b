// A plain model of the rule, which lists each use of a letter with the quantifiers around it. Each
// claim is built from its parts, so the model never reads any words.
import ../logic/formula { Binder, Connective, Formula, Plain, Quantifier }
import ../notation/tidy { tidy }
import ./claims { Claim, Path }
import ./proof { Proof }
import ./questions { question_for }

// With so few letters, they often meet.
type Letter = p | q | r
type Way = bare | applied | indexed

type Sketch =
  | atom(Letter, Way, Letter)
  | denied(Sketch)
  | joined(Connective, Sketch, Sketch)
  | quantified(Quantifier, name: Letter?, limit: Letter?, Sketch)

// `inside` has each "there exists" whose "such that" part the use is in, outermost first.
data Use { letter: Letter, is_applied: Bool, inside: List<Path> }

// A quantifier with no letter of its own, or with one that's taken, is named for its depth.
fn name_for(letter: Letter?, bound: [Letter], path: [Int]) -> Text {
  if letter is some(it) and not bound.has(it) { it.name } else { tidy("v{path.size}") }
}

fn drawn(sketch: Sketch, bound: [Letter] = [], path: Path = []) -> Formula {
  match sketch {
    :atom(a, way, b) => :plain(Plain {
      text: match way {
        :bare => "{a.name} < {b.name}"
        :applied => "{a.name}({b.name}) < 1"
        :indexed => "{a.name}_{b.name} < 1"
      },
    })
    :denied(inner) => :denied(drawn(inner, bound, path + [0]))
    :joined(connective, a, b) => {
      :joined(connective, drawn(a, bound, path + [0]), drawn(b, bound, path + [1]))
    }
    :quantified(quantifier, letter, limit, body) => {
      binder = Binder {
        name: name_for(letter, bound, path),
        limit: limit.map(it => "> {it.name}") else "",
      }

      :quantified(quantifier, binder, drawn(body, with_letter(bound, letter), path + [0]))
    }
  }
}

fn with_letter(bound: [Letter], letter: Letter?) -> List<Letter> {
  if letter is some(it) { bound + [it] } else { bound }
}

// The uses of letters that nothing introduces, from left to right.
fn uses_in(
  sketch: Sketch,
  bound: [Letter] = [],
  path: Path = [],
  inside: List<Path> = [],
) -> List<Use> {
  match sketch {
    :atom(a, way, b) => {
      [
        Use { letter: a, is_applied: way != :bare, inside },
        Use { letter: b, is_applied: false, inside },
      ].filter(it => not bound.has(it.letter))
    }
    :denied(inner) => uses_in(inner, bound, path + [0], inside)
    :joined(_, a, b) =>
      uses_in(a, bound, path + [0], inside) + uses_in(b, bound, path + [1], inside)
    :quantified(quantifier, name, limit, body) => {
      within = with_letter(bound, name)
      in_limit = with_letter([], limit).filter(it => not within.has(it))
      deeper = if quantifier == :existential { inside + [path] } else { inside }
      in_limit.map(letter => Use { letter, is_applied: false, inside })
        + uses_in(body, within, path + [0], deeper)
    }
  }
}

// These are in order of first appearance.
fn modeled_doubts(sketch: Sketch) -> List<Letter> {
  all = uses_in(sketch)
  var found = List<Letter>()
  for first in all {
    own = all.filter(it => it.letter == first.letter)
    is_in_doubt = own.all(it => not it.inside.is_empty()) and own.any(it => not it.is_applied)
    if is_in_doubt and not found.has(first.letter) { found.push(first.letter) }
  }

  found
}

test "approaches and gaps are asked about just when no letter is in doubt" (sketch: Sketch) {
  claimed = Claim.from_stand_in(drawn(sketch)) else return
  proof = Proof { claimed }
  question = question_for(proof.claimed, proof.lines(), :next)
  expect (question is :approach(_) | :gap(_)) == modeled_doubts(sketch).is_empty()
}
