// A plain model of the rule, which lists each use of a letter with the quantifiers around it. Each
// claim is built from its parts, so the model never reads any words.
import ../logic/formula { Connective, Plain }
import ../logic/wording { sentence }
import ../notation/tidy { tidy }
import ./claims { Path }
import ./definitions { definition_of }
import ./drafts { Draft, taken_apart }
import ./inquiry { with_every_suggestion }
import ./layers { layers_of }
import ./proof { Proof }
import ./questions { question_for }

// With so few letters, they often meet.
type Letter = p | q | r
type Way = bare | applied | indexed

type Sketch =
  | atom(Letter, Way, Letter)
  | denied(Sketch)
  | joined(Connective, Sketch, Sketch)
  | quantified(Quantifier, name: Letter?, limit: Letter?, Sketch)

// `inside` has each "there exists" whose "such that" part the use is in, outermost first.
data Use { letter: Letter, is_applied: Bool, inside: List<Path> }

// A quantifier with no letter of its own, or with one that's taken, is named for its depth.
fn name_for(letter: Letter?, bound: [Letter], path: [Int]) -> Text {
  if letter is some(it) and not bound.has(it) { it.name } else { tidy("v{path.size}") }
}

fn drawn(sketch: Sketch, bound: [Letter] = [], path: Path = []) -> Formula {
  match sketch {
    :atom(a, way, b) => :plain(Plain {
      text: match way {
        :bare => "{a.name} < {b.name}"
        :applied => "{a.name}({b.name}) < 1"
        :indexed => "{a.name}_{b.name} < 1"
      },
    })
    :denied(inner) => :denied(drawn(inner, bound, path + [0]))
    :joined(connective, a, b) => {
      :joined(connective, drawn(a, bound, path + [0]), drawn(b, bound, path + [1]))
    }
    :quantified(quantifier, letter, limit, body) => {
      binder = Binder {
        name: name_for(letter, bound, path),
        limit: limit.map(it => "> {it.name}") else "",
      }

      :quantified(quantifier, binder, drawn(body, with_letter(bound, letter), path + [0]))
    }
  }
}

fn with_letter(bound: [Letter], letter: Letter?) -> List<Letter> {
  if letter is some(it) { bound + [it] } else { bound }
}

// The uses of letters that nothing introduces, from left to right.
fn uses_in(
  sketch: Sketch,
  bound: [Letter] = [],
  path: Path = [],
  inside: List<Path> = [],
) -> List<Use> {
  match sketch {
    :atom(a, way, b) => {
      [
        Use { letter: a, is_applied: way != :bare, inside },
        Use { letter: b, is_applied: false, inside },
      ].filter(it => not bound.has(it.letter))
    }
    :denied(inner) => uses_in(inner, bound, path + [0], inside)
    :joined(_, a, b) =>
      uses_in(a, bound, path + [0], inside) + uses_in(b, bound, path + [1], inside)
    :quantified(quantifier, name, limit, body) => {
      within = with_letter(bound, name)
      in_limit = with_letter([], limit).filter(it => not within.has(it))
      deeper = if quantifier == :existential { inside + [path] } else { inside }
      in_limit.map(letter => Use { letter, is_applied: false, inside })
        + uses_in(body, within, path + [0], deeper)
    }
  }
}

// These are in order of first appearance.
fn modeled_doubts(sketch: Sketch) -> List<Letter> {
  all = uses_in(sketch)
  var found = List<Letter>()
  for first in all {
    own = all.filter(it => it.letter == first.letter)
    is_in_doubt = own.all(it => not it.inside.is_empty()) and own.any(it => not it.is_applied)
    if is_in_doubt and not found.has(first.letter) { found.push(first.letter) }
  }

  found
}

test "approaches and gaps are asked about just when no letter is in doubt" (sketch: Sketch) {
  claimed = Claim.from_stand_in(drawn(sketch)) else return
  proof = Proof { claimed }
  question = question_for(proof, proof.lines(), :next)
  expect (question is :approach(_) | :gap(_)) == modeled_doubts(sketch).is_empty()
}

// Uses with the same outermost "there exists" go together, under the innermost that has them all.
fn modeled_holders(sketch: Sketch, letter: Letter) -> List<Path> {
  own = uses_in(sketch).filter(it => it.letter == letter)
  var found = List<Path>()
  for first in own {
    together = own.filter(it => it.inside[0] == first.inside[0])
    holder =
      first.inside.last_where(path => together.all(it => it.inside.has(path))) else panic("none")
    if not found.has(holder) { found.push(copy holder) }
  }

  found
}

test "the letters in doubt and their values are those of the model" (sketch: Sketch) {
  claimed = Claim.from_stand_in(drawn(sketch)) else return
  expect doubts_in(claimed.formula) == modeled_doubts(sketch).map(letter => Doubt {
    letter: letter.name,
    values: modeled_holders(sketch, letter).filter_map(path => {
      if claimed.part_at(path) is some(:quantified(_, binder, _)) {
        some(binder.name)
      } else {
        none
      }
    }),
  })
}

test "each for every goes where the model puts it, and nothing else changes" (
  body: Sketch,
  is_inside: Bool,
  left_out: Letter?,
) {
  // Few claims would have a doubt without a "there exists" around them.
  sketch = if is_inside { Sketch.quantified(:existential, none, none, body) } else { body }
  before = Claim.from_stand_in(drawn(sketch)) else return
  letters = modeled_doubts(sketch).filter(letter => left_out != letter)
  layers = layers_of(before.formula)
  if layers.size > 12 { return }

  // Later and deeper parts change first, so that the other paths stay as they are.
  var wanted = copy before
  if letters.any(letter => before.escaped_names().has(letter.name)) {
    wanted.replace_part([], before.shown())
  }

  for layer in reverse layers {
    for letter in reverse letters {
      if not modeled_holders(sketch, letter).has(layer.path) { continue }
      part = wanted.part_at(layer.path + [0]) else panic("a quantifier has a body")
      wanted.replace_part(
        layer.path + [0],
        :quantified(:universal, Binder { name: letter.name }, part),
      ) catch _ {
        return
      }
    }
  }

  claimed = with_for_every(before, letters.map(letter => "{letter.name}"))
  expect claimed.formula == wanted.formula
  expect free_names(claimed.formula)
    == free_names(before.formula).filter(name => not letters.any(letter => letter.name == name))
}

fn for_every_doubt(words: Str) -> Text {
  claimed = taken_apart(words)
  sentence(with_for_every(claimed, doubts_in(claimed.formula).map(doubt => doubt.letter)).formula)
}

test "several letters go in order, each under its own innermost there exists" {
  expect for_every_doubt("there is M such that t < M and there is K such that y + x < K + t")
    == "there exists M such that for every t, t < M and (there exists K such that for all y and x, y + x < K + t)"
}

test "a variable that shares the letter keeps the name that it was shown with" {
  expect for_every_doubt("there is M such that f(x) < M and for all x, g(x) < M")
    == "there exists M such that for every x, f(x) < M and (for every x₁, g(x₁) < M)"
  expect for_every_doubt(`there is M such that a_n < M and Σ_{n=1}^9 a_n < M`)
    == `there exists M such that for every n, a_n < M and Σ_{n₁=1}⁹ a_n₁ < M`
}

test "a letter in a kind, a limit or a typed opposite is a use like any other" {
  expect for_every_doubt("there is C such that for every n × n matrix A, det(A) < C")
    == "there exists C such that for every n, for every n × n matrix A, det(A) < C"
  expect doubts_in(taken_apart("there is N > n such that a_n < N").formula).is_empty()

  plain = Plain { text: "f(0) is small", opposite: "f(0) > t", origin: :typed }
  expect doubts_in(:quantified(:existential, Binder { name: "f" }, :plain(plain)))
    == [Doubt { letter: "t", values: ["f"] }]
}

fn definition_at(claimed: Claim, path: Path) -> Draft {
  statement = claimed.part_at(path).map(part => sentence(part)) else ""
  taken = claimed.names_around(path) + free_names(claimed.formula)
  Draft.for_definition(
    definition_of(statement, taken) else panic("“{statement}” has no definition")
  )
}

fn answered(draft: Draft, claimed: Claim, path: Path = []) -> Claim {
  with_every_suggestion(draft.applied(claimed, path))
}

fn letters_of(claimed: Claim) -> List<Name> {
  doubts_in(claimed.formula).map(doubt => doubt.letter)
}

test "a definition raises no doubt, though the same words do if they're typed" {
  for words in [
    "n is even",
    "n is odd",
    "n is rational",
    "d divides n",
    "there is a unique x such that x + n = 0",
  ] {
    draft = definition_at(taken_apart(words), [])
    claimed = answered(draft, taken_apart(words))
    expect (words, letters_of(claimed)) == (words, [])
    expect letters_of(taken_apart(draft.definition)).has("n")

    // Nor does it once its layers have been looked at again.
    for layer in layers_of(claimed.formula) {
      expect answered(Draft.for_part(layer.formula), claimed, layer.path) == claimed
    }
  }
}

test "a definition is still the page's with another variable, but not with another statement" {
  claimed = taken_apart("n is even")
  draft = definition_at(claimed, [])
  expect letters_of(answered(Draft { ..draft, name: "j", first: "n = 2j" }, claimed)) == []
  expect letters_of(answered(Draft { ..draft, first: "f(t) < k" }, claimed)) == ["t"]
  expect letters_of(answered(Draft { ..draft, first: "there is q such that t < kq" }, claimed))
    == ["t"]
}

test "a for every goes outside a definition, and leaves it a definition" {
  written = taken_apart("(there is M such that x + M is even and for all x, x < M) or n is odd")
  inner = answered(definition_at(written, [0, 0, 0]), written, [0, 0, 0])
  claimed = answered(definition_at(inner, [1]), inner, [1])
  expect doubts_in(claimed.formula) == [Doubt { letter: "x", values: ["M"] }]

  changed = with_for_every(claimed, ["x"])
  expect sentence(changed.formula)
    .starts_with("(there exists M such that for every x, (there exists an integer k")
  expect letters_of(changed) == []
}
