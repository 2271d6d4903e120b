// The proofs are about the outline's tree. These tests check the words and the indenting that it's
// written with, on generated claims and choices.
import ../logic/formula { Binder, Connective, Plain, Quantifier }
import ../logic/wording { text_of }
import ../notation/names { names_in }
import ../outline/phrasing { stated }
import ../outline/task { constants }
import ./inductions { candidates_at }
import ./layers { layers_of }
import ./offers { offers_for, own_cases }

// With so few letters, names often clash.
type Letter = k | m | n

type Sketch =
  | atom(Letter, Letter)
  | denied(Sketch)
  | joined(Connective, Sketch, Sketch)
  | quantified(Quantifier, Letter, Bool, Sketch)

fn drawn(sketch: Sketch, around: [Letter] = []) -> Formula {
  match sketch {
    :atom(a, b) => :plain(Plain { text: "{a.name} < 2{b.name}" })
    :denied(inner) => :denied(drawn(inner, around))
    :joined(connective, a, b) => :joined(connective, drawn(a, around), drawn(b, around))
    :quantified(_, letter, _, body) if around.has(letter) => drawn(body, around)
    :quantified(quantifier, letter, is_limited, body) => {
      binder = Binder { name: letter.name, limit: if is_limited { "> 0" } else { "" } }
      :quantified(quantifier, binder, drawn(body, around + [letter]))
    }
  }
}

// Each choice picks a gap, and one of the approaches that the page would offer there.
pub fn worked_on(formula: Formula, is_disproof: Bool, choices: [(u8, u8)]) -> Proof {
  var proof = Proof { claimed: Claim.from_stand_in(formula) else Claim.of_words(""), is_disproof }

  for (where_at, which) in choices[..min(choices.size, 6)] {
    lines = proof.lines()
      .filter(line => line.gap is not none and line.task.goal is :show(_) | :contradiction)
    task = copy lines[Int(where_at) % lines.size].task
    approaches =
      offers_for(task).map(offer => offer.approach) + [own_cases(["π > 3", "π < 4"], task)]
    candidates = candidates_at(proof.lines(), task.place)
    if which % 2 == 1 and not candidates.is_empty() {
      induction = Induction { is_strong: which % 4 == 3, bases: 1 + Int(where_at) % 2 }
      proof.induct(candidates[Int(which) / 4 % candidates.size], induction, none)
    } else {
      proof.pick(task.place, approaches[Int(which) / 2 % approaches.size])
    }
  }

  proof
}

test "a reader who goes by the indenting sees each line's own scope" (
  sketch: Sketch,
  is_disproof: Bool,
  choices: List<(u8, u8)>,
) {
  set_time_limit(120s)
  lines = worked_on(drawn(sketch), is_disproof, choices).lines()
  var in_sight = List<(Int, Text)>()
  for line in lines {
    in_sight.retain(((depth, _)) => depth <= line.depth)
    expect lines[0].task.scope + in_sight.map(it => it.1) == line.task.scope
    expect line.earlier.map(known => known.name)
      == line.task.scope.filter(name => not constants.has(name))
    for name in line.step.new_names() { in_sight.push((line.depth, name)) }
  }
}

test "no line mentions a variable before it's introduced" (
  sketch: Sketch,
  is_disproof: Bool,
  choices: List<(u8, u8)>,
) {
  set_time_limit(120s)
  for line in worked_on(drawn(sketch), is_disproof, choices).lines() {
    text = text_of(line.phrase)
    if ["for every", "for all", "there exist"].any(words => text.lower_ascii().contains(words)) {
      continue
    }

    // An induction names its variable, and so does the label of each base case.
    own: List<Text> = match line.step {
      :argue(:induction(_)) if line.task.universal() is some(binder) => [line.task.name_for(binder)]
      :begin(opening) if opening.heading is :base(name, _) => [name]
      else => line.step.new_names()
    }

    in_scope = line.task.scope + own
    mentioned = line.phrase.filter(span => span.tone == :math).flat_map(span => names_in(span.text))
    expect mentioned.all(name => in_scope.has(name))
  }
}

test "each gap takes its own answer" (sketch: Sketch, is_disproof: Bool, choices: List<(u8, u8)>) {
  set_time_limit(120s)
  keys = worked_on(drawn(sketch), is_disproof, choices).lines().filter_map(line => line.gap?.key)
  expect Set.of(keys).size == keys.size
}

// All that an argument may have relied on, as the adviser lists it beside the gap.
fn obligation(line: Line) -> List<Text> {
  facts = line.settled + line.task.facts.map(fact => stated(fact, line.task.scope))
  facts.map(fact => text_of(fact)) + [line.words]
}

// The gaps are filled from the top down, so that each is filled under the values above it.
fn fill_every_gap(edit proof: Proof) {
  for at in 0..proof.lines().size {
    if proof.lines()[at].gap is some(gap) { proof.fill(copy gap, "1") }
  }
}

test "an argument never outlasts a change to its goal, its facts or a value above it" (
  sketch: Sketch,
  choices: List<(u8, u8)>,
  where_at: u8,
  part: Sketch,
  changes_value: Bool,
) {
  set_time_limit(120s)
  var proof = worked_on(drawn(sketch), false, choices)
  fill_every_gap(edit proof)
  before = proof.lines()
  expect before.all(
    line => line.gap?.is_open() != true or line.step == :undecided or line.gap?.need == :structure
  )

  values = before.filter_map(line => line.gap).filter(gap => gap.need is :value(_))
  if changes_value and not values.is_empty() {
    proof.fill(values[Int(where_at) % values.size], "2")
  } else {
    layers = layers_of(proof.claimed.formula)
    proof.claimed.replace_part(layers[Int(where_at) % layers.size].path, drawn(part)) catch _ {
      return
    }
  }

  for line in proof.lines() {
    gap = line.gap else continue
    if gap.need != :argument or gap.is_open() { continue }
    expect before.first_where(it => it.gap?.key == gap.key).map(it => obligation(it))
      == obligation(line)
  }
}
