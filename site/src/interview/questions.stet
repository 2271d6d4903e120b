// Decides what the adviser asks next.
import ../outline/lines { Line }
import ./claims { Path }
import ./doubts { doubts_in }
import ./offers { is_conditional }
import ./proof { Proof }

// What the person has asked to work on. `next` leaves that to the adviser.
pub type Focus = next | part(Path) | approach(place: Text) | gap(key: Text)

// An approach and a gap each have the position of their line.
pub type Question = shape(Path) | letters | approach(Size) | gap(Size) | finished

// The claim is taken apart first, and its letters are settled. Then the approaches are picked, and
// the gaps are filled. A focus on something that has since gone, as after an undo, counts as
// `next`.
pub fn question_for(proof: Proof, lines: [Line], focus: Focus) -> Question {
  claim if result is :approach(at) | :gap(at) { at < lines.size }

  // Nobody picks an approach or a value until they've answered for every letter in doubt.
  claim if result is :approach(_) | :gap(_) | :finished {
    every doubt in doubts_in(proof.claimed.formula) { proof.given.has(doubt.letter) }
  }

  // The page never says that it's finished while a gap is open.
  claim if result == :finished {
    every line in lines { line.gap?.is_open() != true }
  }

  if focus is :part(path) and proof.claimed.part_at(path) is not none { return :shape(path) }
  if proof.claimed.first_unread() is some(path) { return :shape(path) }
  if not proof.open_doubts().is_empty() { return :letters }
  if focus is :approach(place) and decision_at(lines, place) is some(at) { return :approach(at) }
  if focus is :gap(key) and lines.find_where(line => line.gap?.key == key) is some(at) {
    return question_at(lines, at)
  }

  if lines.find_where(line => line.step == :undecided) is some(at) { return :approach(at) }
  at = lines.find_where(line => line.gap?.is_open() == true) else return :finished
  :gap(at)
}

// The first open gap below a line.
pub fn focus_below(lines: [Line], at: Size) -> Focus {
  for line in lines[min(at + 1, lines.size)..] {
    if line.gap is some(gap) and gap.is_open() { return :gap(gap.key) }
  }

  :next
}

// Whether a line is the result of an approach that the person picked, and so can change.
pub fn is_decision(line: Line) -> Bool {
  match line.step {
    :argue(:direct) => is_conditional(line.task)
    :argue(_) | :choose(_, _, some(_)) => true
    else => false
  }
}

fn question_at(lines: [Line], at: Size) -> Question {
  if lines[at].step == :undecided { :approach(at) } else { :gap(at) }
}

// The lines that begin a task, or take an object from a fact, share a place with the decision that
// follows.
fn decision_at(lines: [Line], place: Str) -> Size? {
  lines.find_where(line => {
    line.task.place == place and line.task.opening is none and line.step is not :obtain(_, _, _)
  })
}
