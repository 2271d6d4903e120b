// Works out where a formula has to go on, so that "by" is read alike in "1 + by" and "max(1, by)".
import ./runs { is_among, run_at }
import ./vocabulary { is_function, is_prose, leading_operators, product_words }

pub type Place =
  | anywhere
  | operand   // An operator leads up to it, perhaps through bars and brackets.
  | argument  // It follows a function's name, as a word does too in "max over A".
  | aside     // It's in a bracket that stands apart, and so may hold a remark.

const openers = "( [ \{ ⌊ ⌈ ⟨"
pub const closers = ") ] } ⌋ ⌉ ⟩"

pub fn is_opener(run: Str) -> Bool { is_among(run, openers) }

// The place of each run.
pub fn places(all: [Text]) -> List<Place> {
  claim result.size == all.size

  // Each open bracket has the place that its arguments start in.
  var found = List<Place>(), brackets = List<Place>(), place = Place.anywhere
  for at, run in all {
    found.push(place)
    if run == " " { continue }
    if is_among(run, openers) { brackets.push(inside_bracket(all, at, place)) }
    if is_among(run, closers) { _ = brackets.pop() }

    place = if run == "," or is_among(run, openers) {
      brackets.last() else :anywhere
    } else if is_among(run, leading_operators) or run == "√" {
      :operand
    } else if run is "|" | "‖" {
      // A bar that closes is followed by a space, and isn't where an operand is due.
      if place != :anywhere or run_at(all, at + 1) != " " { :operand } else { :anywhere }
    } else if is_function(run) and not follows_prose(all, at) {
      :argument
    } else {
      :anywhere
    }
  }

  found
}

fn inside_bracket(all: [Text], at: Int, place: Place) -> Place {
  before = run_at(all, at - 1)
  is_attached = before is not "" | " " | "," and not is_among(before, openers)
  is_formula = is_attached or place is :operand | :argument or run_at(all, at) is "⌊" | "⌈"
  if is_formula { :operand } else { :aside }
}

fn follows_prose(all: [Text], at: Int) -> Bool {
  word = run_at(all, at - 2)
  run_at(all, at - 1) == " " and is_prose(word) and not is_among(word, product_words)
}
