// A task's place is the turns that lead to it from the start of the proof, as in "/v/c" for the
// contrapositive under one variable.
//
// Saved proofs keep their approaches and their writing under these places. So a turn's letters
// can't be changed or given to another turn, or people's work would be lost or land in the wrong
// gap.

// `fact` is a position among the facts in hand. Each position counts from 0.
pub type Turn =
  | variable     // Past a "Let" or a "Choose" that the goal calls for.
  | range_check  // To the check that a chosen value is in range.
  | direct
  | contrapositive
  | contradiction
  | part(at: Int)  // To one part of an "and".
  | forward        // To one direction of an "if and only if".
  | backward
  | case(fact: Size?, at: Int)  // With no fact, the cases are the person's own.
  | coverage                    // To the check that none of the person's own cases is missing.
  | hypothesis(fact: Size)      // To showing the hypothesis of a fact that's used.
  | consequence(fact: Size)     // On from using that fact.
  | base_case(at: Int)
  | inductive_step

table letters_of(turn: Turn) -> Text {
  :variable             => "v"
  :range_check          => "r"
  :direct               => "d"
  :contrapositive       => "c"
  :contradiction        => "x"
  :part(at)             => "p{at}"
  :forward              => "f"
  :backward             => "b"
  :case(some(fact), at) => "s{fact}.{at}"
  :case(none, at)       => "k{at}"
  :coverage             => "k"
  :hypothesis(fact)     => "h{fact}"
  :consequence(fact)    => "a{fact}"
  :base_case(at)        => "i{at}"
  :inductive_step       => "i"
}

pub fn after_turn(place: Str, turn: Turn) -> Text { "{place}/{letters_of(turn)}" }

// Whether a place is the outer one, or is reached through it.
pub fn is_within(place: Str, outer: Str) -> Bool { "{place}/".starts_with("{outer}/") }

test "each turn has the letters that saved proofs know it by" {
  turns: List<Turn> = [
    :variable, :range_check, :direct, :contrapositive, :contradiction, :part(1), :forward,
    :backward, :case(2, 1), :case(none, 1), :coverage, :hypothesis(2), :consequence(2),
    :base_case(1), :inductive_step,
  ]

  expect turns.map(turn => after_turn("", turn)).join("")
    == "/v/r/d/c/x/p1/f/b/s2.1/k1/k/h2/a2/i1/i"
}

test "a place is within another only by whole turns" {
  expect is_within("/p1/v", "/p1") and is_within("/p1", "/p1") and not is_within("/p10", "/p1")
}
