// The question "What's the outermost shape?", from the form that it opens with to the claim that an
// answer gives. This is where a typed opposite that an edit took out of the claim is given back.
import ../logic/formula { Formula, Name }
import ./claims { Claim, Path }
import ./corrections { Corrections, reads_alike }
import ./drafts { Draft, Shape, words_of }
import ./mistakes { Mistake }

// `path` leads to the part of the claim that's asked about.
pub data Inquiry { claimed: Claim, path: Path, corrections: Corrections }

pub fn Inquiry.part(self) -> Formula {
  @claimed.part_at(@path) else panic("only a part of the claim is asked about")
}

pub fn Inquiry.names_around(self) -> List<Name> { @claimed.names_around(@path) }

// What the form starts from. That's the part, unless its words had a typed opposite.
pub fn Inquiry.recalled(self) -> Formula { @corrections.recalled(@claimed, @path, @part()) }

pub fn Inquiry.first_draft(self) -> Draft { Draft.for_part(@recalled(), @names_around()) }

pub fn Inquiry.reshaped(self, draft: Draft, shape: Shape) -> Draft {
  draft.reshaped(shape, @recalled(), @names_around())
}

// The claim once a form has been submitted.
pub fn Inquiry.answered(self, draft: Draft, guesses_rest: Bool = false) -> Claim fails Mistake {
  opposite = if draft.opposite.is_blank() { @held_opposite(draft) } else { draft.opposite }
  claimed = Draft { ..draft, opposite }.applied(@claimed, @path)
  if guesses_rest { with_every_suggestion(claimed, @corrections) } else { claimed }
}

// The opposite that a plain statement gets if its box is left blank, or "" if there's none.
pub fn Inquiry.default_opposite(self, draft: Draft) -> Text {
  held = @held_opposite(draft)
  if held == "" { draft.suggested_opposite(@claimed, @path) } else { held }
}

// A statement that's retyped into words that had a typed opposite gets that one. If its words are
// as they were, a blank box has been cleared on purpose.
fn Inquiry.held_opposite(self, draft: Draft) -> Text {
  if draft.shape != :plain or reads_alike(draft.first, words_of(@part())) { return "" }
  @corrections.opposite_for(@claimed, @path, draft.first)
}

// The claim with the page's own guess as the answer. Nothing is retyped, and the first draft has
// any typed opposite already.
fn Inquiry.guessed(self) -> Claim fails Mistake { @first_draft().applied(@claimed, @path) }

// What's wrong with the page's guess, or "" if it can be accepted.
pub fn Inquiry.objection(self) -> Text {
  :unread(words) = @part() else return ""
  if words == "" { return "" }
  _ = @guessed() catch e { return e.advice }
  ""
}

// Accepts each suggestion in turn, and stops at one that the person has to mend.
pub fn with_every_suggestion(
  take claimed: Claim,
  take corrections: Corrections = Corrections {},
) -> Claim {
  var inquiry = Inquiry { claimed, path: [], corrections }
  while inquiry.claimed.first_unread() is some(path) {
    inquiry.path = path
    inquiry.claimed = inquiry.guessed() catch _ { break }
  }

  take inquiry.claimed
}
