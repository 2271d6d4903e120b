// Everything that the person has said about one claim. The outline is worked out from it afresh.
import ../logic/formula { Binder, Formula, Name }
import ../notation/tidy { tidy }
import ../outline/gaps { Answer, Answers, Gap }
import ../outline/lines { Line, lines_for }
import ../outline/moves { Approach, Induction }
import ../outline/outline { Outline, Plan }
import ../outline/task { shown_claim }
import ../reading/ranges { Naturals, as_integers }
import ./claims { Claim, Path }
import ./corrections { Corrections }
import ./doubts { Doubt, Reading, doubts_in, with_for_every }
import ./inductions { Candidate }
import ./inquiry { Inquiry }
import ./layers { layers_of }
import ./parities { with_parities }

pub data Work { plan: Plan = Plan(), answers: Answers = Answers() }

// Proving and disproving each keep their own work, so nothing is lost by trying the other.
pub data Proof {
  claimed: Claim,
  is_disproof: Bool = false,
  proving: Work = Work {},
  disproving: Work = Work {},
  // The letters in doubt that the person has said are given first.
  given: List<Name> = [],
  // Where the natural numbers start, once the person has been asked.
  naturals: Naturals? = none,
  // The typed opposites whose statements an edit has taken out of the claim's layers.
  corrections: Corrections = Corrections {},
}

pub fn Proof.of_words(words: Str) -> Proof { Proof { claimed: Claim.of_words(tidy(words)) } }

// The question about one part's shape. It's none if the claim has no such part.
pub fn Proof.inquiry_at(self, path: Path) -> Inquiry? {
  if @claimed.part_at(path) is none { return none }
  Inquiry { claimed: @claimed, path, corrections: @corrections }
}

// An answer lasts while its letter is in doubt, which can't be told until the claim is taken apart.
pub fn Proof.set_claim(edit self, claimed: Claim) {
  @corrections.follow_change(@claimed, claimed)
  @claimed = claimed
  if claimed.first_unread() is none and not @given.is_empty() {
    doubts = doubts_in(claimed.formula)
    @given.retain(letter => doubts.any(doubt => doubt.letter == letter))
  }
}

// The letters that the person has still to be asked about.
pub fn Proof.open_doubts(self) -> List<Doubt> {
  doubts_in(@claimed.formula).filter(doubt => not @given.has(doubt.letter))
}

// A letter with no reading of its own is given first.
pub fn Proof.settle_doubts(edit self, readings: Map<Name, Reading>) {
  // No writing is touched, and nor is the claim unless some value has to work for a letter.
  claim identical(self, Proof { ..old self, claimed: @claimed, given: @given })
  claim if every _, reading in readings { reading == :given } {
    succeeds and @claimed == old @claimed
  }

  // A letter isn't taken as given against the person's answer.
  claim every letter in @given {
    (old @given).has(letter) or readings.get(letter) != Reading.for_every
  }

  letters = @open_doubts().map(doubt => doubt.letter)
  varying = letters.filter(letter => readings.get(letter) == Reading.for_every)
  if not varying.is_empty() { @claimed = with_for_every(copy @claimed, varying) }
  @given += letters.filter(letter => not varying.has(letter))
}

// What the outline has to show.
pub fn Proof.target(self) -> Formula {
  if @is_disproof { @claimed.formula.negated() } else { @claimed.formula }
}

pub fn Proof.heading(self) -> Text {
  if @is_disproof { "Negation of the claim." } else { "Claim." }
}

pub fn Proof.shown_target(self) -> Formula { shown_claim(@target()) }

pub fn Proof.lines(self) -> List<Line> {
  lines_for(@target(), @work().plan, @work().answers, @naturals)
}

pub fn Proof.answers(self) -> read Answers { @work().answers }

pub fn Proof.picked_at(self, place: Str) -> Approach? { @work().plan.get(place) }

// The induction that was last picked at a place, or else the simplest.
pub fn Proof.induction_at(self, place: Str) -> Induction {
  if @picked_at(place) is some(:induction(induction)) { induction } else { Induction {} }
}

pub fn Proof.pick(edit self, place: Str, approach: Approach) { @work().plan[place] = approach }

// `naturals` is the person's answer, if they've just been asked.
pub fn Proof.induct(edit self, candidate: Candidate, induction: Induction, naturals: Naturals?) {
  // The first answer stands, and no writing is touched.
  claim @naturals == if old @naturals is none { naturals } else { old @naturals }
  claim @proving.answers == old @proving.answers, @disproving.answers == old @disproving.answers

  // Nor is the claim, without a warning.
  claim candidate.changes_claim or @claimed == old @claimed

  if candidate.changes_claim { @set_claim(with_parities(@claim_for(candidate))) }
  if @naturals is none { @naturals = naturals }
  @pick(candidate.task.place, :induction(induction))
}

// The claim with the candidate's binder. A claim may have several quantifiers that are alike, so
// each is marked in turn, until the mark shows up in the candidate's place. Trying the new binder
// itself wouldn't do, since it can change the outline above that place.
fn Proof.claim_for(self, candidate: Candidate) -> Claim {
  var trial = copy self
  for layer in layers_of(@claimed.formula) {
    :quantified(_, binder, _) = layer.formula else continue
    if as_integers(binder) != candidate.binder { continue }
    trial.claimed = with_binder(copy @claimed, layer.path, Binder { ..binder, is_sought: true })
    if Outline.of(trial.target(), @work().plan, @naturals).is_sought_at(candidate.task.place) {
      return with_binder(@claimed, layer.path, candidate.binder)
    }
  }

  panic("every “Let” comes from a quantifier of the claim")
}

fn with_binder(take claimed: Claim, path: Path, binder: Binder) -> Claim {
  :quantified(quantifier, _, body) =
    claimed.part_at(path) else panic("only a quantifier has a binder")
  claimed.replace_part(path, :quantified(quantifier, binder, body)) catch _ {
    panic("a range adds no name and no part")
  }

  claimed
}

// Blank text opens the gap again.
pub fn Proof.fill(edit self, gap: Gap, text: Str) {
  // An answer is kept with what the outline said when it was written, and no other is touched.
  claim @work().answers.get(gap.key)
    == if text.is_blank() { none } else { some(Answer { text, basis: gap.basis }) }
  claim every key: Text {
    key == gap.key or @work().answers.get(key) == (old self).work().answers.get(key)
  }

  if text.is_blank() {
    _ = @work().answers.swap_remove(gap.key)
  } else {
    @work().answers[gap.key] = Answer { text, basis: gap.basis }
  }
}

fn Proof.work(self) -> edit Work {
  if @is_disproof { @disproving } else { @proving }
}

pub fn open_gaps(lines: [Line]) -> Int {
  // "No gaps left" and the tombstone go by this.
  claim (result == 0)
    == every line in lines { line.gap is none or line.gap?.status is some(:filled(_)) }

  lines.count(line => line.gap?.is_open() == true)
}
