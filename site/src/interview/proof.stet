// Everything that the person has said about one claim. The outline is worked out from it afresh.
import ../logic/formula { Formula }
import ../notation/tidy { tidy }
import ../outline/gaps { Answer, Answers, Gap }
import ../outline/lines { Line, lines_for }
import ../outline/moves { Approach }
import ../outline/outline { Plan }
import ../outline/task { shown_claim }
import ./claims { Claim }

pub data Work { plan: Plan = Plan(), answers: Answers = Answers() }

// Proving and disproving each keep their own work, so nothing is lost by trying the other.
pub data Proof {
  claimed: Claim,
  is_disproof: Bool = false,
  proving: Work = Work {},
  disproving: Work = Work {},
}

pub fn Proof.of_words(words: Str) -> Proof { Proof { claimed: Claim.of_words(tidy(words)) } }

// What the outline has to show.
pub fn Proof.target(self) -> Formula {
  if @is_disproof { @claimed.formula.negated() } else { @claimed.formula }
}

pub fn Proof.heading(self) -> Text {
  if @is_disproof { "Negation of the claim." } else { "Claim." }
}

pub fn Proof.shown_target(self) -> Formula { shown_claim(@target()) }

pub fn Proof.lines(self) -> List<Line> { lines_for(@target(), @work().plan, @work().answers) }

pub fn Proof.answers(self) -> read Answers { @work().answers }

pub fn Proof.picked_at(self, place: Str) -> Approach? { @work().plan.get(place) }

pub fn Proof.pick(edit self, place: Str, approach: Approach) { @work().plan[place] = approach }

// Blank text opens the gap again.
pub fn Proof.fill(edit self, gap: Gap, text: Str) {
  // An answer is kept with what the outline said when it was written, and no other is touched.
  claim @work().answers.get(gap.key)
    == if text.is_blank() { none } else { some(Answer { text, basis: gap.basis }) }
  claim every key: Text {
    key == gap.key or @work().answers.get(key) == (old self).work().answers.get(key)
  }

  if text.is_blank() {
    _ = @work().answers.swap_remove(gap.key)
  } else {
    @work().answers[gap.key] = Answer { text, basis: gap.basis }
  }
}

fn Proof.work(self) -> edit Work {
  if @is_disproof { @disproving } else { @proving }
}

pub fn open_gaps(lines: [Line]) -> Int {
  // "No gaps left" and the tombstone go by this.
  claim (result == 0)
    == every line in lines { line.gap is none or line.gap?.status is some(:filled(_)) }

  lines.count(line => line.gap?.is_open() == true)
}
