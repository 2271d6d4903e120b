// The card that asks the questions, under a list of the three stages.
import ../desk
import ../interview/proof { Proof }
import ./approach_question { ApproachQuestion }
import ./gap_question { GapQuestion }
import ./letters_question { LettersQuestion }
import ./shape_question { ShapeQuestion }

const stages: List<Str> = ["Take it apart", "Pick an approach", "Fill the gaps"]

pub view Adviser(proof: Proof) {
  live stage = match desk.question {
    :shape(_) | :letters => 0
    :approach(_) => 1
    :gap(_) => 2
    :finished => 3
  }

  <section class="adviser" aria-label="Adviser">
    <ol class="stages">
      for at, name in stages key at {
        <li class.is-past={at < @stage} aria-current={if at == @stage { "step" }}>
          {name}
        </li>
      }
    </ol>
    match desk.question {
      :shape(path) => if proof.inquiry_at(path) is some(inquiry) {
        <ShapeQuestion key={(path, inquiry.part())} inquiry={inquiry}/>
      }
      :letters => <LettersQuestion key={desk.doubts} proof={proof} doubts={desk.doubts}/>
      :approach(at) => if desk.lines.get(at) is some(line) {
        <ApproachQuestion key={line.task} line={line} proof={proof}/>
      }
      :gap(at) => if desk.lines.get(at) is some(line) and line.gap is some(gap) {
        <GapQuestion key={gap} at={at} line={line} gap={gap}/>
      }
      :finished => <Finished/>
    }
  </section>
}

view Finished() {
  <div>
    <h2 id="question" tabindex="-1">"Every gap is filled."</h2>
    <p>
      "If what you wrote in each one is right, you have a proof. This page can’t check the mathematics, so read it through as a doubter would, and then show it to someone."
    </p>
  </div>
}
