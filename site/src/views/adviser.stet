// The card that asks the questions, under a list of the three stages.
import ../desk
import ../interview/proof { Proof }
import ./approach_question { ApproachQuestion }
import ./shape_question { ShapeQuestion }

const stages: List<Str> = ["Take it apart", "Pick an approach", "Fill the gaps"]

pub view Adviser(proof: Proof) {
  live stage = match desk.question {
    :shape(_) => 0
    :approach(_) => 1
    :gap(_) => 2
    :finished => 3
  }

  <section class="adviser" aria-label="Adviser">
    <ol class="stages">
      for at, name in stages key at {
        <li class.is-past={at < @stage} aria-current={if at == @stage { "step" }}>
          {name}
        </li>
      }
    </ol>
    if desk.question is :shape(path) and proof.claimed.part_at(path) is some(part) {
      <ShapeQuestion key={(path, part)} claimed={proof.claimed} path={path} part={part}/>
    }
    if desk.question is :approach(at) and desk.lines.get(at) is some(line) {
      <ApproachQuestion
        key={(proof.is_disproof, line.task)}
        line={line}
        picked={proof.picked_at(line.task.place)}
      />
    }
  </section>
}
