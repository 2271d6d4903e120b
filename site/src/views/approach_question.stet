// Compares the approaches, by asking which facts seem easier to use.
import ../desk
import ../interview/inductions { Candidate, candidates_at }
import ../interview/offers { Offer, offers_for, own_cases, suggested, typed_cases }
import ../interview/proof { Proof }
import ../outline/lines { Known, Line }
import ../outline/moves { Approach }
import ../outline/phrasing { shown_goal }
import ./induction_question { InductionQuestion }
import ./typeset { Sentence }

const max_cases = 6

pub view ApproachQuestion(line: Line, proof: Proof) {
  // The place of the induction that's being set up. One that was picked here, and that left the
  // line undecided, is waiting to hear where the natural numbers start.
  var inducting: Text? = if line.step == :undecided
      and proof.picked_at(line.task.place) is some(:induction(_)) {
    line.task.place
  } else {
    none
  }

  live candidates = candidates_at(desk.lines, line.task.place)

  fn turn_to(place: Text?) {
    @inducting = place
    Window.focus("question")
  }

  if @candidates.first_where(it => it.task.place == @inducting) is some(candidate) {
    <InductionQuestion
      candidate={candidate}
      picked={proof.induction_at(candidate.task.place)}
      known={line.earlier}
      on.back={turn_to(none)}
    />
  } else {
    <Offers line={line} proof={proof} candidates={@candidates} on.induct={turn_to(value)}/>
  }
}

view Offers(line: Line, proof: Proof, candidates: List<Candidate>, on.induct: Text) {
  live picked = proof.picked_at(line.task.place)
  live offers = offers_for(line.task)
  live inductions =
    candidates.map(it => (it.task.place, it.offer(proof.induction_at(it.task.place))))
  live best = suggested(@offers + @inductions.map(it => it.1))

  <div>
    <h2 id="question" tabindex="-1">"Which facts seem easier to use?"</h2>
    if shown_goal(line.task) is some(goal) {
      <blockquote><Sentence formula={goal} known={line.earlier}/></blockquote>
    }
    <ul class="offers">
      for at, offer in @offers key at {
        <li>
          <button
            class="plain offer"
            aria-pressed={offer.approach == (@picked else :direct) and line.step != :undecided}
            on.click={desk.pick(line.task.place, offer.approach)}
          >
            <Comparison offer={offer} is_best={offer.approach == @best} known={line.earlier}/>
          </button>
        </li>
      }
      for (place, offer) in @inductions key place {
        <li>
          <button
            class="plain offer"
            aria-pressed={place == line.task.place and line.step is :argue(:induction(_))}
            on.click={on.induct(place)}
          >
            <Comparison offer={offer} is_best={offer.score > 0} known={line.earlier}/>
          </button>
        </li>
      }
    </ul>
    <OwnCases line={line} picked={@picked}/>
    if line.step != :undecided {
      <div class="buttons"><button on.click={desk.look_at(:next)}>"Keep it as it is"</button></div>
    }
  </div>
}

pub view Comparison(offer: Offer, is_best: Bool, known: List<Known>) {
  <span class="heading">
    <strong>{offer.title}</strong>
    if is_best { <span class="badge success">"Looks easiest"</span> }
  </span>
  for at, base in offer.bases key at {
    <small>"Base case"</small>
    <span class="math base"><Sentence formula={base} known={known}/></span>
  }
  for at, fact in offer.starts key at {
    <small>
      match offer.approach {
        :split(_) => "Case {at + 1}"
        :apply(_) => "You use"
        else => "You get"
      }
    </small>
    <span class="math fact"><Sentence formula={fact} known={known}/></span>
  }
  <small>"You show"</small>
  <span class="math aim">
    if offer.aim is some(aim) { <Sentence formula={aim} known={known}/> } else { "a contradiction" }
  </span>
  <span class="hint remark">{offer.remark}</span>
  if offer.warning != "" { <span class="alert warning remark">{offer.warning}</span> }
}

view OwnCases(line: Line, picked: Approach?) {
  var cases = typed_cases(picked)
  var mistake = ""

  fn submit() {
    approach = own_cases(@cases, line.task) catch e {
      @mistake = e.advice
      return
    }

    desk.pick(line.task.place, approach)
  }

  <details open={picked is some(:cases(_))}>
    <summary>"Case by case, with cases of your own"</summary>
    <form on.submit={submit()}>
      <p class="hint">
        "Would it help to know that a number is even or odd, or positive or not? You’ll check that no case is missing."
      </p>
      for at, _ in @cases key at {
        <label>
          "Case {at + 1}" <input class="math" autocapitalize="none" value={edit @cases[at]}/>
        </label>
      }
      if @mistake != "" { <p class="alert danger" role="alert">{@mistake}</p> }
      <div class="buttons">
        <button class="primary">"Use these cases"</button>
        <button
          type="button"
          class="ghost"
          disabled={@cases.size >= max_cases}
          on.click={@cases.push("")}
        >
          "Add a case"
        </button>
      </div>
    </form>
  </details>
}
