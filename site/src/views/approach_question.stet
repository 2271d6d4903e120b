// Compares the approaches, by asking which facts seem easier to use.
import ../desk
import ../interview/offers { Offer, offers_for, own_cases, suggested, typed_cases }
import ../outline/lines { Known, Line }
import ../outline/moves { Approach }
import ../outline/phrasing { shown_goal }
import ./typeset { Sentence }

const max_cases = 6

pub view ApproachQuestion(line: Line, picked: Approach?) {
  live offers = offers_for(line.task)
  live best = suggested(@offers)

  <div>
    <h2 id="question" tabindex="-1">"Which facts seem easier to use?"</h2>
    if shown_goal(line.task) is some(goal) {
      <blockquote><Sentence formula={goal} known={line.earlier}/></blockquote>
    }
    <ul class="offers">
      for at, offer in @offers key at {
        <li>
          <button
            class="plain offer"
            aria-pressed={offer.approach == (picked else :direct) and line.step != :undecided}
            on.click={desk.pick(line.task.place, offer.approach)}
          >
            <Comparison offer={offer} is_best={offer.approach == @best} known={line.earlier}/>
          </button>
        </li>
      }
    </ul>
    <OwnCases line={line} picked={picked}/>
    if line.step != :undecided {
      <div class="buttons"><button on.click={desk.look_at(:next)}>"Keep it as it is"</button></div>
    }
  </div>
}

view Comparison(offer: Offer, is_best: Bool, known: List<Known>) {
  <span class="heading">
    <strong>{offer.title}</strong>
    if is_best { <span class="badge success">"Looks easiest"</span> }
  </span>
  for at, fact in offer.starts key at {
    <small>
      match offer.approach {
        :split(_) => "Case {at + 1}"
        :apply(_) => "You use"
        else => "You get"
      }
    </small>
    <span class="math fact"><Sentence formula={fact} known={known}/></span>
  }
  <small>"You show"</small>
  <span class="math aim">
    if offer.aim is some(aim) { <Sentence formula={aim} known={known}/> } else { "a contradiction" }
  </span>
  <span class="hint remark">{offer.remark}</span>
}

view OwnCases(line: Line, picked: Approach?) {
  var cases = typed_cases(picked)
  var mistake = ""

  fn submit() {
    approach = own_cases(@cases, line.task) catch e {
      @mistake = e.advice
      return
    }

    desk.pick(line.task.place, approach)
  }

  <details open={picked is some(:cases(_))}>
    <summary>"Case by case, with cases of your own"</summary>
    <form on.submit={submit()}>
      <p class="hint">
        "Would it help to know that a number is even or odd, or positive or not? You’ll check that no case is missing."
      </p>
      for at, _ in @cases key at {
        <label>
          "Case {at + 1}" <input class="math" autocapitalize="none" value={edit @cases[at]}/>
        </label>
      }
      if @mistake != "" { <p class="alert danger" role="alert">{@mistake}</p> }
      <div class="buttons">
        <button class="primary">"Use these cases"</button>
        <button
          type="button"
          class="ghost"
          disabled={@cases.size >= max_cases}
          on.click={@cases.push("")}
        >
          "Add a case"
        </button>
      </div>
    </form>
  </details>
}
