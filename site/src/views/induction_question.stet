// Asks how an induction should go, and where the natural numbers start if that matters.
import ../desk
import ../interview/inductions { Candidate }
import ../outline/lines { Known }
import ../outline/moves { Bases, Induction, max_bases }
import ../reading/ranges { Naturals }
import ./approach_question { Comparison }

pub view InductionQuestion(candidate: Candidate, picked: Induction, known: List<Known>, on.back) {
  var induction = picked
  var naturals: Naturals? = none
  var mistake = ""

  live is_waiting = candidate.asks_for_naturals() and @naturals is none
  live offer = candidate.offer(@induction, @naturals)

  fn submit() {
    if @is_waiting {
      @mistake = "Say where the natural numbers start."
    } else {
      desk.induct(candidate, @induction, @naturals)
    }
  }

  <form on.submit={submit()}>
    <h2 id="question" tabindex="-1">"How should the induction go?"</h2>
    if candidate.asks_for_naturals() {
      <fieldset>
        <legend>"Where do the natural numbers start?"</legend>
        for start in Naturals.all {
          <label>
            <input
              type="radio"
              name="naturals"
              checked={start == @naturals}
              on.change={@naturals = start}
            />
            "At {Int(start)}"
          </label>
        }
        <p class="hint">"Books differ, so go by yours. Your answer holds for the whole proof."</p>
      </fieldset>
    }
    <fieldset>
      <legend>"Kind of induction"</legend>
      for is_strong in [false, true] {
        <label>
          <input
            type="radio"
            name="strength"
            checked={is_strong == @induction.is_strong}
            on.change={@induction.is_strong = is_strong}
          />
          if is_strong { "Strong" } else { "Ordinary" }
        </label>
      }
      <p class="hint">
        "An ordinary step assumes one case, and a strong one assumes every case so far."
      </p>
    </fieldset>
    <fieldset>
      <legend>"Base cases"</legend>
      for count in 1..=max_bases {
        <label>
          <input
            type="radio"
            name="bases"
            checked={count == @induction.bases}
            on.change={@induction.bases = count}
          />
          "{count}"
        </label>
      }
      <p class="hint">"Take as many as your step has to reach back."</p>
    </fieldset>
    if not @is_waiting {
      <div class="preview"><Comparison offer={@offer} is_best={false} known={known}/></div>
    }
    if @is_waiting and @mistake != "" { <p class="alert danger" role="alert">{@mistake}</p> }
    <div class="buttons">
      <button class="primary">"Use this induction"</button>
      <button type="button" class="ghost" on.click={on.back()}>"Back"</button>
    </div>
  </form>
}
