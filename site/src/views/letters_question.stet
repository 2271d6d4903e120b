// Asks, of each letter in doubt, whether it's fixed or has to be worked for.
import ../desk
import ../interview/doubts { Doubt, Reading }
import ../interview/mistakes { explained }
import ../interview/proof { Proof }
import ../logic/formula { Name }
import ../logic/wording { capitalized, worded }
import ./typeset { Math, Words }

pub view LettersQuestion(proof: Proof, doubts: List<Doubt>) {
  var readings = Map<Name, Reading>()
  var mistake = ""

  fn submit() {
    var answered = copy proof
    answered.settle_doubts(@readings) catch refusal {
      @mistake = explained(refusal, [])
      return
    }

    desk.set_proof(answered)
  }

  <form on.submit={submit()}>
    <h2 id="question" tabindex="-1">
      if doubts.size == 1 {
        "Is this letter given first?"
      } else {
        "Are these letters given first?"
      }
    </h2>
    <blockquote><Words phrase={capitalized(worded(proof.claimed.shown()))}/></blockquote>
    <p class="hint">
      "Textbooks often leave out a “for every”, so the words alone don’t say what your value may depend on."
    </p>
    for doubt in doubts key doubt.letter {
      <fieldset>
        <legend class="math"><Math text={doubt.letter}/></legend>
        for reading in Reading.all {
          <label>
            <input
              type="radio"
              name="reading-{doubt.letter}"
              checked={reading == (@readings.get(doubt.letter) else :given)}
              on.change={@readings[doubt.letter] = reading}
            />
            <span class="math"><Words phrase={doubt.phrase(reading)}/></span>
          </label>
        }
      </fieldset>
    }
    if @mistake != "" { <p class="alert danger" role="alert">{@mistake}</p> }
    <div class="buttons"><button class="primary">"That’s what I mean"</button></div>
  </form>
}
