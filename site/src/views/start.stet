// The first screen, where a claim is written or picked.
import icons { Icon }
import ../desk
import ../interview/examples { examples, showpiece }
import ./saved { SavedProofs }
import ./sheet { GapWords, Sheet }
import ./typeset { Words }

pub view Start() {
  var words = ""

  <main class="start">
    <section class="pitch">
      if desk.is_unreadable {
        <p class="alert danger missing" role="alert">
          "The proofs that are saved in this browser couldn’t be read. If you begin another, they’re moved to “proofs.unread” in the browser’s storage."
        </p>
      } else if desk.is_missing {
        <p class="alert warning missing">
          "That proof isn’t here. Proofs are kept only in the browser that they were written in."
        </p>
      }
      <h1>"Stuck before the " <em>"first line?"</em></h1>
      <p class="lead">
        "The shape of a claim tells you how its proof begins. Answer a few questions, and get an outline of what to assume, what to choose and what’s left to show."
      </p>
      <form on.submit={desk.begin(@words)}>
        <label>
          "What do you want to prove?"
          <textarea
            rows="2"
            aria-describedby="typing"
            maxlength="600"
            placeholder="For every integer n, if n^2 is even, then n is even"
            value={edit @words}
            on.keydown.enter.prevent={desk.begin(@words)}
          ></textarea>
        </label>
        <small id="typing" class="muted">
          "Use words or symbols. Type eps for ε, <= for ≤ and x^2 for x²."
        </small>
        <button class="primary">"Take it apart" <Icon name={icons.arrow_right}/></button>
      </form>
    </section>
    <Showpiece/>
    <SavedProofs/>
    <section class="shelf">
      <h2>"Or try one of these"</h2>
      <ul class="examples">
        for example in examples key example.title {
          <li>
            <button class="plain" aria-label={example.title} on.click={desk.begin(example.words)}>
              <small>{example.title}</small>
              <span><Words phrase={example.phrase()}/></span>
            </button>
          </li>
        }
      </ul>
    </section>
  </main>
}

view Showpiece() {
  live proof = showpiece()

  <figure class="showpiece" aria-label="An example of an outline">
    <Sheet proof={@proof} lines={@proof.lines()}>
      view gap(line, found) {
        <div class="gap" class.is-open={found.is_open()}><GapWords line={line} gap={found}/></div>
      }
    </Sheet>
  </figure>
}
