// Asks for the mathematics that goes in one gap.
import ../desk
import ../interview/filling { accepted }
import ../logic/formula { Name }
import ../outline/gaps { Gap }
import ../outline/lines { Line }
import ../outline/notes { note_for }
import ../outline/phrasing { shown_goal, stated }
import ./typeset { Math, Sentence, Words }

pub view GapQuestion(at: Size, line: Line, gap: Gap) {
  var mistake = ""

  live typed = desk.typed_for(gap)

  fn submit() {
    text = accepted(@typed, line, gap) catch e {
      @mistake = e.advice
      return
    }

    if text == "" and gap.status == :empty {
      @mistake = "Write something first, or skip this gap for now."
    } else {
      desk.fill(at, gap, text)
    }
  }

  fn keep(text: Text) {
    @mistake = ""
    desk.keep_typed(gap, text)
  }

  <form on.submit={submit()}>
    if gap.need is :value(name) {
      <ValuePrompt line={line} name={name}/>
      <label>
        "Value of {name}"
        <input
          class="math"
          maxlength="200"
          autocapitalize="none"
          value={@typed}
          on.input={keep(value)}
        />
      </label>
    } else {
      <ArgumentPrompt line={line}/>
      <label>
        "Your argument"
        <textarea
          class="math"
          rows="4"
          maxlength="4000"
          value={@typed}
          on.input={keep(value)}
        ></textarea>
      </label>
    }
    if gap.status is :stale(_) {
      <p class="alert warning">
        "You wrote this before something above it changed. Save it again if it still holds."
      </p>
    }
    if @mistake != "" { <p class="alert danger" role="alert">{@mistake}</p> }
    <div class="buttons">
      <button class="primary">"Fill the gap"</button>
      <button type="button" class="ghost" on.click={desk.skip_past(at)}>"Skip for now"</button>
      if line.task.goal is :show(_) | :contradiction {
        <button type="button" class="ghost" on.click={desk.look_at(:approach(line.task.place))}>
          "Try another way"
        </button>
      }
    </div>
  </form>
}

view ValuePrompt(line: Line, name: Name) {
  <h2 id="question" tabindex="-1">
    "What should " <Math text={name} known={line.variables()}/> " be?"
  </h2>
  <blockquote><Words phrase={line.phrase} known={line.variables()}/></blockquote>
  <p><Words phrase={note_for(line)} known={line.variables()}/></p>
  <Facts line={line}/>
  if line.step is :choose(_, _, none) and shown_goal(line.task) is some(:quantified(_, _, body)) {
    <p class="hint">"Work backward on scrap paper. What value would make this true?"</p>
    <p class="math aim"><Sentence formula={body} known={line.variables()}/></p>
  }
}

view ArgumentPrompt(line: Line) {
  <h2 id="question" tabindex="-1">"Why is this true?"</h2>
  <blockquote><Words phrase={line.phrase} known={line.variables()}/></blockquote>
  <Facts line={line}/>
}

view Facts(line: Line) {
  live facts = line.settled + line.task.facts.map(fact => stated(fact, line.task.scope))

  if not @facts.is_empty() {
    <section class="facts">
      <h3>"You can use"</h3>
      <ul>
        for at, fact in @facts key at {
          <li class="math"><Words phrase={fact} known={line.earlier}/></li>
        }
      </ul>
    </section>
  }
}
