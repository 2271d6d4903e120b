// Asks for the outermost shape of one part of the claim.
import ../desk
import ../interview/definitions { definition_of }
import ../interview/drafts { Draft, Shape, words_of }
import ../interview/inquiry { Inquiry }
import ../logic/naming { free_names }
import ../notation/tidy { tidy }
import ./typeset { Math }

pub view ShapeQuestion(inquiry: Inquiry) {
  var draft = inquiry.first_draft()
  var mistake = inquiry.objection()

  live part = inquiry.part()
  live recalled = inquiry.recalled()
  live around = inquiry.names_around()
  live words = words_of(@part)
  live guess = if @part is :unread(_) and @words != "" {
    some(inquiry.first_draft().shape)
  } else {
    none
  }

  fn submit(guesses_rest: Bool = false) {
    answered = inquiry.answered(@draft, guesses_rest: guesses_rest) catch e {
      @mistake = e.advice
      return
    }

    desk.set_claim(answered)
  }

  fn reshape(shape: Shape) {
    @draft = inquiry.reshaped(@draft, shape)
    @mistake = ""
  }

  fn write_out(definition: Text) {
    @draft = Draft.for_definition(definition)
    @mistake = ""
    Window.focus("question")
  }

  <form on.submit={submit()}>
    <h2 id="question" tabindex="-1">
      "What’s the outermost shape of {if inquiry.path.is_empty() { "your claim" } else { "this part" }}?"
    </h2>
    if @words != "" { <blockquote><Math text={@words}/></blockquote> }
    <div class="shapes" role="group" aria-label="Shape">
      for shape in Shape.all {
        <button
          type="button"
          class="plain"
          aria-label={shape.label}
          aria-pressed={shape == @draft.shape}
          on.click={reshape(shape)}
        >
          <span class="symbol">{shape.symbol}</span>
          {shape.label}
        </button>
      }
    </div>
    <p class="hint">
      if @draft.shape == @guess { <strong>"That’s my guess, so check it. "</strong> }
      {meaning_of(@draft.shape)}
    </p>
    <Fields draft={edit @draft} inquiry={inquiry}/>
    if @recalled is :plain(before) and @draft.has_old_opposite(before) {
      <p class="alert warning" role="status">
        "You wrote this opposite for “{before.text}”. Change it or clear it, unless it still fits."
      </p>
    }
    taken = @around + free_names(inquiry.claimed.formula)
    if @draft.shape == :plain and definition_of(tidy(@draft.first), taken) is some(definition) {
      <div class="definition">
        <p>"For numbers and sets, that usually means: " <Math text={definition}/> "."</p>
        <button type="button" class="small" on.click={write_out(definition)}>
          "Use the definition"
        </button>
      </div>
    }
    if @mistake != "" { <p class="alert danger" role="alert">{@mistake}</p> }
    <div class="buttons">
      <button class="primary">"That’s right"</button>
      if @part is not :unread(_) {
        <button type="button" class="ghost" on.click={desk.look_at(:next)}>"Cancel"</button>
      } else if @words != "" {
        <button type="button" class="ghost" on.click={submit(guesses_rest: true)}>
          "Guess the rest for me"
        </button>
      }
    </div>
  </form>
}

view Fields(edit draft: Draft, inquiry: Inquiry) {
  live shape = @draft.shape

  if @shape.is_quantifier() {
    <div class="binder">
      <label>
        "Kind of thing"
        <input class="math" maxlength="60" placeholder="any" value={edit @draft.kind}/>
      </label>
      <label>
        "Name" <input class="math" maxlength="12" autocapitalize="none" value={edit @draft.name}/>
      </label>
      <label>
        "Limit"
        <input
          class="math"
          maxlength="120"
          placeholder="none, or > 0"
          autocapitalize="none"
          value={edit @draft.limit}
        />
      </label>
    </div>
  }
  <label>
    {@shape.first_label} <input class="math" autocapitalize="none" value={edit @draft.first}/>
  </label>
  if @shape.second_label != "" {
    <label>
      {@shape.second_label} <input class="math" autocapitalize="none" value={edit @draft.second}/>
    </label>
  }
  if @shape == :plain {
    suggestion = inquiry.default_opposite(@draft)
    <label>
      "Its opposite"
      <input
        class="math"
        autocapitalize="none"
        placeholder={if suggestion == "" { "not (…)" } else { suggestion }}
        value={edit @draft.opposite}
      />
    </label>
    <p class="hint">"Leave the opposite as it is, unless it’s wrong or you can say it better."</p>
  }
}

table meaning_of(shape: Shape) -> Str {
  :universal   => "It says that something is true of all things of some kind."
  :existential => "It says that at least one thing has some property."
  :implies     => "It promises one thing whenever another is true."
  :equivalent  => "It says that two things are both true or both false."
  :both        => "It makes two claims at once."
  :either      => "It says that at least one of two things is true."
  :denied      => "It says that something is false."
  :plain       => "There’s no logic left to take apart, only mathematics."
}
