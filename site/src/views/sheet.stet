// The outline, drawn as a sheet of paper.
import ../interview/proof { Proof, open_gaps }
import ../logic/naming { free_names }
import ../logic/wording { capitalized, worded }
import ../outline/gaps { Gap }
import ../outline/lines { Line }
import ../outline/notes { note_for, preamble }
import ./typeset { Math, Words }

// `gap` draws each gap, and `controls` anything that follows a line's words.
pub view Sheet(proof: Proof, lines: List<Line>, gap: view(Line, Gap), controls: view(Line)) {
  <div class="paper sheet">
    <p class="statement">
      <strong>"{proof.heading()} "</strong>
      <Words phrase={capitalized(worded(proof.shown_target()))}/>
      "."
    </p>
    <p class="preamble"><em>"Proof. "</em><Words phrase={preamble(free_names(proof.target()))}/></p>
    <ol class="lines" aria-label="Outline">
      for at, line in lines key at {
        <li style.--depth="{line.depth}">
          <p class="words"><Words phrase={line.phrase} known={line.variables()}/></p>
          controls(line)
          note = note_for(line)
          if not note.is_empty() {
            <p class="note"><Words phrase={note} known={line.variables()}/></p>
          }
          if line.gap is some(found) { gap(line, found) }
        </li>
      }
    </ol>
    <p class="end" class.is-done={open_gaps(lines) == 0} aria-hidden="true">"∎"</p>
  </div>
}

// What a gap says: the person's answer if it stands, and otherwise what's wanted.
pub view GapWords(line: Line, gap: Gap) {
  if gap.status is :filled(text) {
    if gap.need is :value(name) {
      <Math text="{name} = {text}" known={line.variables()}/>
    } else {
      <Math text={text} known={line.variables()}/>
    }
  } else {
    <span class="tag">"Gap"</span>
    " "
    match gap.need {
      _ if gap.status is :stale(_) => "Something above has changed. Check your answer."
      :value(name) => <span>"Your value for " <Math text={name} known={line.variables()}/></span>
      :argument => "Your argument"
      :approach => "Pick an approach"
      :structure => "Still to be taken apart"
    }
  }
}
