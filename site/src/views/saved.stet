// The proofs that were begun in this browser.
import icons { Icon }
import widgets/dialog
import ../desk { Entry }
import ../logic/wording { capitalized, text_of, worded }
import ./toolbar { GapCount }
import ./typeset { Words }

pub view SavedProofs() {
  if not desk.entries.is_empty() {
    <section class="saved" tabindex="-1">
      <h2>"Your proofs"</h2>
      <ul>
        for entry in desk.entries { <SavedProof entry={entry}/> }
      </ul>
    </section>
  }
}

view SavedProof(entry: Entry) {
  live title = capitalized(worded(entry.proof.claimed.shown()))

  action ask_to_delete() {
    skip if running

    (id, detail) = (entry.id, text_of(@title))
    if await dialog.confirm("Delete this proof?", detail, accept: "Delete", is_destructive: true) {
      desk.delete(id)
    }
  }

  <li>
    <a href="?proof={entry.id}"><Words phrase={@title}/></a>
    if entry.proof.is_disproof { <span class="badge">"Disproof"</span> }
    <GapCount lines={entry.proof.lines()}/>
    <button class="ghost icon" aria-label="Delete “{text_of(@title)}”" on.click={ask_to_delete()}>
      <Icon name={icons.trash_2}/>
    </button>
  </li>
}
