// A proof adviser, which takes a claim apart and writes the outline of its proof.
import icons { Icon }
import site
import widgets/dialog
import widgets/shortcuts
import widgets/toasts
import ./desk
import ./views/start { Start }
import ./views/workspace { Workspace }

const config = site.Config { base: "./" }

type Command = undo | redo

const commands: List<shortcuts.Command<Command>> = [
  shortcuts.Command { id: :undo, label: "Undo", keys: "mod+z" },
  shortcuts.Command { id: :redo, label: "Redo", keys: "mod+shift+z" },
]

view Page() {
  var listener = shortcuts.Listener()

  <div
    on.keydown={match @listener.press(event, commands) {
      some(:undo) => desk.step_back()
      some(:redo) => desk.step_forward()
      none => {}
    }}
  >
    <header class="bar">
      <a class="name" href="?">
        <span class="mark" aria-hidden="true">"∀∃"</span> "How to Start This Proof"
      </a>
      if desk.entry is not none {
        <button
          class="ghost icon"
          aria-label="Undo"
          disabled={not desk.can_undo}
          on.click={desk.step_back()}
        >
          <Icon name={icons.undo_2}/>
        </button>
        <button
          class="ghost icon"
          aria-label="Redo"
          disabled={not desk.can_redo}
          on.click={desk.step_forward()}
        >
          <Icon name={icons.redo_2}/>
        </button>
        <a class="button" href="?">"New claim"</a>
      }
    </header>
    if desk.entry is some(entry) {
      <Workspace key={entry.id} proof={entry.proof}/>
    } else {
      <Start/>
    }
    <dialog.ConfirmDialog/>
    <toasts.ToastList/>
  </div>
}
