// What stands above and below the sheet: the count of gaps, the ways to take it away, and the key.
import browser
import icons { Icon }
import widgets/toasts
import ../desk
import ../interview/export { as_text }
import ../interview/proof { Proof, open_gaps }
import ../outline/lines { Line }

pub view GapCount(lines: List<Line>) {
  live count = open_gaps(lines)

  <span class="badge gap-count" class.warning={@count > 0} class.success={@count == 0}>
    if @count == 0 { "No gaps left" } else { "{@count.with_noun("open gap", "open gaps")}" }
  </span>
}

pub view Toolbar(proof: Proof) {
  action copy_outline() {
    skip if running

    if await Clipboard.write(as_text(proof)) {
      toasts.show("Copied the outline.", kind: :success)
    } else {
      toasts.show("This browser wouldn’t copy it.", kind: :error)
    }
  }

  <div class="toolbar">
    <span role="status"><GapCount lines={desk.lines}/></span>
    <button class="ghost small" on.click={copy_outline()}>
      <Icon name={icons.clipboard_copy}/> "Copy"
    </button>
    <button class="ghost small" on.click={Window.print()}>
      <Icon name={icons.printer}/> "Print"
    </button>
  </div>
}

pub view Key() {
  <ul class="key" aria-label="What the colors mean">
    <li><var data-role="arbitrary">"x"</var> " is arbitrary"</li>
    <li><var data-role="chosen">"y"</var> " is yours to choose"</li>
    <li><var data-role="obtained">"z"</var> " is handed to you by a fact"</li>
  </ul>
}
