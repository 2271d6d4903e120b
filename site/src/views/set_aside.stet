// What was written for gaps that the outline no longer has.
import ../desk

pub view SetAside() {
  if not desk.writing_set_aside.is_empty() {
    <details class="set-aside">
      <summary>"Writing that’s set aside"</summary>
      <p class="hint">
        "You wrote these before the claim or an approach changed. Each goes back if its gap does, and you can copy from it."
      </p>
      <ul>
        for text in desk.writing_set_aside { <li class="math">{text}</li> }
      </ul>
    </details>
  }
}
