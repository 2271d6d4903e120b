// Writes a proof as plain text, to paste into notes or a message.
import ../logic/naming { free_names }
import ../logic/wording { capitalized, text_of, worded }
import ../outline/gaps { Gap }
import ../outline/lines { Line }
import ../outline/notes { note_for, preamble }
import ./proof { Proof, open_gaps }

pub fn as_text(proof: Proof) -> Text {
  lines = proof.lines()
  rows = [
    "{proof.heading()} {text_of(capitalized(worded(proof.shown_target())))}.",
    "",
    "Proof. {text_of(preamble(free_names(proof.target())))}",
  ] + lines.flat_map(line => rows_for(line))

  rows.map(row => "{row.trim_end()}\n").join("") + if open_gaps(lines) == 0 { "∎\n" } else { "" }
}

fn rows_for(line: Line) -> List<Text> {
  indent = "  ".repeat(line.depth)
  words = indent + line.words

  // A base case with dots could be misread without its note.
  note = if line.step is :begin(_) { text_of(note_for(line)) } else { "" }
  gap = line.gap else return [if note == "" { words } else { "{words} ({note})" }]
  [words] + gap_text(line, gap).lines().map(row => "{indent}  {row}")
}

fn gap_text(line: Line, gap: Gap) -> Text {
  match (gap.status, gap.need) {
    (:filled(text), :value(name)) => "{name} = {text}"
    (:filled(text), _) => text
    (_, :value(name)) => "[GAP: a value for {name}. {text_of(note_for(line)).trim()}]"
    else => "[GAP]"
  }
}
