// Checks what the person writes in a gap.
import ../notation/tidy { tidy }
import ../outline/gaps { Gap, names_in_value, stray_name }
import ../outline/lines { Line }
import ./mistakes { Mistake }

// Returns the text to keep. A value is refused just when it names something that isn't in scope
// yet.
pub fn accepted(typed: Str, line: Line, gap: Gap) -> Text fails Mistake {
  claim if gap.need is :value(name) {
    succeeds == every used in names_in_value(value_in(typed, name)) { line.task.scope.has(used) }
  }

  claim if gap.need is :value(name) and succeeds { result == value_in(typed, name) }

  :value(name) = gap.need else return typed.trim().lines().map(part => tidy(part)).join("\n")
  value = value_in(typed, name)
  if stray_name(value, line.task.scope) is some(stray) {
    fail Mistake { advice: why_not(stray, name, line) }
  }

  value
}

// People often write "δ = ε/3" where "ε/3" is wanted.
fn value_in(typed: Str, name: Str) -> Text {
  text = tidy(typed)
  (left, some(right)) = text.cut('=') else return text
  if left.trim() == name { right.trim() } else { text }
}

fn why_not(stray: Str, name: Str, line: Line) -> Text {
  if stray == name { return "{name} can’t be defined in terms of itself." }
  if line.task.spent.has(stray) {
    return "{name} can’t depend on {stray}, since the induction has put a number in its place."
  }

  if line.later.has(stray) {
    return "{name} can’t depend on {stray}, which is introduced after it. The same {name} has to work whatever {stray} turns out to be."
  }

  "{name} can’t depend on {stray}, which hasn’t been introduced here. If it’s only a helper, say it in words."
}
