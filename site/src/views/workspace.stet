// The screen for one proof: the adviser on one side, and what it has written on the other.
import ../desk
import ../interview/proof { Proof }
import ../interview/questions { is_decision }
import ../logic/wording { text_of }
import ../outline/gaps { Gap }
import ../outline/lines { Line }
import ./adviser { Adviser }
import ./sheet { GapWords, Sheet }
import ./structure { Structure }

pub view Workspace(proof: Proof) {
  <main class="workspace">
    <h1 class="sr-only">"Your proof"</h1>
    <div class="side"><Adviser proof={proof}/><Structure claimed={proof.claimed}/></div>
    <Sheet proof={proof} lines={desk.lines}>
      view gap(line, found) { <GapButton line={line} gap={found}/> }
      view controls(line) {
        if is_decision(line) {
          <button
            class="link change"
            aria-label="Change “{text_of(line.phrase)}”"
            on.click={desk.look_at(:approach(line.task.place))}
          >
            "Change"
          </button>
        }
      }
    </Sheet>
  </main>
}

// A gap waits until the whole claim has been taken apart, since its line may still change.
view GapButton(line: Line, gap: Gap) {
  live is_current =
    desk.question is :gap(at) | :approach(at) and desk.lines.get(at)?.gap?.key == gap.key

  <button
    class="plain gap"
    class.is-open={gap.is_open()}
    aria-current={if @is_current { "true" }}
    disabled={desk.entry?.proof.claimed.first_unread() is not none}
    on.click={desk.look_at(:gap(gap.key))}
  >
    <GapWords line={line} gap={gap}/>
  </button>
}
