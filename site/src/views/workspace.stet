// The screen for one proof: the adviser on one side, and what it has written on the other.
import widgets/tabs
import ../desk
import ../interview/proof { Proof }
import ../interview/questions { is_decision }
import ../outline/gaps { Gap }
import ../outline/lines { Line }
import ./adviser { Adviser }
import ./negation { Negation }
import ./set_aside { SetAside }
import ./sheet { GapWords, Sheet }
import ./structure { Structure }
import ./toolbar { Key, Toolbar }

table Page | title: Str {
  outline  | "Outline"
  negation | "Negation"
}

pub view Workspace(proof: Proof) {
  var page = Page.outline

  <main class="workspace">
    <h1 class="sr-only">"Your proof"</h1>
    <div class="side"><Adviser proof={proof}/></div>
    <div class="pages">
      <div class="controls">
        <tabs.Tabs
          id="pages"
          aria-label="Pages"
          items={Page.all}
          selected={@page}
          on.select={@page = value}
        >
          view label(tab) { "{tab.title}" }
        </tabs.Tabs>
        <Toolbar proof={proof}/>
      </div>
      <tabs.Panel id="pages">
        match @page {
          :outline => <LiveSheet proof={proof}/>
          :negation => <Negation
            proof={proof}
            on.switch={
              desk.switch_sides()
              @page = :outline
            }
          />
        }
      </tabs.Panel>
      <SetAside/>
      <Structure claimed={proof.claimed}/>
    </div>
  </main>
}

view LiveSheet(proof: Proof) {
  <Sheet proof={proof} lines={desk.lines}>
    view gap(line, found) { <GapButton line={line} gap={found}/> }
    view controls(line) {
      if is_decision(line) {
        <button
          class="link change"
          aria-label="Change “{line.words}”"
          on.click={desk.look_at(:approach(line.task.place))}
        >
          "Change"
        </button>
      }
    }
  </Sheet>
  <Key/>
}

// A gap waits until the whole claim has been taken apart and its letters are settled, since its
// line may still change.
view GapButton(line: Line, gap: Gap) {
  live is_current =
    desk.question is :gap(at) | :approach(at) and desk.lines.get(at)?.gap?.key == gap.key

  <button
    class="plain gap"
    class.is-open={gap.is_open()}
    aria-current={if @is_current { "true" }}
    disabled={desk.entry?.proof.claimed.first_unread() is not none or not desk.doubts.is_empty()}
    on.click={desk.look_at(:gap(gap.key))}
  >
    <GapWords line={line} gap={gap}/>
  </button>
}
