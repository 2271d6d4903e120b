// The screen for one proof: the adviser on one side, and what it has written on the other.
import ../desk
import ../interview/proof { Proof }
import ./adviser { Adviser }
import ./sheet { GapWords, Sheet }

pub view Workspace(proof: Proof) {
  <main class="workspace">
    <h1 class="sr-only">"Your proof"</h1>
    <div class="side"><Adviser proof={proof}/></div>
    <Sheet proof={proof} lines={desk.lines}>
      view gap(line, found) {
        <div class="gap" class.is-open={found.is_open()}><GapWords line={line} gap={found}/></div>
      }
    </Sheet>
  </main>
}
