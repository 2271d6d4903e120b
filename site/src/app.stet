// A proof adviser, which takes a claim apart and writes the outline of its proof.
import ./interview/examples { showpiece }
import ./views/sheet { GapWords, Sheet }

view Page() {
  live proof = showpiece()

  <main class="flow">
    <h1>"How to Start This Proof"</h1>
    <Sheet proof={@proof} lines={@proof.lines()}>
      view gap(line, found) {
        <div class="gap" class.is-open={found.is_open()}><GapWords line={line} gap={found}/></div>
      }
    </Sheet>
  </main>
}
