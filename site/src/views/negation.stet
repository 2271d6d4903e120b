// The claim's negation, and how it was reached.
import ../interview/flips { flips }
import ../interview/proof { Proof }
import ../logic/wording { capitalized, worded }
import ./typeset { Sentence, Words }

pub view Negation(proof: Proof, on.switch) {
  live shown = proof.claimed.shown()

  <div class="paper">
    <p><strong>"Claim. "</strong><Words phrase={capitalized(worded(@shown))}/>"."</p>
    <p class="negation">
      <strong>"Negation. "</strong><Words phrase={capitalized(worded(@shown.negated()))}/>"."
    </p>
    <div class="switch">
      <span>"Exactly one of the two is true."</span>
      <button on.click={on.switch()}>
        if proof.is_disproof { "Prove the claim after all" } else { "Disprove the claim instead" }
      </button>
    </div>
    <h2>"How the “not” works its way in"</h2>
    <ol class="flips">
      for at, flip in flips(@shown) key at {
        <li>
          <span class="before"><Sentence formula={flip.before}/></span>
          <span class="arrow" role="img" aria-label="is negated as">"⟶"</span>
          <span class="after"><Sentence formula={flip.after}/></span>
          <small>{flip.reason}</small>
        </li>
      }
    </ol>
  </div>
}
