// The page's state: the proofs that are saved in this browser, and the one that's open.
import json { Json }
import router
import storage
import extra/undo
import ./interview/claims { Claim }
import ./interview/inductions { Candidate }
import ./interview/proof { Proof }
import ./interview/questions { Focus, focus_below, question_for }
import ./interview/set_aside { Writing, set_aside }
import ./outline/gaps { Gap }
import ./outline/moves { Approach, Induction }
import ./reading/ranges { Naturals }

// `unsaved` has what's been typed for a gap but not yet put in it, so that looking elsewhere loses
// nothing. Its keys come from `unsaved_key`.
pub data Entry { key id: Int, proof: Proof, unsaved: Map<Text, Text> = Map() }

data Notebook { entries: List<Entry> = [], next_id: Int = 1 }
Notebook is Json

var history = undo.History<Proof>.new(max_steps: 200)
var focus = Focus.next

// Undoing past another tab's change would erase it.
live notebook = storage.slot("proofs", Notebook {}, on.outside_change: @history.clear())
live open_id = router.query("proof")?.to_int()

pub live entries = @notebook.value.entries
pub live entry = @entries.first_where(it => it.id == @open_id)
pub live is_unreadable = @notebook.is_unreadable
pub live is_missing = @open_id is not none and @entry is none

// This doesn't change with each key that's typed, as the entry does, so nor do the lines.
live open_proof = @entry?.proof

pub live lines = @open_proof?.lines() else []
pub live doubts = @open_proof?.open_doubts() else []
pub live question = @open_proof.map(it => question_for(it, @lines, @focus)) else :finished
pub live writing_set_aside = @entry.map(it => set_aside(it.writing(), @lines)) else []
pub live can_undo = @history.can_undo()
pub live can_redo = @history.can_redo()

task start_afresh {
  restart on @open_id

  @history.clear()
  @focus = :next
}

pub fn begin(words: Str) {
  proof = Proof.of_words(words)
  id = @notebook.change(it => {
    it.entries.insert(0, Entry { id: it.next_id, proof })
    it.next_id += 1
    it.next_id - 1
  })

  router.push("?proof={id}")
  Window.focus("question")
}

pub fn delete(id: Int) {
  @notebook.change(it => it.entries.retain(saved => saved.id != id))
}

pub fn look_at(take wanted: Focus) {
  @focus = wanted
  Window.focus("question")
}

pub fn set_claim(claimed: Claim) {
  change(proof => proof.set_claim(claimed))
  look_at(:next)
}

pub fn set_proof(answered: Proof) {
  change(proof => proof = answered)
  look_at(:next)
}

pub fn pick(place: Str, approach: Approach) {
  change(proof => proof.pick(place, approach))
  look_at(:next)
}

pub fn induct(candidate: Candidate, induction: Induction, naturals: Naturals?) {
  change(proof => proof.induct(candidate, induction, naturals))
  look_at(:next)
}

pub fn switch_sides() {
  change(proof => proof.is_disproof = not proof.is_disproof)
  look_at(:next)
}

pub fn typed_for(gap: Gap) -> Text { @entry?.unsaved.get(unsaved_key(gap)) else gap.text() }

pub fn keep_typed(gap: Gap, text: Text) {
  key = unsaved_key(gap)
  change_entry(it => it.unsaved[key] = text)
}

pub fn fill(at: Size, gap: Gap, text: Text) {
  key = unsaved_key(gap)
  change_entry(it => _ = it.unsaved.swap_remove(key))
  change(proof => proof.fill(gap, text))
  skip_past(at)
}

pub fn skip_past(at: Size) { look_at(focus_below(@lines, at)) }

pub fn step_back() { travel(proof => @history.undo(edit proof)) }
pub fn step_forward() { travel(proof => @history.redo(edit proof)) }

fn travel(move: fn(edit Proof) -> Bool) {
  var proof = copy @entry?.proof else return
  if move(edit proof) { save(proof) }
  @focus = :next
}

fn change(make_change: fn(edit Proof)) {
  var proof = copy @entry?.proof else return
  @history.change(edit proof, make_change)
  save(proof)
}

fn save(proof: Proof) { change_entry(it => it.proof = proof) }

fn change_entry(make_change: pure fn(edit Entry)) {
  id = @open_id
  @notebook.change(it => {
    for edit saved in it.entries {
      if saved.id == id { make_change(edit saved) }
    }
  })
}

// A proof and its disproof can have gaps with the same key, so a key in `unsaved` starts with its
// side. Saved proofs have these words, so they can't be changed.
table side_prefix(is_disproof: Bool) -> Str {
  false => "false"
  true  => "true"
}

fn unsaved_key(gap: Gap) -> Text { side_prefix(@entry?.proof.is_disproof == true) + gap.key }

// All that's been typed for the side that's being worked on.
fn Entry.writing(self) -> List<Writing> {
  var found = @proof.answers().map((key, answer) => Writing { key, text: answer.text })
  for side_and_key, text in @unsaved {
    key = side_and_key.strip_prefix(side_prefix(@proof.is_disproof)) else continue
    found.push(Writing { key, text })
  }

  found
}
