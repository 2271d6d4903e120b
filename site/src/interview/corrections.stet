// An edit to a layer has the words under it taken apart afresh. This holds the opposites that were
// typed there, until their statements turn up again.
import ../logic/formula { Formula, Plain }
import ../reading/reader { cleaned }
import ./claims { Claim, Path, with_typing_marked }
import ./layers { layers_of }

// A plain statement, and where it stands in the claim.
pub data PlainAt { path: Path, plain: Plain }

// The newest come first. One with no typed opposite is here only to tell it from one that reads
// alike.
pub data Corrections { statements: List<PlainAt> = [] }

pub data SavedCorrections { statements: List<PlainAt> = [] }

// These came from a claim, and so may need the same repair as its statements.
pub Corrections is StandIn {
  fn stand_in(self) -> SavedCorrections { SavedCorrections { statements: @statements } }

  fn from_stand_in(take saved: SavedCorrections) -> Corrections? {
    Corrections {
      statements: saved.statements.map(it => PlainAt { ..it, plain: with_typing_marked(it.plain) }),
    }
  }
}

const full_stop = ascii_set(".")

pub fn Corrections.follow_change(edit self, before: Claim, after: Claim) {
  // A typed opposite is let go only once the claim has a statement with its words.
  claim every held in statements_in(before.formula) + old @statements {
    if held.plain.origin == :typed and not @statements.has(held) {
      any other in statements_in(after.formula) { gist(other.plain.text) == gist(held.plain.text) }
    }
  }

  now = statements_in(after.formula)
  gone = (statements_in(before.formula) + @statements).filter(
    held => not now.any(it => it.path == held.path and it.plain.text == held.plain.text)
  )
  typed = gone.filter(held => held.plain.origin == :typed)
  if typed.is_empty() { return @statements.clear() }

  answered = now.map(it => gist(it.plain.text))
  unread = layers_of(after.formula)
    .filter_map(it => if it.formula is :unread(words) { some(gist(words)) } else { none })
  awaited = typed.filter(held => {
    words = gist(held.plain.text)
    not answered.has(words) or unread.any(it => it.contains(words))
  })

  @statements = gone.filter(held => awaited.any(it => it.plain.text == held.plain.text))
}

// The part that a question starts from. Unread words that had a typed opposite are that plain
// statement again, whatever the reader would make of them.
pub fn Corrections.recalled(self, claimed: Claim, path: Path, part: Formula) -> Formula {
  if part is :unread(words) and chosen(@statements, claimed, path, words) is some(plain) {
    return :plain(plain)
  }

  part
}

// The opposite that was typed for the words that are about to replace a part, or "" if there's
// none.
pub fn Corrections.opposite_for(self, claimed: Claim, path: Path, words: Str) -> Text {
  part = claimed.part_at(path) else return ""
  chosen(statements_in(part, path) + @statements, claimed, path, words)?.opposite else ""
}

pub fn reads_alike(a: Str, b: Str) -> Bool { gist(a) == gist(b) }

// Of several that read alike, it's the one that was in this place, or else the next that's unused.
fn chosen(statements: [PlainAt], claimed: Claim, path: Path, words: Str) -> Plain? {
  if statements.is_empty() { return none }
  wanted = gist(words)
  alike = statements.filter(it => gist(it.plain.text) == wanted)
  typed = alike.filter(it => it.plain.origin == :typed)
  if typed.is_empty() { return none }

  used = statements_in(claimed.formula).map(it => (it.plain.text, it.plain.opposite))
  spare = typed.filter(it => not used.has((it.plain.text, it.plain.opposite)))
  here = alike.first_where(it => it.path == path) else return (spare.first() else typed[0]).plain
  if here.plain.origin == :typed { return here.plain }

  // This place had no opposite, but an earlier statement may have moved into it.
  spare.first_where(it => it.path < path)?.plain
}

// A denied statement is shown as its opposite, so it's those words that would be read again.
fn statements_in(formula: Formula, start: Path = []) -> List<PlainAt> {
  layers_of(formula, start).filter_map(layer => match layer.formula {
    :plain(plain) => some(PlainAt { path: layer.path, plain })
    :denied(:plain(plain)) if plain.origin == :typed => some(PlainAt {
      path: layer.path,
      plain: Plain { text: plain.opposite, opposite: plain.text, origin: :typed },
    })
    else => none
  })
}

// The words, apart from what the page changes as it takes a sentence apart.
fn gist(words: Str) -> Text { cleaned(words).trim_end_chars(full_stop) }
