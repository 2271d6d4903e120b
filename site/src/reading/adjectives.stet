// Finds the adjectives that have letters in them, as "n × n" and "k-regular" do. Such a letter
// describes a thing, and doesn't name it.
import ../notation/names { has_ordinary_word }
import ../notation/runs { is_among, is_word, run_at, runs }
import ../notation/vocabulary { could_be_noun, is_prose }
import ./marks { Mark, marks }

// A statement follows one of these, and may start with a product such as "2 x y".
const statement_openings = "if then that whenever and or iff implies not"

const relations: List<Str> = [",", ":", "=", "≠", "<", ">", "≤", "≥", "∈", "∉", "⊆", "⊂", "→"]

pub fn adjectives_in(text: Str) -> List<Mark> {
  sizes_in(text) + word_marks(text).filter(word => is_hyphenated(text[word.start..word.end]))
}

pub fn opens_with_adjective(text: Str) -> Bool { adjectives_in(text).any(it => it.start == 0) }

// Writes "an n x n matrix" with a ×, so that the x isn't taken for a variable.
pub fn with_times_signs(text: Str) -> Text {
  if not text.contains(" x ") { return text }
  var written: Text = text
  for size in reverse sizes_in(text) {
    before = runs(size.before(text).lower_ascii()).last() else ""
    if before == "a" or (is_prose(before) and not is_among(before, statement_openings)) {
      signed = text[size.start..size.end].replace(" x ", " × ")
      written = "{written[..size.start]}{signed}{written[size.end..]}"
    }
  }

  written
}

// A noun has to follow, or else it's a product.
fn sizes_in(text: Str) -> List<Mark> {
  places = word_marks(text)
  words: List<Text> = places.map(word => "{text[word.start..word.end]}")
  var found = List<Mark>(), first = 0
  while first < words.size {
    var last = first
    while run_at(words, last + 1) is "×" | "x"
        and could_be_dimension(words[last])
        and could_be_dimension(run_at(words, last + 2)) {
      last += 2
    }

    is_product = last > first or (words[first].contains("×") and could_be_dimension(words[first]))
    next = run_at(words, last + 1)
    if is_product and (is_hyphenated(next) or could_be_noun(run_at(runs(next), 0))) {
      found.push(Mark { start: places[first].start, end: places[last].end })
    }

    first = last + 1
  }

  found
}

// This is the m or the "(n + 1)" of "an m × (n + 1) matrix".
fn could_be_dimension(word: Str) -> Bool {
  word != "" and not has_ordinary_word(word) and marks(word, relations).is_empty()
}

fn is_hyphenated(word: Str) -> Bool {
  hyphen = marks(word, ["-"]).last() else return false
  is_word(run_at(runs(hyphen.after(word)), 0)) and marks(hyphen.before(word), relations).is_empty()
}

// What's in brackets stays in one word.
fn word_marks(text: Str) -> List<Mark> {
  var found = List<Mark>(), start = 0
  for space in marks("{text} ", [" "]) {
    found.push(Mark { start, end: space.start })
    start = space.end
  }

  found
}
