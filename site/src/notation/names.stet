// Finds the variables in a person's words. A name is one letter, perhaps with a subscript number.
import ./runs { is_among, is_digit, is_latin, is_one_letter, is_subscript, is_word, run_at, runs }
import ./tidy { in_small_digits, subscript_digits }

pub type Piece = name(Text) | words(Text)

// "mod" isn't a function's name, but it belongs in a formula just as they do.
const functions = """
  sin cos tan cot sec csc arcsin arccos arctan sinh cosh tanh log ln exp min max gcd lcm mod det dim
  ker sup inf lim deg abs arg ord sgn tr Re Im rank trace floor ceil
  """

// These are words wherever they stand, and so is a function's name.
const fixed_words = """
  and the for all any not odd one two sum set its has are iff zero half true false area size mean
  """

// These are words unless they stand in a formula, as "by" does in "ax + by = 1".
const short_words = "am an as at be by do go if in is it no of on or so to up we th"

// After one of these, "a" is a variable: compare "a divides b" with "a prime".
const linking_words = """
  is are be in and or then such with for has have does divides equals lies belongs mod times plus
  minus if iff implies to by of squared satisfies converges contains exceeds whenever only where
  there we
  """

pub fn pieces(text: Str) -> List<Piece> {
  all = runs(text)
  var found = List<Piece>()
  for at, run in all {
    if is_made_of_names(all, at) {
      for letter in run.chars { found.push(:name("{letter}")) }
      continue
    }

    is_index = run.char_list().all(is_subscript)
    match found.pop() {
      some(:name(name)) if is_index => found.push(:name(name + run))
      some(:words(words)) => found.push(:words(words + run))
      some(other) => found.append([other, :words(run)])
      none => found.push(:words(run))
    }
  }

  found
}

pub fn names_in(text: Str) -> List<Text> {
  pieces(text).filter_map(piece => if piece is :name(name) { some(name) } else { none })
}

pub fn is_name(text: Str) -> Bool { pieces(text) is [:name(_)] }

// Whether there's a word that isn't a function's name. An abbreviation such as "a.e." is one.
pub fn has_ordinary_word(text: Str) -> Bool {
  all = runs(text)
  for at, run in all {
    is_abbreviated =
      is_one_letter(run) and run_at(all, at + 1) == "." and is_one_letter(run_at(all, at + 2))
    if is_abbreviated or (is_word(run) and not is_notation(all, at)) { return true }
  }

  false
}

// Returns `wanted` if it's free, and otherwise the same letter with the first subscript that is.
pub fn fresh_name(wanted: Str, taken: [Text]) -> Text {
  claim not taken.has(result)
  claim if not taken.has(wanted) { result == wanted }

  var name: Text = wanted, number = 0
  while taken.has(name) {
    number += 1
    name = wanted.first_chars(1) + in_small_digits("{number}", subscript_digits)
  }

  name
}

// Whether a run is a variable, or a product of variables such as "ab".
fn is_made_of_names(all: [Text], at: Int) -> Bool {
  run = all[at]
  if is_article(all, at) or is_among(run, fixed_words) or is_among(run, functions) { return false }
  if run_at(all, at - 1) is "'" | "’" and is_word(run_at(all, at - 2)) { return false }
  if is_one_letter(run) { return true }
  if not run.char_list().all(is_latin) { return false }

  lower = run.lower_ascii()
  vowels = lower.char_list().count(c => "aeiouy".contains("{c}"))
  starts_phrase = run_at(all, at + 1) == " " and is_word(run_at(all, at + 2))
  could_be_product = run.size <= 3 or (run.size <= 5 and vowels <= 2 and not starts_phrase)
  if could_be_product and is_in_formula(all, at) { return true }
  if run.size == 2 { return not is_among(lower, short_words) }
  "abcd xyz".contains(lower) or vowels == 0
}

// Whether a run of several letters is surely a function's name or a product.
fn is_notation(all: [Text], at: Int) -> Bool {
  run = all[at]
  if is_among(run, functions) or not names_in(run).is_empty() { return true }

  // This is the "area" of "x = area(T)", but not the "near" of "x > 0 near(0)".
  is_applied = run_at(all, at + 1) is "(" | "\{" and not is_among(run.lower_ascii(), short_words)
  is_apart = run_at(all, at - 1) == " " and not is_operator(run_at(all, at - 2))
  if is_applied and not is_apart { return true }

  // The "+" of "at +∞" is a sign, and a longer run such as "const" may well be a word.
  has_sign =
    run_at(all, at + 1) == " " and run_at(all, at + 2) == "+" and run_at(all, at + 3) != " "
  is_short = run.size <= 3 or is_digit(run_at(all, at - 1))
  is_short and not has_sign and is_made_of_names(all, at)
}

fn is_operator(run: Str) -> Bool {
  is_among(run, "+ − = ≠ < > ≤ ≥ · * / ^ × ∈ ∉ ⊆ ⊈ ∪ ∩ ≡ ≢ ∣ ∤")
}

fn is_article(all: [Text], at: Int) -> Bool {
  if all[at] is not "a" | "A" | "an" or run_at(all, at + 1) != " " { return false }
  next = run_at(all, at + 2)
  is_word(next) and not is_among(next, linking_words)
}

fn is_in_formula(all: [Text], at: Int) -> Bool {
  (before, after) = (run_at(all, at - 1), run_at(all, at + 1))
  left = if before == " " { run_at(all, at - 2) } else { before }
  right = if after == " " { run_at(all, at + 2) } else { after }
  is_digit(before)
    or is_among(left, "+ − = ≠ < > ≤ ≥ · * / ^")
    or is_among(right, "+ = ≠ < > ≤ ≥ · * / ^ ² ³")
}
