// Finds the variables in a person's words. A name is one letter, perhaps with a subscript number.
import ./places { Place, closers, places }
import ./runs { is_among, is_digit, is_latin, is_one_letter, is_subscript, is_word, run_at, runs }
import ./tidy { in_small_digits, subscript_digits }
import ./vocabulary {
  ends_in_s, fixed_words, helping_words, is_function, is_operator, is_prose, leading_operators,
  linking_words, product_words, short_words, sizes,
}

pub type Piece = name(Text) | words(Text)

pub fn pieces(text: Str) -> List<Piece> {
  all = runs(text)
  placed = places(all)
  var found = List<Piece>()
  for at, run in all {
    if is_made_of_names(all, at, placed[at]) {
      for letter in run.chars { found.push(:name("{letter}")) }
      continue
    }

    is_index = run.char_list().all(is_subscript)
    match found.pop() {
      some(:name(name)) if is_index => found.push(:name(name + run))
      some(:words(words)) => found.push(:words(words + run))
      some(other) => found.append([other, :words(run)])
      none => found.push(:words(run))
    }
  }

  found
}

pub fn names_in(text: Str) -> List<Text> {
  pieces(text).filter_map(piece => if piece is :name(name) { some(name) } else { none })
}

pub fn is_name(text: Str) -> Bool { pieces(text) is [:name(_)] }

// Whether there's a word that isn't a function's name. An abbreviation such as "a.e." is one.
pub fn has_ordinary_word(text: Str) -> Bool {
  all = runs(text)
  placed = places(all)
  for at, run in all {
    is_abbreviated =
      is_one_letter(run) and run_at(all, at + 1) == "." and is_one_letter(run_at(all, at + 2))
    if is_abbreviated or (is_word(run) and not is_notation(all, at, placed[at])) { return true }
  }

  false
}

// Returns `wanted` if it's free, and otherwise the same letter with the first subscript that is.
pub fn fresh_name(wanted: Str, taken: [Text]) -> Text {
  claim not taken.has(result)
  claim if not taken.has(wanted) { result == wanted }

  var name: Text = wanted, number = 0
  while taken.has(name) {
    number += 1
    name = wanted.first_chars(1) + in_small_digits("{number}", subscript_digits)
  }

  name
}

// The first of the letters that's free, or else the first of them with a subscript.
pub fn unused(letters: Str, used: [Text]) -> Text {
  claim not used.has(result)

  names = letters.char_list().map(letter => "{letter}")
  names.first_where(name => not used.has(name)) else fresh_name(names[0], used)
}

// Whether a run is a variable, or a product of variables such as "ab".
fn is_made_of_names(all: [Text], at: Int, place: Place) -> Bool {
  run = all[at]
  if run == " " or is_article(all, at) { return false }
  if is_word(run) and (is_among(run, fixed_words) or is_function(run)) { return false }
  if run_at(all, at - 1) is "'" | "’" and is_word(run_at(all, at - 2)) { return false }
  if is_one_letter(run) { return true }
  if not run.char_list().all(is_latin) { return false }

  lower = run.lower_ascii()
  if could_be_product(all, at) and (is_in_formula(all, at) or fills_place(all, at, place)) {
    return true
  }

  // No noun follows the "an" of "twice an" or "an is even".
  if run == "an" { return ends_operand(all, at) or is_word(run_at(all, at + 2)) }
  if run.size == 2 { return not is_among(lower, short_words) }
  "abcd xyz".contains(lower) or vowels_in(run) == 0
}

fn could_be_product(all: [Text], at: Int) -> Bool {
  run = run_at(all, at)
  starts_phrase = run_at(all, at + 1) == " " and is_prose(run_at(all, at + 2))
  run.size <= 3 or (run.size <= 5 and vowels_in(run) <= 2 and not starts_phrase)
}

fn vowels_in(run: Str) -> Int {
  run.lower_ascii().char_list().count(c => "aeiouy".contains("{c}"))
}

// Whether a run of several letters is surely a function's name or a product.
fn is_notation(all: [Text], at: Int, place: Place) -> Bool {
  run = all[at]
  if is_function(run) or not names_in(run).is_empty() { return true }

  // This is the "area" of "x = area(T)", but not the "near" of "x > 0 near(0)".
  is_applied = run_at(all, at + 1) is "(" | "\{" and not is_among(run.lower_ascii(), short_words)
  is_apart = run_at(all, at - 1) == " " and not is_operator(run_at(all, at - 2))
  if is_applied and not is_apart { return true }

  // The "+" of "at +∞" is a sign, and a longer run such as "const" may well be a word.
  has_sign =
    run_at(all, at + 1) == " " and run_at(all, at + 2) == "+" and run_at(all, at + 3) != " "
  is_short = run.size <= 3 or is_digit(run_at(all, at - 1))
  is_short and not has_sign and is_made_of_names(all, at, place)
}

fn is_article(all: [Text], at: Int) -> Bool {
  if all[at] is not "a" | "A" | "an" or run_at(all, at + 1) != " " { return false }
  next = run_at(all, at + 2)
  if is_among(next, linking_words) or (all[at] != "an" and is_variable_by_grammar(all, at)) {
    return false
  }

  // "There is a y" has no product in it.
  if is_one_letter(next) and run_at(all, at - 4).lower_ascii() == "there" { return true }
  if is_function(next) { not has_argument(all, at + 2) } else { is_prose(next) }
}

// No article stands as the first "a" does in "a unique a", "a generates G", "a can be inverted",
// "a greater than 1" or "for a large enough". Nor does the A of "a set A containing x".
fn is_variable_by_grammar(all: [Text], at: Int) -> Bool {
  (before, next) = (run_at(all, at - 2), run_at(all, at + 2))
  is_verb = is_prose(next) and ends_in_s(next) and next.lower_ascii() == next
  is_size = sizes.has("{next} {run_at(all, at + 4)}") and run_at(all, at + 5) is "" | "," | ")"
  is_mid_sentence = run_at(all, at - 1) == " " and before is not "=" | "." | ":"
  is_verb
    or is_size
    or is_among(before, "unique every")
    or (is_among(next, helping_words) and run_at(all, at + 3) != "-")
    or (is_prose(next) and run_at(all, at + 4) == "than")
    or is_lone_participle(all, at + 2)
    or (run_at(all, at) == "A" and is_mid_sentence)
}

// Compare "a cubed" and "a divided by 2" with "a closed set".
fn is_lone_participle(all: [Text], at: Int) -> Bool {
  word = run_at(all, at)
  if not word.ends_with("ed") or word.ends_with("eed") or word == "hundred" { return false }
  (run_at(all, at + 1) != "," and ends_operand(all, at))
    or is_among(run_at(all, at + 2), "by to up down")
}

// Compare "a max(x, y)" and "a ln 2" with "a max of f".
fn has_argument(all: [Text], at: Int) -> Bool {
  after = run_at(all, at + 1)
  if after != " " { return after is not "" | "," | "." | ")" }
  not is_prose(run_at(all, at + 2))
    or (could_be_product(all, at + 2) and fills_place(all, at + 2, :argument))
}

// Whether a run stands where its place calls for a formula.
fn fills_place(all: [Text], at: Int, place: Place) -> Bool {
  run = run_at(all, at)
  next = if run_at(all, at + 1) == " " { run_at(all, at + 2) } else { "" }
  if place == :operand {
    // This leaves the words of "max(1, 2, up to n)" alone.
    is_english = is_prose(next) and not is_among(next, "times plus minus squared")
    return not (is_english and is_among(run.lower_ascii(), short_words))
  }

  // Compare "2 (akn)" with "2 (say)".
  is_remark = place == :aside and run.bytes.find_last_where(c => "aeiou".has(c)) is some(1..=4)
  if place == :anywhere or is_remark or run is "of" | "is" { return false }
  ends_operand(all, at) or (is_function(next) and is_among(run, product_words))
}

// Whether what follows a run would follow a formula, and not a word in the middle of a phrase.
fn ends_operand(all: [Text], at: Int) -> Bool {
  if run_at(all, at + 1) != " " { return run_at(all, at + 1) is not "-" | "'" | "’" | ":" }
  (next, beyond) = (run_at(all, at + 2), run_at(all, at + 3))
  if next is "−" | "|" | "‖" { return not is_one_letter(beyond) and not is_digit(beyond) }
  is_operator(next) or is_among(next, closers)
}

fn is_in_formula(all: [Text], at: Int) -> Bool {
  (before, after) = (run_at(all, at - 1), run_at(all, at + 1))
  left = if before == " " { run_at(all, at - 2) } else { before }
  right = if after == " " { run_at(all, at + 2) } else { after }
  is_digit(before)
    or [before, after].any(run => run.char_list() is [c] and is_subscript(c))
    or is_among(left, leading_operators)
    or is_among(right, "+ = ≠ < > ≤ ≥ · * / ^ ² ³")
}
