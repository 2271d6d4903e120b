// Cuts text into the units that the rest of this folder looks at.

pub fn is_latin(c: Char) -> Bool { c is 'a'..='z' | 'A'..='Z' }

// Σ and Π are left out, since they stand for sums and products.
pub fn is_greek(c: Char) -> Bool {
  c is 'α'..='ω' | 'Α'..='Ω' | 'ϵ' | 'ϕ' and c is not 'Σ' | 'Π'
}

pub fn is_subscript(c: Char) -> Bool { c is '₀'..='₉' }

// Each stretch of Latin letters is one run, and so is each other character.
pub fn runs(text: Str) -> List<Text> {
  var found = List<Text>(), follows_letter = false
  for c in text.chars {
    is_letter = is_latin(c) or c is 'À'..='Ö' | 'Ø'..='ö' | 'ø'..='ž'
    if not (is_letter and follows_letter) { found.push("") }
    found[found.size - 1].push_char(c)
    follows_letter = is_letter
  }

  found
}

// The run at a position, or "" past either end.
pub fn run_at(all: [Text], at: Int) -> Str {
  if 0 <= at < all.size { all[at] } else { "" }
}

pub fn is_one_letter(run: Str) -> Bool { run.char_list() is [c] and (is_latin(c) or is_greek(c)) }

pub fn is_word(run: Str) -> Bool { run.char_count() > 1 }

pub fn is_digit(run: Str) -> Bool { run.char_list() is ['0'..='9'] }

// The names of a list such as "m, n and k" are all small letters, or all capitals.
pub fn is_same_case(a: Str, b: Str) -> Bool { (a.lower_ascii() == a) == (b.lower_ascii() == b) }

pub fn is_among(run: Str, words: Str) -> Bool {
  words.contains(run) and words.words().any(word => word == run)
}
