// The words for kinds and sets of integers. known_integers.stet uses them to tell that a letter is
// an integer, and ranges.stet to tell just which integers it ranges over, which takes more.
import ./marks { marks }

// The first two are all of those numbers. The others aren't known exactly, so an induction could be
// about other numbers than the claim is: the primes leave gaps, books differ on the whole numbers,
// and a plain N may be some other set.
pub type Numbers = naturals | integers | some_naturals | some_integers

const after_nouns: List<Str> = [
  "greater ", "less ", "at ", "divisible ", ">", "≥", "<", "≤", "between ", "with ", "such that ",
]

// "Every integer greater than 1 is …" has its limit in its kind. This cuts it off, with its space.
pub fn cut_at_limit(kind: Str) -> (Str, Str) {
  lower = kind.lower_ascii()
  space = marks(kind, [" "])
      .first_where(it => after_nouns.any(word => lower[it.end..].starts_with(word)))
    else return (kind, "")
  (kind[..space.start], kind[space.start..])
}

// A noun and its adjectives, as the tables below have them.
pub fn in_singular(words: Str) -> Text { words.lower_ascii().trim_suffix("s") }

// The least integer that an adjective allows, if it rules out the negative ones.
pub table least_for(adjective: Str) -> u8? {
  "positive"                      => 1
  "nonnegative" or "non-negative" => 0
  else                            => none
}

pub table numbers_called(noun: Str) -> Numbers? {
  "natural" or "natural number"                => :naturals
  "integer"                                    => :integers
  "prime" or "prime number" or "prime integer" => :some_naturals
  "composite" or "composite number"            => :some_naturals
  "composite integer"                          => :some_naturals
  "perfect square"                             => :some_naturals
  "whole number"                               => :some_integers
  else                                         => none
}

// ℕ₀ and ℤ⁺ do have a first number, but the page offers no induction on them.
pub table numbers_in(set: Str) -> Numbers? {
  "ℕ"                    => :naturals
  "ℤ"                    => :integers
  "N" or "ℕ₀" or "ℕ⁺"    => :some_naturals
  "ℤ⁺" or "ℤ^+" or "Z^+" => :some_naturals
  "Z"                    => :some_integers
  else                   => none
}
