// The words for the quantifiers and the connectives.

pub const universal_openings: List<Str> = ["for every ", "for all ", "for each ", "for any "]

pub const existential_openings: List<Str> = [
  "there exists ", "there exist ", "there is ", "there are ", "there's ", "for some ", "exists ",
]

pub const quantifier_openings: List<Str> = universal_openings + existential_openings

// These may also come after the statement, as in "n = 2k for some k".
pub const trailing_quantifiers: List<Str> = [
  " for some ", " for every ", " for all ", " for each ", " for any ",
]

pub const and_words: List<Str> = [" and ", ", but "]
pub const or_words: List<Str> = [" or "]
pub const iff_words: List<Str> = [" if and only if ", " iff "]

// The hypothesis comes before one of these.
pub const implying_words: List<Str> = [" implies that ", " implies ", " only if "]

// The arrow is kept apart, since it may also be that of "f: A → B".
pub const implying_words_and_arrow: List<Str> = implying_words + ["→"]

// The hypothesis comes after one of these.
pub const if_words: List<Str> = [" whenever ", " if "]

// Where two start at the same place the earlier one is found, so " if and only if " has to come
// before " if ".
pub const connectives: List<Str> =
  and_words + or_words + implying_words_and_arrow + iff_words + if_words
