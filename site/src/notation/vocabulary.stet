// The words and signs that tell a formula from English.
import ./runs { is_among, is_word }

// "mod" isn't a function's name, but it belongs in a formula just as they do.
const functions = """
  sin cos tan cot sec csc arcsin arccos arctan sinh cosh tanh log ln exp min max gcd lcm mod det dim
  ker sup inf lim deg abs arg ord sgn tr Re Im rank trace floor ceil round dist diam span Aut Var
  """

// These are words wherever they stand, and so is a function's name.
pub const fixed_words = """
  and the for all any not odd one two sum set its has are iff zero half true false area size mean
  """

// These are words unless they stand in a formula, as "by" does in "ax + by = 1".
pub const short_words = "am an as at be by do go if in is it no of on or so to up we th"

// After one of these, "a" is a variable: compare "a divides b" with "a prime".
pub const linking_words = """
  is are be in and or then such with for has have does divides equals lies belongs mod times plus
  minus if iff implies to by of squared satisfies converges contains exceeds whenever only where
  there we satisfying
  """

// Nor does "a" stand before one of these as an article, though "an" may: "an onto function".
pub const helping_words = """
  can cannot could must may might will would should was were over under from at on into between
  above below as but nor when while unless that which itself also never factorial modulo
  """

// These short words are everyday products too.
pub const product_words = "am an at by"

// "For all sufficiently small h" is about every h past some point.
pub const sizes: List<Str> = [
  "sufficiently large", "sufficiently small", "sufficiently close", "large enough", "small enough",
  "close enough", "arbitrarily large", "arbitrarily small",
]

const number_words = "one two three four five six seven eight nine ten"

// Whether a word is a whole number, in figures or spelled out.
pub fn is_number(word: Str) -> Bool {
  word.parse_digits(10) is not none or is_among(word.lower_ascii(), number_words)
}

pub fn is_function(run: Str) -> Bool { run.size > 1 and is_among(run, functions) }

// Whether a run could be an English word. A pair such as "kn" couldn't.
pub fn is_prose(run: Str) -> Bool {
  is_word(run)
    and not is_function(run)
    and (run.size > 2 or is_among(run.lower_ascii(), short_words))
}

// Whether a word could come after an adjective, as "matrix" could and "divides" couldn't.
pub fn could_be_noun(run: Str) -> Bool {
  is_prose(run) and not is_among(run, linking_words) and not is_among(run, helping_words)
}

// Whether a word ends as a plural does, or a verb such as "generates".
pub fn ends_in_s(word: Str) -> Bool {
  is_word(word)
    and word.ends_with("s")
    and not ["ss", "is", "us", "series"].any(ending => word.ends_with(ending))
}

// What follows one of these is a formula.
pub const leading_operators = "+ − = ≠ < > ≤ ≥ · * / ^"

pub fn is_operator(run: Str) -> Bool {
  is_among(run, leading_operators) or is_among(run, "× ∈ ∉ ⊆ ⊈ ∪ ∩ ≡ ≢ ∣ ∤")
}
