// Each sentence is built from its parts, so its variables are known without reading it.
import ../logic/naming { free_names }
import ../logic/wording { sentence }
import ./reader { parsed }

table Letters | first: Str | second: Str {
  latin       | "x"        | "y"
  greek       | "ε"        | "δ"
  numbered    | "x₁"       | "x₂"
  with_a      | "a"        | "b"
}

table Kind | text: Str {
  unnamed  | ""
  noun     | "integer "
  worded   | "real number "
}

table Limit | text: Str {
  unlimited | ""
  positive  | " > 0"
  member    | " ∈ ℝ"
  inside    | " in [0, 1]"
}

data Described { kind: Kind, limit: Limit }

// `again` is how the second variable is led in.
table Wording | quantifier: Quantifier | opening: Str      | again: Str    | closing: Str {
  every       | :universal             | "for every "      | " and every " | ","
  all         | :universal             | "for all "        | " and "       | ","
  listed      | :universal             | "for all "        | ", "          | ","
  given       | :universal             | "given "          | " and any "   | ","
  exist       | :existential           | "there exist "    | " and "       | " such that"
  article     | :existential           | "there exists a " | " and a "     | " such that"
  satisfying  | :existential           | "there is a "     | " and some "  | " satisfying"
  having      | :existential           | "there exist "    | ", "          | " with"
}

fn binders_in(formula: Formula) -> List<(Quantifier, Text)> {
  :quantified(quantifier, binder, body) = formula else return []
  [(quantifier, copy binder.name)] + binders_in(body)
}

fn innermost(formula: Formula) -> Formula {
  if formula is :quantified(_, _, body) { innermost(body) } else { formula }
}

fn expect_reading(words: Str, wording: Wording, names: [Str], statement: Str) {
  formula = parsed(words)
  expect (words, binders_in(formula)) == (words, names.map(it => (wording.quantifier, "{it}")))
  expect (words, free_names(formula)) == (words, ["P"])
  expect innermost(formula) is :plain(plain) and plain.text == statement
}

test "each variable that a sentence introduces gets its quantifier, and none is left fixed" (
  wording: Wording,
  letters: Letters,
  first: Described,
  second: Described,
) {
  (x, y) = (letters.first, letters.second)
  head = "{wording.opening}{first.kind.text}{x}{first.limit.text}"
  expect_reading("{head}{wording.closing} P({x})", wording, [x], "P({x})")

  // Words after a bare comma begin the statement, as in "for all x, if y > 0, …".
  kind = if wording.again == ", " { "" } else { second.kind.text }
  both = "{head}{wording.again}{kind}{y}{second.limit.text}"
  expect_reading("{both}{wording.closing} P({x}, {y})", wording, [x, y], "P({x}, {y})")
}

test "a limit that compares two variables waits until both are introduced" (letters: Letters) {
  (x, y) = (letters.first, letters.second)
  for limit in ["≠ {x}", "with {x} < {y}", "in ℝ with {x} < {y}", "> 0 with {x} < {y}"] {
    words = "for all {x}, {y} {limit}, P({x}, {y})"
    expect_reading(words, :all, [x, y], "P({x}, {y})")
    expect parsed(words) is :quantified(_, binder, _) and names_in(binder.limit).is_empty()
  }
}

test "a condition ends where the statement begins" {
  for condition in ["with x < 1", "> 0 with x < 1", "> 0 such that x < 1", "satisfying x < 1"] {
    for pause in [", ", " "] {
      formula = parsed("for every x {condition}{pause}there is y such that P(x, y)")
      expect binders_in(formula) == [(:universal, "x"), (:existential, "y")]
      expect formula is :quantified(_, binder, _) and binder.limit.ends_with("with x < 1")
    }
  }

  for words in [
    "there is x > 0 with P(x, y) for all y",
    "there is x satisfying P(x, y) for all y",
  ] {
    expect binders_in(parsed(words)) == [(:existential, "x"), (:universal, "y")]
  }
}

test "a letter that only begins the statement isn't introduced" {
  for statement in [
    "y > 0",
    "y is positive, and x < y",
    "if y > 0, then x < y",
    "y > x implies there is z such that z < y",
    "y > x with probability 1",
    "y > x or for all z, z < y",
  ] {
    expect (statement, free_names(parsed("for all x > 0, {statement}"))) == (statement, ["y"])
  }
}

test "an a right after a quantifier is the variable only if no other is being introduced" {
  for statement in ["a + 0 = a", "a > 0", "b + a = a + b"] {
    expect parsed("∀a {statement}") == parsed("for every a, {statement}")
    expect parsed("∃a {statement}") == parsed("there exists a such that {statement}")
  }

  for rest in ["δ > 0 such that |x − a| < δ", "y with y > a", "y > x"] {
    expect parsed("there is a {rest}") == parsed("there is {rest}")
  }
}

// Each of these says how many, or denies, so it has no place in a kind.
const amounts: List<Str> = [
  "precisely one", "one and only one", "just one", "three", "3", "at least three", "at most two",
  "more than one", "fewer than five", "many", "several", "uncountably many", "not one", "not a",
  "never a", "almost no",
]

test "a sentence that says how many isn't guessed as a bare quantifier" (kind: Kind, limit: Limit) {
  for amount in amounts {
    described = "{amount} {kind.text}x{limit.text}"
    for words in [
      "there is {described} such that P(x) and Q(x)",
      "there exist {described} with P(x)",
      "for any {described}, P(x) or Q(x)",
    ] {
      expect (words, parsed(words) is :plain(_)) == (words, true)
    }
  }

  variable = "{kind.text}x{limit.text} such that P(x)"
  expect parsed("there is at least one {variable}") == parsed("there is {variable}")
  expect parsed("∄{variable}") == :denied(parsed("∃{variable}"))
  expect parsed("∃!{variable}") == parsed("there exists a unique {variable}")
}

test "a letter that a description only mentions stays fixed" {
  for (noun, limit) in [
    ("subgroup", "of G"),
    ("point", "in G"),
    ("function", "on G"),
    ("prime", "greater than G"),
    ("set", "containing G"),
  ] {
    for words in [
      "every {noun} {limit} is nice",
      "for every {noun} x {limit}, x is nice",
      "Let x be a {noun} {limit}. Then x is nice",
    ] {
      expect parsed(words) is :quantified(_, binder, _)
        and binder == Binder { name: "x", kind: noun, limit }
      expect (words, free_names(parsed(words))) == (words, ["G"])
    }
  }
}

test "a bound before the letter is a part of its limit" {
  for bounds in ["0 < x < 1", "1 ≤ x ≤ 9", "0 ≠ x"] {
    expect parsed("for all {bounds}, P(x)") == parsed("for all x with {bounds}, P(x)")
  }

  expect parsed("for all (x, y) in A, P(x, y)") is :plain(_)
}

test "what's said of several variables together is a statement about them all" (kind: Kind) {
  for word in ["distinct", "coprime", "disjoint", "consecutive"] {
    expect parsed("there exist {word} {kind.text}x and y such that P(x, y)")
      == parsed("there exist {kind.text}x and y such that (x and y are {word}) and P(x, y)")
    expect parsed("for all {word} {kind.text}x, y, P(x, y)")
      == parsed("for all {kind.text}x, y, if (x and y are {word}), then P(x, y)")
  }
}

// Each of these describes a thing, and has letters that don't name it.
table Adjective | typed: Str        | shown: Str        | letters: Str {
  square        | "n × n"           | "n × n"           | "n"
  tight         | "m×n"             | "m×n"             | "mn"
  with_x        | "m x n"           | "m × n"           | "mn"
  figures       | "2 x 2"           | "2 × 2"           | ""
  tens          | "10 × 10"         | "10 × 10"         | ""
  even          | "2k-regular"      | "2k-regular"      | "k"
  doubled       | "2n x 2"          | "2n × 2"          | "n"
  bracketed     | "(n + 1) x (k+1)" | "(n + 1) × (k+1)" | "nk"
  cube          | "k x m x n"       | "k × m × n"       | "kmn"
  regular       | "k-regular"       | "k-regular"       | "k"
  short         | "k-ary"           | "k-ary"           | "k"
  ordinal       | "n-th"            | "n-th"            | "n"
  greek         | "sigma-finite"    | "σ-finite"        | "σ"
  shifted       | "(k+1)-colorable" | "(k+1)-colorable" | "k"
  both          | "k-sparse n x n"  | "k-sparse n × n"  | "kn"
}

// # stands for the description.
const described_things: List<Str> = [
  "for every # thing A, P(A)",
  "for every real # thing A > 0, P(A, a)",
  "there exists a # thing A such that P(A, a)",
  "there is an # real thing A with P(A, a)",
  "for all # things A and B, P(A, B)",
  "for all t and every # thing A, P(A, t)",
  "P(A) for some # thing A",
  "Let A be a # thing. Then P(A, a)",
  "every # thing is nice",
  "there is no # thing A such that P(A)",
]

test "a description's letters are fixed, and the sentence reads as it would without them" {
  for adjective in Adjective.all {
    for template in described_things {
      words = template.replace("#", adjective.typed)
      (found, usual) = (parsed(words), parsed(template.replace("#", "usual")))
      expect (words, binders_in(found)) == (words, binders_in(usual))
      expect sentence(found).replace("an ", "a ")
        == sentence(usual).replace("usual", adjective.shown).replace("an ", "a ")
      letters = adjective.letters.char_list().map(letter => "{letter}")
      expect (words, free_names(found).sorted()) == (words, (free_names(usual) + letters).sorted())
    }
  }
}

test "an adjective doesn't hide the count that follows it" {
  for adjective in ["non-negative", "k-smooth", "n × n real"] {
    expect parsed("for every {adjective} x sufficiently large, P(x)") is :plain(_)
  }
}

test "the a of a size isn't an article" {
  for words in ["for every a x b matrix M, P(M)", "there is an a × b matrix M such that P(M)"] {
    expect parsed(words) is :quantified(_, binder, _)
      and binder == Binder { name: "M", kind: "a × b matrix" }
  }
}

test "a size inside a count has no variable x" {
  expect free_names(parsed("there is a unique n x n matrix B such that AB = I")) == ["n", "A", "I"]
}

test "a product isn't a size, and a difference isn't a hyphenated word" {
  for statement in ["a × b = c", "a × b is even", "a x b divides c", "a-th is small", "a-b > 0"] {
    expect parsed("∀a {statement}")
      == :quantified(:universal, Binder { name: "a" }, parsed(statement))
    expect (statement, free_names(parsed(statement)).has("x")) == (statement, statement.has('x'))
  }

  for limit in ["∈ A × B", "in A × B", "∈A×B"] {
    expect binders_in(parsed("for every x {limit}, P(x)")) == [(:universal, "x")]
  }

  expect free_names(parsed("every subgroup of G × H is abelian")) == ["G", "H"]
}

// Each of these could be taken for a variable, a statement or a bracketed body.
const upper_bounds: List<Str> = [
  "a", "b", "B", "0", "2n", "f(b)", "(n + 1)", "(n + 1)²", "min(a, b)", "twice b",
]

// # stands for the limit.
const limited_things: List<Str> = [
  "for every x #, P(x)",
  "there exists a real x # such that P(x) and Q(x)",
  "there is x # with P(x)",
  "for all x, y #, P(x, y)",
  "there exist x and y # such that P(x, y)",
  "for all x # and y #, P(x, y)",
  "for all x # and every real y, P(x, y)",
  "P(x) for some x #",
  "∀x # ∃y # (P(x, y))",
  "every x # is nice",
  "for all x # with Q(x), P(x)",
  "Let x be a number #. Then P(x)",
  "there is no x # such that P(x)",
  "not for all x #, P(x) or Q",
  "if x is # and Q(x), then P(x)",
  "there is a unique x # such that P(x)",
]

test "between and its two bounds are read as any other limit is" {
  for low in ["a", "0", "f(a)"] {
    for high in upper_bounds {
      for template in limited_things {
        for opening in ["between", "strictly between"] {
          limit = "{opening} {low} and {high}"
          words = template.replace("#", limit)
          usual = parsed(template.replace("#", "in Z"))
          expect (words, binders_in(parsed(words))) == (words, binders_in(usual))
          expect sentence(parsed(words)).replace("(", "").replace(")", "")
            == sentence(usual).replace("in Z", limit).replace("(", "").replace(")", "")
        }
      }
    }
  }
}

test "“between” is the limit of a variable that “Let” introduces" {
  expect parsed("Let x be between a and b. Then P(x)") == parsed("for all x between a and b, P(x)")
}

test "with no statement after it, between is all that's claimed" {
  for high in upper_bounds {
    expect parsed("there is a prime p between n and {high}")
        is :quantified(_, binder, :plain(plain))
      and binder == Binder { name: "p", kind: "prime" }
      and plain.text == "p is between n and {high}"
  }
}

test "a between that has no and of its own takes no other" {
  for words in [
    "the gap between them is small and x > 0",
    "|x| < the gap between them, and x > 0",
  ] {
    expect (words, parsed(words) is :joined(:both, _, _)) == (words, true)
  }
}
