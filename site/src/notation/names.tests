import ./tidy { tidy }

test "letters are names, and words aren't" {
  expect names_in("|f(x) − L| < ε") == ["f", "x", "L", "ε"]
  expect names_in("n² is odd") == ["n"]
  expect names_in("x₁ ≠ x₁₂ in ℝ") == ["x₁", "x₁₂"]
  expect names_in("δ = min(1, ε/3)") == ["δ", "ε"]
  expect names_in("a_n lies in Bézout's set") == ["a", "n"]
}

test "letters that are multiplied are each a name" {
  expect names_in("c = 2ab") == ["c", "a", "b"]
  expect names_in("ax + by = 1") == ["a", "x", "b", "y"]
  expect names_in("n is divisible by km") == ["n", "k", "m"]
  expect names_in("c = akl") == ["c", "a", "k", "l"]
  expect names_in("c = 2axyz") == ["c", "a", "x", "y", "z"]
  expect names_in("c = half of floor(x)") == ["c", "x"]
  expect names_in("abc is even") == ["a", "b", "c"]
}

test "the article isn't the variable a" {
  expect names_in("p is a prime") == ["p"]
  expect names_in("a divides b") == ["a", "b"]
  expect names_in("a is an integer") == ["a"]
  expect names_in("a generates G, and A spans V") == ["a", "G", "A", "V"]
  expect names_in("there is a unique a making P true") == ["a", "P"]
  expect names_in("for a large enough, P") == ["a", "P"]
  for noun in ["series", "basis", "class", "continuous map", "Stokes line", "large enough prime"] {
    expect names_in("x is a {noun}") == ["x"]
  }
}

test "a statement's products are found in bars and brackets, and its words aren't" {
  for (text, expected) in [
    ("|an| < |by|", "anby"),
    ("(by − 1)² > max(0, at)", "byat"),
    ("an is even", "an"),
    ("|x| is |y|", "xy"),
    ("(if P, then Q) or ((if R) is in S)", "PQRS"),
    ("P is an n-gon, and f has a max on A", "PnfA"),
    ("|Aut(G)| ∈ dom f", "Gf"),
    ("f is small (in A)", "fA"),
  ] {
    expect (text, names_in(text).join("")) == (text, expected)
  }
}

test "a name is one letter with an optional number" {
  expect ["x", "ε", "N₁₂", "a"].all(name => is_name(name))
  expect not ["", "xy", "2", "x y", "₁", "size"].any(name => is_name(name))
}

test "a taken name gets the first free subscript" {
  expect fresh_name("k", ["n"]) == "k"
  expect fresh_name("k", ["k", "k₁"]) == "k₂"
  expect fresh_name("k₁", ["k₁"]) == "k₂"
}

test "cutting text into pieces loses nothing" (text: Text) {
  expect pieces(text)
      .map(piece => match piece {
        :name(part) | :words(part) => part
      })
      .join("")
    == text
}

// None of these could follow an article.
const after_a_variable: List<Str> = [
  "can be inverted", "cannot be 0", "must be odd", "may vanish", "will do", "was chosen", "over 2",
  "from above", "at 0", "on top", "between 1 and 2", "itself", "which is odd", "but odd",
  "cubed", "halved", "divided by 2", "rounded up", "raised to 3", "factorial", "greater than 1",
  "larger than 2", "modulo 5",
]

const after_an_article: List<Str> = [
  "prime", "closed set", "closed, bounded set", "closed and bounded set", "greater number",
  "hundred", "seed", "number above 2", "fixed point of order 2", "rounded value",
]

test "a is a variable or an article by what follows it, wherever it stands" {
  for before in ["", "= ", "if ", "1 > 0 and ", "twice "] {
    for after in after_a_variable {
      expect (after, names_in("{before}a {after}")) == (after, ["a"])
    }

    for after in after_an_article { expect (after, names_in("{before}a {after}")) == (after, []) }
  }
}

test "a capital A is an article only where a sentence starts" {
  for after in after_an_article {
    expect ["", "= ", "So it is. "].all(before => names_in("{before}A {after}").is_empty())
    expect ["every set ", "if ", "1 ∈ "].all(before => names_in("{before}A {after}") == ["A"])
  }
}

test "a letter is found whether it's plain, small or pasted from a typeset page" {
  for (letters, written) in [
    ("abdefghijklmnoprstuvwxyz", "ᵃᵇᵈᵉᶠᵍʰⁱʲᵏˡᵐⁿᵒᵖʳˢᵗᵘᵛʷˣʸᶻ"),
    ("aehijklmnoprstuvx", "ₐₑₕᵢⱼₖₗₘₙₒₚᵣₛₜᵤᵥₓ"),
    ("abcdefghijklmnopqrstuvwxyz", "𝑎𝑏𝑐𝑑𝑒𝑓𝑔ℎ𝑖𝑗𝑘𝑙𝑚𝑛𝑜𝑝𝑞𝑟𝑠𝑡𝑢𝑣𝑤𝑥𝑦𝑧"),
    ("ABMNZαδεεμω", "𝐴𝐵𝑀𝑁𝑍𝛼𝛿𝜀𝜖µ𝜔"),
  ] {
    for at, letter in written.char_list() {
      expect names_in(tidy("2{letter} + 1")) == ["{letters.char_list()[at]}"]
    }
  }
}
