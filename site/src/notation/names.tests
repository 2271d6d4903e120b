test "letters are names, and words aren't" {
  expect names_in("|f(x) − L| < ε") == ["f", "x", "L", "ε"]
  expect names_in("n² is odd") == ["n"]
  expect names_in("x₁ ≠ x₁₂ in ℝ") == ["x₁", "x₁₂"]
  expect names_in("δ = min(1, ε/3)") == ["δ", "ε"]
  expect names_in("a_n lies in Bézout's set") == ["a", "n"]
}

test "letters that are multiplied are each a name" {
  expect names_in("c = 2ab") == ["c", "a", "b"]
  expect names_in("ax + by = 1") == ["a", "x", "b", "y"]
  expect names_in("n is divisible by km") == ["n", "k", "m"]
  expect names_in("c = akl") == ["c", "a", "k", "l"]
  expect names_in("c = 2axyz") == ["c", "a", "x", "y", "z"]
  expect names_in("c = half of floor(x)") == ["c", "x"]
  expect names_in("abc is even") == ["a", "b", "c"]
}

test "the article isn't the variable a" {
  expect names_in("p is a prime") == ["p"]
  expect names_in("a divides b") == ["a", "b"]
  expect names_in("a is an integer") == ["a"]
  expect names_in("a generates G, and A spans V") == ["a", "G", "A", "V"]
  expect names_in("there is a unique a making P true") == ["a", "P"]
  expect names_in("for a large enough, P") == ["a", "P"]
  for noun in ["series", "basis", "class", "continuous map", "Stokes line", "large enough prime"] {
    expect names_in("x is a {noun}") == ["x"]
  }
}

test "a statement's products are found in bars and brackets, and its words aren't" {
  for (text, expected) in [
    ("|an| < |by|", "anby"),
    ("(by − 1)² > max(0, at)", "byat"),
    ("an is even", "an"),
    ("|x| is |y|", "xy"),
    ("(if P, then Q) or ((if R) is in S)", "PQRS"),
    ("P is an n-gon, and f has a max on A", "PnfA"),
    ("|Aut(G)| ∈ dom f", "Gf"),
    ("f is small (in A)", "fA"),
  ] {
    expect (text, names_in(text).join("")) == (text, expected)
  }
}

test "a name is one letter with an optional number" {
  expect ["x", "ε", "N₁₂", "a"].all(name => is_name(name))
  expect not ["", "xy", "2", "x y", "₁", "size"].any(name => is_name(name))
}

test "a taken name gets the first free subscript" {
  expect fresh_name("k", ["n"]) == "k"
  expect fresh_name("k", ["k", "k₁"]) == "k₂"
  expect fresh_name("k₁", ["k₁"]) == "k₂"
}

test "cutting text into pieces loses nothing" (text: Text) {
  expect pieces(text)
      .map(piece => match piece {
        :name(part) | :words(part) => part
      })
      .join("")
    == text
}
