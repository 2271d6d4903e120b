fn own(text: Str) -> Text {
  letters = Set.of(introduced_in(text))
  var found = List<Text>()
  for name in letters { found.push(name) }
  found.sorted().join("")
}

test "a count introduces the letters that follow its description" {
  for (text, expected) in [
    ("there exist unique integers q and r such that a = bq + r", "qr"),
    ("there exist unique q, r ∈ ℤ such that a = bq + r", "qr"),
    ("x² + y² = z for infinitely many pairs (x, y)", "xy"),
    ("there is a unique pair of integers q, r with a = bq + r", "qr"),
    ("for all sufficiently large m, n, |a_m − a_n| < ε", "mn"),
    ("|a_m − a_n| < ε when m and n are large enough", "mn"),
    ("there is a unique n × n matrix B such that AB = I", "B"),
    ("there is a unique n−th root r of x", "r"),
    ("there is a unique one-to-one mapping f with f(0) = c", "f"),
    ("there is a unique a satisfying a + b = 0", "a"),
    ("x² = c has exactly one positive solution x", "x"),
    ("f(x) > c for |x| large enough", "x"),
    ("1/n < ε for a large enough n", "n"),
    ("f(a) < c for a large enough", "a"),
    ("f(n) < c as long as n is large enough", "n"),
    ("for n large enough f(n) > 0", "n"),
    ("Infinitely many a_n exceed c", "n"),
    ("there is a unique x_n such that f(x_n) = n", "x"),
    ("there is a unique e such that for every x, ex = x", "ex"),
    ("for any two integers a and b, a + b = b + a", "ab"),
    ("there is a degree n polynomial p with p(0) = 1", "p"),
    ("there is not a rational r with r² = 2", "r"),
    ("there is a y such that x < y", "y"),
    ("there are x and y with x < y", "xy"),
    ("∫_0^t f(x) dx = t", "x"),
  ] {
    expect (text, own(text)) == (text, expected)
  }
}

test "a letter that only stands near a count isn't introduced by it" {
  for text in [
    "there are infinitely many primes greater than n",
    "there are infinitely many multiples of n",
    "infinitely many primes divide n",
    "exactly one prime divides n",
    "there is a unique prime dividing n",
    "there is a unique line through P and Q",
    "exactly one of a and b is even",
    "f has exactly one root in [a, b]",
    "f has exactly one root (n being odd)",
    "x is unique modulo n",
    "M is large enough to bound f",
    "n is sufficiently large",
    "there are n primes below m",
    "there are exactly n + 1 subsets",
    "there are at least n",
    "there is a path from x to y",
    "there is a k-cycle in G",
    "there is a bijection A → B",
    "for every prime dividing n, P",
    "x is at most 2n",
    "x is exactly one plus y",
    "M is an upper bound for f in A",
    "P holds for n",
    "P(n) for n = 1",
    `x ∈ {a, b}`,
    `a_{n | m} > 0`,
  ] {
    expect (text, own(text)) == (text, "")
  }

  for body in ["x > 0", "x ∈ A_n", "x and y are close", "f(n) > 0", "P"] {
    expect own("for all sufficiently large n, {body}") == "n"
  }
}

test "any text can be searched for counts" (before: Text, after: Text) {
  for phrase in counts + sizes { _ = opens_with_count("{before} {phrase} {after}") }
}
