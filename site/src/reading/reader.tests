import ../logic/formula { Binder, Quantifier, said }
import ../logic/wording { sentence }

fn read_all(formula: Formula) -> Formula {
  match formula {
    :unread("") | :plain(_) => formula
    :unread(words) => read_all(read_outermost(words))
    :denied(inner) => :denied(read_all(inner))
    :joined(connective, a, b) => :joined(connective, read_all(a), read_all(b))
    :quantified(quantifier, binder, body) => :quantified(quantifier, binder, read_all(body))
  }
}

// Takes a sentence apart by accepting every suggestion.
pub fn parsed(words: Str) -> Formula { read_all(:unread(words)) }

// Shows a formula's structure, with every bracket.
fn diagram(formula: Formula) -> Text {
  match formula {
    :unread(_) => "?"
    :plain(plain) => "[{plain.text}]"
    :denied(inner) => "not {diagram(inner)}"
    :joined(connective, a, b) => "({diagram(a)} {connective.name} {diagram(b)})"
    :quantified(quantifier, binder, body) => {
      symbol = if quantifier == :universal { "∀" } else { "∃" }
      "{symbol}{binder.name}<{binder.kind}|{binder.limit}> {diagram(body)}"
    }
  }
}

fn shape(words: Str) -> Text { diagram(parsed(words)) }

test "quantifiers are read with their kinds and limits" {
  expect shape("For every eps > 0 there is a natural number N such that for all n >= N, 1/n < eps.")
    == "∀ε<|> 0> ∃N<natural number|> ∀n<|≥ N> [1/n < ε]"
  expect shape("there exists x in [0, 1) with f(x) = 0") == "∃x<|in [0, 1)> [f(x) = 0]"
  expect shape("for every x such that x is odd, x > 0") == "∀x<|with x is odd> [x > 0]"
  expect shape("Every prime p > 2 is odd") == "∀p<prime|> 2> [p is odd]"
  expect shape("for every triangle, the angles add to π") == "∀x<triangle|> [the angles add to π]"
}

test "each of several variables gets a quantifier" {
  expect shape("for all integers a, b and c, a + b > c")
    == "∀a<integer|> ∀b<integer|> ∀c<integer|> [a + b > c]"
  expect shape("for all x, y > 0, xy > 0") == "∀x<|> 0> ∀y<|> 0> [xy > 0]"
  expect shape("for all x, y > 0") == "∀x<|> [y > 0]"
  expect shape("there exist integers x and y such that ax + by = 1")
    == "∃x<integer|> ∃y<integer|> [ax + by = 1]"
}

test "a quantifier can come last" {
  expect shape("if n = 2k for some integer k, then n is even")
    == "(∃k<integer|> [n = 2k] implies [n is even])"
  expect shape("a = 2k and b = 3k for some k") == "∃k<|> ([a = 2k] both [b = 3k])"
  expect shape("n = 2k for some k or n = 2k + 1 for some k")
    == "(∃k<|> [n = 2k] either ∃k<|> [n = 2k + 1])"
}

test "symbols work as well as words" {
  expect shape("∀x ∃y (x < y ∧ ¬P(y))") == "∀x<|> ∃y<|> ([x < y] both not [P(y)])"
  expect shape("∀ε > 0 ∃δ > 0 (δ < ε)") == "∀ε<|> 0> ∃δ<|> 0> [δ < ε]"
  expect shape("P -> Q <=> not Q => not P")
    == "(([P] implies [Q]) equivalent (not [Q] implies not [P]))"
}

test "the direction of an implication is kept" {
  for words in [
    "if x > 1, x > 0",
    "x > 1 only if x > 0",
    "x > 0 if x > 1",
    "x > 0 whenever x > 1",
  ] {
    expect shape(words) == "([x > 1] implies [x > 0])"
  }
}

test "a quantifier reaches past an “iff” after “implies”, but not after “only if” or “if”" {
  for (joint, expected) in [
    ("implies", "([P] implies ∀x<|> ([Q(x)] equivalent [R(x)]))"),
    ("only if", "(([P] implies ∀x<|> [Q(x)]) equivalent [R(x)])"),
    ("if", "((∀x<|> [Q(x)] implies [P]) equivalent [R(x)])"),
  ] {
    expect shape("P {joint} for all x, Q(x) iff R(x)") == expected
  }
}

test "an and or an arrow inside a plain statement doesn't split it" {
  for words in [
    "a and b are even",
    "A and B are disjoint",
    "x lies between a and b",
    "n is even or odd",
    "f(x) → L",
  ] {
    expect shape(words) == "[{words}]"
  }
}

test "a textbook's phrasing is understood" {
  readings = [
    (
      "Let n be an integer. If n is odd, then n^2 is odd.",
      "∀n<integer|> ([n is odd] implies [n² is odd])",
    ),
    ("Suppose x > 0. Then 1/x > 0", "([x > 0] implies [1/x > 0])"),
    ("Every multiple of 4 is even", "∀x<multiple of 4|> [x is even]"),
    ("for every function f: A -> B, f is onto", "∀f<function|: A → B> [f is onto]"),
    ("there is a prime p between n and 2n", "∃p<prime|> [p is between n and 2n]"),
    ("for all sets A, B and C, A ⊆ B", "∀A<set|> ∀B<set|> ∀C<set|> [A ⊆ B]"),
    ("there exists a gcd d such that d > 0", "∃d<gcd|> [d > 0]"),
    ("neither P nor Q", "not ([P] either [Q])"),
  ]

  for (words, expected) in readings { expect shape(words) == expected }
}

test "a count isn't mistaken for a quantifier, since its negation would be wrong" {
  counts = [
    "there exists a unique x such that x > 0 and x² = 1",
    "there are infinitely many primes",
    "there is no largest integer",
    "for all sufficiently large n, n > 5",
    "n > 5 for all but finitely many n",
  ]

  for words in counts { expect parsed(words) == :plain(Plain { text: words }) }
}

test "a count doesn't reach out of the brackets around its clause" {
  expect shape("P(n) and not (Q(n) for infinitely many n)")
    == "([P(n)] both not [Q(n) for infinitely many n])"
  expect shape("P(n) or (Q(n) for infinitely many n) or R")
    == "([P(n)] either ([Q(n) for infinitely many n] either [R]))"

  for words in [
    "P(n) and Q(n) (for infinitely many n)",
    "P(n) and (n + 1)² > c for large enough n",
  ] {
    expect shape(words) == "[{words}]"
  }
}

test "“there is no” denies “there is”" {
  expect shape("There is no rational r with r^2 = 2") == "not ∃r<rational|> [r² = 2]"
}

type Sketch =
  | atom(Bool)
  | denied(Sketch)
  | joined(Connective, Sketch, Sketch)
  | quantified(Quantifier, Bool, Sketch)

// Each quantifier is named for its depth, so that no name is reused in its own scope.
fn drawn(sketch: Sketch, depth: Int = 0) -> Formula {
  match sketch {
    :atom(is_wordy) => :plain(Plain { text: if is_wordy { "f converges" } else { "P(x)" } })
    :denied(inner) => :denied(drawn(inner, depth))
    :joined(connective, a, b) => :joined(connective, drawn(a, depth), drawn(b, depth))
    :quantified(quantifier, is_limited, body) => {
      binder = Binder {
        name: tidy("x{depth}"),
        kind: "integer",
        limit: if is_limited { "> 0" } else { "" },
      }

      :quantified(quantifier, binder, drawn(body, depth + 1))
    }
  }
}

// The diagram with each chain of "and" or of "or" leaning right, as the reader builds them.
fn leaning_right(formula: Formula) -> Formula {
  match formula {
    :joined(outer, :joined(inner, a, b), c) if outer == inner and outer is :both | :either => {
      leaning_right(:joined(outer, a, :joined(outer, b, c)))
    }
    :joined(connective, a, b) => :joined(connective, leaning_right(a), leaning_right(b))
    :denied(inner) => :denied(leaning_right(inner))
    :quantified(quantifier, binder, body) => :quantified(quantifier, binder, leaning_right(body))
    else => formula
  }
}

test "the page's own sentences read back with the same structure" (sketch: Sketch) {
  expect shape(sentence(drawn(sketch))) == diagram(leaning_right(drawn(sketch)))
}

// The person may call any part a plain statement, whatever logic it has.
type Answered =
  | whole(Sketch)
  | opposite(Sketch)
  | unread(Sketch)
  | count(Count)
  | denied(Answered)
  | joined(Connective, Answered, Answered)
  | quantified(Quantifier, Answered)

table Count | text: Str {
  unique    | "there is a unique y such that P(y)"
  leading   | "for all sufficiently large n, P(n)"
  trailing  | "P(n) for infinitely many n"
  lumped    | "n is even or odd"
}

// Returns the formula that the page holds, and the one that the person means by it.
fn held_and_meant(answered: Answered, depth: Int = 0) -> (Formula, Formula) {
  match answered {
    :whole(sketch) => (said(sentence(drawn(sketch, depth))), drawn(sketch, depth))
    :unread(sketch) => (:unread(sentence(drawn(sketch, depth))), drawn(sketch, depth))
    :opposite(sketch) => {
      plain = Plain { text: "Q", opposite: sentence(drawn(sketch, depth)) }
      (:denied(:plain(plain)), drawn(sketch, depth))
    }
    :count(count) => (said(count.text), said(count.text))
    :denied(inner) => {
      (held, meant) = held_and_meant(inner, depth)
      (:denied(held), :denied(meant))
    }
    :joined(connective, a, b) => {
      (left, right) = (held_and_meant(a, depth), held_and_meant(b, depth))
      (:joined(connective, left.0, right.0), :joined(connective, left.1, right.1))
    }
    :quantified(quantifier, body) => {
      binder = Binder { name: tidy("x{depth}"), kind: "integer" }
      (held, meant) = held_and_meant(body, depth + 1)
      (:quantified(quantifier, binder, held), :quantified(quantifier, binder, meant))
    }
  }
}

test "the page's own sentences read back the same when a plain statement has logic of its own" (
  answered: Answered,
) {
  set_time_limit(120s)
  (held, meant) = held_and_meant(answered)
  expect (sentence(held), diagram(leaning_right(parsed(sentence(held)))))
    == (sentence(held), diagram(leaning_right(meant)))
}

test "any text gets a suggestion" (text: Text) { _ = read_outermost(text) }

// The page can't read these, though some have an "and", an "or" or an arrow in them.
table Lead   | text: Str {
  place      | "In any group,"
  no_comma   | "In any group"
  task       | "Prove or disprove:"
  heading    | "Claim:"
  sentence   | "G is a group."
  two_places | "In a group or in a ring,"
  no_kind    | "For x > 0 and y > 0,"
  signature  | "For f: A → B,"
  suitable   | "For a suitable N,"
  reason     | "Not surprisingly,"
}

test "an if-then stays in one statement with any words before it that can't be read" (
  lead: Lead,
  hypothesis: Sketch,
  conclusion: Sketch,
) {
  words = "{lead.text} {sentence(drawn(:joined(:implies, hypothesis, conclusion)))}"
  expect parsed(words) == said(words)
  expect parsed("for every t, {words}")
    == :quantified(:universal, Binder { name: "t" }, said(words))
}

test "an if-then with a second “if” or no “then” stays with the unreadable words before it" {
  for lead in ["In any group,", "Prove or disprove:", "For x > 0,"] {
    for rest in [
      "if x < 1 and y < 1, xy < 1",
      "whenever x < 1 and y < 1, xy < 1",
      "if P and if Q, then R",
      "if P if Q, then R",
      "if P, then if Q, R",
      "if for all t, P(t) whenever Q(t), then R",
    ] {
      words = "{lead} {rest}"
      expect parsed(words) == said(words)
    }
  }
}

test "an if-then is still found after words that can be read" {
  for (words, meant) in [
    ("S and #", "S and (#)"),
    ("S or for all t, #", "S or (for all t, #)"),
    ("S → #", "S → (#)"),
    ("S implies that #", "S implies (#)"),
    ("S if and only if in any group, #", "S iff (in any group, #)"),
    ("S only if #", "S only if (#)"),
    ("S if for all t, #", "if (for all t, #), then S"),
    ("S, if there is t such that #", "if (there is t such that #), then S"),
    ("S if #", "if (#), then S"),
    ("not #", "not (#)"),
    ("if S, #", "if S, then (#)"),
    ("Suppose S. #", "if S, then (#)"),
  ] {
    expect (words, shape(words.replace("#", "if P, then Q")))
      == (words, shape(meant.replace("#", "if P, then Q")))
  }

  for words in ["xy > 0 if x > 0, y > 0", "xy > 0, if x > 0, y > 0"] {
    expect shape(words) == "([x > 0, y > 0] implies [xy > 0])"
  }
}

table Head  | text: Str {
  several   | "integers a and b"
  listed    | "real numbers x, y and z"
  one       | "an integer n"
  adjective | "positive x"
  limited   | "a prime p > 2"
  worded    | "integers n greater than or equal to 1"
  condition | "sets A and B with A ⊆ B"
  two_kinds | "an integer n and a real y"
  mutual    | "distinct primes p and q"
  sized     | "an n × n matrix A"
}

test "“for” with a kind and its letters reads as “for all” does" (head: Head, body: Sketch) {
  rest = "{head.text}, {sentence(drawn(body))}"
  for before in ["", "for every t, ", "S and ", "if S, then "] {
    expect parsed("{before}For {rest}") == parsed("{before}for all {rest}")
  }
}

test "“for” isn't “for all” if it picks something out, counts, or has no kind" {
  for head in [
    "a suitable N", "suitable integers n", "a certain integer n", "an appropriate real x",
    "a well-chosen x", "a real x and a suitable N", "the integer n", "this prime p", "such x",
    "one integer n", "two primes p", "at most one real x", "no integer n", "most integers n",
    "infinitely many primes p", "a unique real x", "a large integer n", "integers n large enough",
    "example x = 1", "n ≥ 1", "a δ > 0", "integers", "a function f(x) = x",
  ] {
    expect (head, parsed("For {head}, P") is :quantified(_, _, _)) == (head, false)
  }
}

test "a bare “for” isn't “for all” if its letter is already introduced" {
  expect read_outermost("for odd n, P(n)", around: ["n"]) is :plain(_)
}

// Each of these is one statement about t, whatever "and" or "or" it has.
table Phrased | text: Str {
  sum         | "the sum of t and b is odd"
  gcd         | "the gcd of 2t + 1 and f(a, b) divides c"
  signed      | "the product of sin t and y > 0"
  nested      | "the sum of t and the product of b and c is odd"
  either      | "one of t or b is even"
  at_least    | "t is greater than or equal to 0"
  reversed    | "t is equal to or less than y"
  both        | "the sum of t and b is less than or equal to c"
  subset      | "t is a subset of B"
  divisor     | "t divides the order of G"
  order       | "t = the order of G"
  root        | "t is greater than or equal to the root of y"
  bounded     | "t is between 0 and the root of y"
}

test "a statement with an and or an or of its own is split just where a simple one would be" (
  first: Phrased,
  second: Phrased,
) {
  for around in [
    "#", "# and %", "# or %", "#, and %", "#, but %", "S and # or % and T", "if # and %, then S",
    "# if and only if %", "# implies %", "# if %", "# and % for all t", "not #", "neither # nor %",
    "for all t > 0, # or %", "not for all t > 0, #", "not for all t, # and S",
  ] {
    words = around.replace("#", first.text).replace("%", second.text)
    simple = shape(around.replace("#", "P(t)").replace("%", "Q(t)"))
    expect (words, shape(words))
      == (words, simple.replace("P(t)", first.text).replace("Q(t)", second.text))
  }
}

test "a statement that ends in of and a term is still split off by a comma or an if" {
  for (joint, connective) in [(", and", "both"), (" only if", "implies"), (" iff", "equivalent")] {
    expect shape("x lies in the closure of A{joint} x > 0")
      == "([x lies in the closure of A] {connective} [x > 0])"
  }
}
