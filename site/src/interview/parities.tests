import ../logic/formula { Binder, Connective, Quantifier }
import ../logic/wording { sentence }
import ./drafts { Draft, taken_apart }
import ./layers { layers_of }

// The opposite of the claim's last plain statement.
fn last_opposite(claimed: Claim) -> Text {
  :plain(plain) = layers_of(claimed.formula).last()?.formula else panic("it isn't taken apart")
  plain.opposite
}

fn expect_opposites(rows: [(Str, Str)]) {
  for (words, opposite) in rows {
    expect (words, last_opposite(taken_apart(words))) == (words, opposite)
  }
}

test "an integer is odd if it isn't even, and even if it isn't odd" {
  expect_opposites([
    ("if n is an integer, then n is even", "n is odd"),
    ("Suppose n ∈ Z. Then 3n + 2 is odd.", "3n + 2 is even"),
    ("if a > 0 and a and b are integers, then for every c, P(c) or ab is even", "ab is odd"),
    ("if n is an integer and n is even, then P(n) iff n is odd", "n is even"),
    ("for every real x, if x is an integer, then x is even", "x is odd"),
    ("for every x such that x is an integer, x is even", "x is odd"),
    ("for all integers a, b and c, abc is even", "abc is odd"),
    ("for all x, y ∈ ℤ, x(y + 1) is odd", "x(y + 1) is even"),
    ("Let f be an integer. Then f is even", "f is odd"),
    ("for every integer n >= 1, 2^n - 1 is odd", "2^n − 1 is even"),
    ("every prime greater than 2 is odd", "x is even"),
    ("for every integer n, if n/2 > 1, then n is even", "n is odd"),
    ("(for every function n, P(n)) or (for every integer n, n is odd)", "n is even"),
  ])
}

test "what may be neither even nor odd is only denied" {
  expect_opposites([
    ("n is even", "n is not even"),
    ("3n + 2 is odd.", "3n + 2 is not odd"),
    ("for every n >= 1, 2^n - 1 is odd", "2^n − 1 is not odd"),
    ("for every real x, if x^n > 0, then n is even", "n is not even"),
    ("if a is an integer, then ab is even", "ab is not even"),
    ("(if n is an integer, then P) and n is even", "n is not even"),
    ("if n is an integer, then for every real n, n is even", "n is not even"),
    ("f is even", "f is not even"),
    ("cos x is even", ""),
    ("for every function u, u is odd", "u is not odd"),
    ("for every real number n, n is even", "n is not even"),
    ("for every integer n and every real x, nx is odd", "nx is not odd"),
    ("for every integer n, n/2 is even", "n/2 is not even"),
    ("for every integer n, 2^n is even", "2^n is not even"),
    ("if p(-x) = p(x) for all x, then p is even", "p is not even"),
    ("Suppose a is a real number. Then a is even", "a is not even"),
    ("for every x with p(x) = 0, p is odd", "p is not odd"),
    ("(for every integer n, P(n)) or (for every function n, n is odd)", "n is not odd"),
  ])
}

test "only “… is even” and “… is odd” get an opposite in other words" {
  expect_opposites([
    ("n is not even", "n is even"),
    ("n is not odd", "n is odd"),
    ("n is prime", "n is not prime"),
    ("n is positive", "n is not positive"),
    ("n is uneven", "n is not uneven"),
    ("n is an even number", "n is not an even number"),
    ("n is even in A", "n is not even in A"),
    ("the sum is even", ""),
    ("P & n is even", ""),
    ("2 | n is even", ""),
  ])
}

fn with_kind(claimed: Claim, kind: Text) -> Claim {
  Draft { ..Draft.for_part(claimed.formula), kind }.applied(claimed, [])
}

test "a suggestion follows its variable's kind, there and back" {
  claimed = taken_apart("for every integer n, n is even")
  changed = with_kind(claimed, "real number")
  expect last_opposite(changed) == "n is not even"
  expect with_kind(changed, "integer") == claimed
}

test "a suggestion follows what its hypothesis says" {
  claimed = taken_apart("if p is an integer, then p is odd")
  changed = Draft { shape: :plain, first: "p is a polynomial" }.applied(claimed, [0])
  expect (last_opposite(claimed), last_opposite(changed)) == ("p is even", "p is not odd")
}

test "a hypothesis counts for the rest of that hypothesis too" {
  claimed = taken_apart("if n^2 is even and n is an integer, then n is even")
  expect claimed.part_at([0, 0]) is some(:plain(plain)) and plain.opposite == "n² is odd"
}

table Kind | text: Str {
  integer  | "integer"
  real     | "real number"
  blank    | ""
}

test "a typed opposite outlasts every change of kind, and being answered again" (
  kinds: List<Kind>,
) {
  opposite = each("n is odd", "n is not even", "2 does not divide n")
  var claimed = Draft { shape: :plain, first: "n is even", opposite }.applied(
    taken_apart("for every integer n, n is even"),
    [0],
  )
  for kind in kinds {
    claimed = with_kind(claimed, kind.text)
    expect sentence(claimed.formula.negated()).ends_with("such that {opposite}")
    claimed = Draft.for_part(claimed.part_at([0]) else panic("it's gone")).applied(claimed, [0])
    expect last_opposite(claimed) == opposite
  }
}

// The values that n and k are tried with, in halves.
const halves: List<Int> = [-2, -1, 0, 1, 2, 3, 4]

table Atom | text: Str {
  even     | "n is even"
  odd      | "n is odd"
  sum      | "n + k is even"
  whole    | "n is an integer"
  member   | "n ∈ ℤ"
  other    | "k is an integer"
  pair     | "n and k are integers"
  doubled  | "2n is an integer"
  fraction | "n is not an integer"
  hedged   | "n is an integer greater than 0 or a half"
  positive | "n > 0"
}

fn Atom.is_true(self, n: Int, k: Int) -> Bool {
  match self {
    :even => n % 4 == 0
    :odd => n.floor_mod(4) == 2
    :sum => (n + k) % 4 == 0
    :whole | :member => n % 2 == 0
    :other => k % 2 == 0
    :pair => n % 2 == 0 and k % 2 == 0
    :doubled => true
    :fraction => n % 2 != 0
    :hedged => (n % 2 == 0 and n > 0) or n == 1
    :positive => n > 0
  }
}

table Range | kind: Str     | limit: Str | is_whole: Bool | least: Int {
  anything  | ""            | ""         | false          | -2
  real      | "real number" | ""         | false          | -2
  from_one  | ""            | "≥ 1"      | false          | 2
  integer   | "integer"     | ""         | true           | -2
  member    | ""            | "∈ ℤ"      | true           | -2
}

// Each quantifier introduces n. One that's inside another is left out.
type Sketch =
  | atom(Atom)
  | denied(Sketch)
  | joined(Connective, Sketch, Sketch)
  | quantified(Quantifier, Range, Sketch)

fn drawn(sketch: Sketch, is_inside: Bool = false) -> Formula {
  match sketch {
    :atom(atom) => Draft { shape: :plain, first: atom.text }.applied(Claim.of_words(""), []).formula
    :denied(inner) => :denied(drawn(inner, is_inside))
    :joined(connective, a, b) => :joined(connective, drawn(a, is_inside), drawn(b, is_inside))
    :quantified(_, _, body) if is_inside => drawn(body, true)
    :quantified(quantifier, range, body) => :quantified(
      quantifier,
      Binder { name: "n", kind: range.kind, limit: range.limit },
      drawn(body, true),
    )
  }
}

// With `as_shown`, a denied statement means what its opposite says.
fn is_true(formula: Formula, n: Int, k: Int, as_shown: Bool) -> Bool {
  match formula {
    :unread(_) => panic("it isn't taken apart")
    :plain(plain) => Atom.all.any(atom => atom.text == plain.text and atom.is_true(n, k))
    :denied(:plain(plain)) if as_shown and plain.opposite == "n is odd" => Atom.odd.is_true(n, k)
    :denied(:plain(plain)) if as_shown and plain.opposite == "n is even" => Atom.even.is_true(n, k)
    :denied(:plain(plain)) if as_shown and plain.opposite == "n + k is odd" =>
      Atom.odd.is_true(n + k, 0)
    :denied(inner) => not is_true(inner, n, k, as_shown)
    :joined(connective, a, b) => {
      (left, right) = (is_true(a, n, k, as_shown), is_true(b, n, k, as_shown))
      match connective {
        :both => left and right
        :either => left or right
        :implies => not left or right
        :equivalent => left == right
      }
    }
    :quantified(quantifier, binder, body) => {
      range = Range.all.first_where(it => it.kind == binder.kind and it.limit == binder.limit)
        else panic("it has some other range")
      values = halves.filter(it => it >= range.least and (it % 2 == 0 or not range.is_whole))
      met = values.count(value => is_true(body, value, k, as_shown))
      if quantifier == :universal { met == values.size } else { met > 0 }
    }
  }
}

fn expect_right_negation(sketch: Sketch) {
  formula = with_parities(Claim.from_stand_in(drawn(sketch)) else return).formula
  (negation, words) = (formula.negated(), sentence(formula))
  for n in halves {
    for k in [0, 1] {
      meant = is_true(formula, n, k, as_shown: false)
      shown = (is_true(formula, n, k, as_shown: true), is_true(negation, n, k, as_shown: true))
      expect (words, n, k, shown) == (words, n, k, (meant, not meant))
    }
  }
}

test "the negation that's shown is true just when the claim is false, for fractions too" (
  sketch: Sketch,
) {
  expect_right_negation(sketch)
}

test "the negation that's shown is right wherever a statement about n stands beside its parity" {
  set_time_limit(120s)
  (positive, even) = (Sketch.atom(:positive), Sketch.atom(:even))
  for atom in Atom.all.map(it => Sketch.atom(it)) {
    for left in [
      atom,
      Sketch.denied(atom),
      Sketch.joined(:both, atom, Sketch.denied(even)),
      Sketch.joined(:either, atom, positive),
      Sketch.joined(:implies, atom, positive),
      Sketch.quantified(:existential, :anything, atom),
    ] {
      for right in [
        even,
        Sketch.atom(:sum),
        Sketch.quantified(:existential, :real, even),
        Sketch.quantified(:universal, :from_one, even),
      ] {
        for connective in Connective.all { expect_right_negation(:joined(connective, left, right)) }
      }
    }
  }
}
