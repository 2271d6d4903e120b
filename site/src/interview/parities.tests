import ../logic/wording { sentence }
import ./drafts { Draft, taken_apart }
import ./layers { layers_of }

// The opposite of the claim's last plain statement.
fn last_opposite(claimed: Claim) -> Text {
  :plain(plain) = layers_of(claimed.formula).last()?.formula else panic("it isn't taken apart")
  plain.opposite
}

fn expect_opposites(rows: [(Str, Str)]) {
  for (words, opposite) in rows {
    expect (words, last_opposite(taken_apart(words))) == (words, opposite)
  }
}

test "an integer is odd if it isn't even, and even if it isn't odd" {
  expect_opposites([
    ("n is even", "n is odd"),
    ("3n + 2 is odd.", "3n + 2 is even"),
    ("for all integers a, b and c, abc is even", "abc is odd"),
    ("for all x, y ∈ ℤ, x(y + 1) is odd", "x(y + 1) is even"),
    ("Let f be an integer. Then f is even", "f is odd"),
    ("for every n >= 1, 2^n - 1 is odd", "2^n − 1 is even"),
    ("every prime greater than 2 is odd", "x is even"),
    ("for every integer n, if n/2 > 1, then n is even", "n is odd"),
    ("for every real x, if x^n > 0, then n is even", "n is odd"),
    ("(for every function n, P(n)) or (for every integer n, n is odd)", "n is even"),
  ])
}

test "what may be neither even nor odd is only denied" {
  expect_opposites([
    ("f is even", "f is not even"),
    ("cos x is even", ""),
    ("for every function u, u is odd", "u is not odd"),
    ("for every real number n, n is even", "n is not even"),
    ("for every integer n and every real x, nx is odd", "nx is not odd"),
    ("for every integer n, n/2 is even", "n/2 is not even"),
    ("for every integer n, 2^n is even", "2^n is not even"),
    ("if p(-x) = p(x) for all x, then p is even", "p is not even"),
    ("Suppose a is a real number. Then a is even", "a is not even"),
    ("for every x with p(x) = 0, p is odd", "p is not odd"),
    ("(for every integer n, P(n)) or (for every function n, n is odd)", "n is not odd"),
  ])
}

test "no other statement gets a new opposite" {
  expect_opposites([
    ("n is not even", "n is even"),
    ("n is not odd", "n is odd"),
    ("n is prime", "n is not prime"),
    ("n is positive", "n is not positive"),
    ("n is uneven", "n is not uneven"),
    ("n is an even number", "n is not an even number"),
    ("n is even in A", "n is not even in A"),
    ("the sum is even", ""),
    ("P & n is even", ""),
    ("2 | n is even", ""),
  ])
}

fn with_kind(claimed: Claim, kind: Text) -> Claim {
  Draft { ..Draft.for_part(claimed.formula), kind }.applied(claimed, [])
}

test "a suggestion follows its variable's kind, there and back" {
  claimed = taken_apart("for every integer n, n is even")
  changed = with_kind(claimed, "real number")
  expect last_opposite(changed) == "n is not even"
  expect with_kind(changed, "integer") == claimed
}

test "a suggestion follows what another part says of a letter with no kind" {
  claimed = taken_apart("if p > 2, then p is odd")
  changed = Draft { shape: :plain, first: "p is a polynomial" }.applied(claimed, [0])
  expect (last_opposite(claimed), last_opposite(changed)) == ("p is even", "p is not odd")
}

table Kind | text: Str {
  integer  | "integer"
  real     | "real number"
  blank    | ""
}

test "a typed opposite outlasts every change of kind, and being answered again" (
  kinds: List<Kind>,
) {
  opposite = each("n is odd", "n is not even", "2 does not divide n")
  var claimed = Draft { shape: :plain, first: "n is even", opposite }.applied(
    taken_apart("for every integer n, n is even"),
    [0],
  )
  for kind in kinds {
    claimed = with_kind(claimed, kind.text)
    expect sentence(claimed.formula.negated()).ends_with("such that {opposite}")
    claimed = Draft.for_part(claimed.part_at([0]) else panic("it's gone")).applied(claimed, [0])
    expect last_opposite(claimed) == opposite
  }
}
