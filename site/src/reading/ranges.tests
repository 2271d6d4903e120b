import ../logic/wording { described, text_of }
import ./reader { read_outermost }

fn binder_in(head: Str) -> Binder {
  :quantified(_, binder, _) = read_outermost("For every {head}, P") else panic("no quantifier")
  binder
}

// The first number if the natural numbers start at 0, and if they start at 1.
fn firsts(head: Str) -> (Int?, Int?) {
  (first_of(binder_in(head), :zero), first_of(binder_in(head), :one))
}

test "a kind or a limit gives the first number, and the later of them counts" {
  for (head, from_zero, from_one) in [
    ("natural number n", 0, 1),
    (`n \in \mathbb{N}`, 0, 1),
    ("n in ℕ", 0, 1),
    ("n∈ℕ", 0, 1),
    ("natural number n >= 0", 0, 1),
    ("natural number n > -5", 0, 1),
    ("natural number n > 0", 1, 1),
    ("natural number n >= 2", 2, 2),
    ("positive integer x", 1, 1),
    ("positive integer n >= -2", 1, 1),
    ("positive integer n > 6", 7, 7),
    ("positive natural number n", 1, 1),
    ("nonnegative integer n", 0, 0),
    ("non-negative integer n", 0, 0),
    ("integer n >= 4", 4, 4),
    ("integer n>=4", 4, 4),
    ("integer n > -3", -2, -2),
    ("n ∈ ℤ with n >= 4", 4, 4),
    ("n ∈ ℤ such that 3 < n", 4, 4),
    ("n >= 4 in ℤ", 4, 4),
    ("integer n greater than 3", 4, 4),
    ("integer n greater than or equal to 3", 3, 3),
    ("integer n with n > 1 and n >= 5", 5, 5),
    ("positive n ∈ ℤ", 1, 1),
    ("natural number greater than 1", 2, 2),
    ("integer >= 2", 2, 2),
  ] {
    expect (head, firsts(head)) == (head, (some(from_zero), some(from_one)))
    expect needs_naturals(binder_in(head)) == (from_zero != from_one)
    expect as_integers(binder_in(head)) is none
  }
}

test "a range has no first number unless it's all the integers from some number on" {
  for head in [
    "integer n",
    "n ∈ ℤ",
    "n",
    "even integer n >= 4",
    "positive even integer n",
    "prime n > 1",
    "whole number n >= 1",
    "n ∈ ℤ⁺",
    "n ∈ Z with n >= 1",
    "integer n >= m",
    "real n >= 1",
    "positive real n",
    "positive n",
    "eps > 0",
    "x >= 1",
    "x in N",
    "integer n <= 4",
    "natural number n < 9",
    "natural number n != 3",
    "negative integer n",
    "integer n with 1 <= n <= 9",
    "integer n >= 1 with n odd",
    "natural number n with m > 1",
    "integer n > 2.5",
    "integer n >= 2^3",
    "integer n >= 2m",
    "integer n >= 1 + m",
    "n ∈ ℕ²",
    "n in N_0",
    "n in N x N",
    "n >= m",
    "n > 0 in R",
    "n ∈ ℝ with n > 0",
    "natural number n in A",
    "integer n > 9223372036854775807",
    "integer n >= 99999999999999999999",
    "n_1 >= 1",
    "integer greater than 1 and odd",
    "real greater than 1",
  ] {
    expect (head, firsts(head), as_integers(binder_in(head))) == (head, (none, none), none)
  }
}

test "a “with” gives a first number in a limit, but not in a kind" {
  expect first_of(Binder { name: "n", kind: "integer", limit: "with n > 3" }, :zero) == 4
  expect first_of(Binder { name: "n", kind: "integer with n > 3" }, :zero) is none
}

test "n, m and k are taken for integers if they have only a limit, or are in N" {
  for (head, meant) in [
    ("n >= 1", "integer n ≥ 1"),
    ("k > -3", "integer k > −3"),
    ("m in N", "m ∈ ℕ"),
    (`n \in N`, "n ∈ ℕ"),
    ("n in N with n > 2", "n ∈ ℕ with n > 2"),
  ] {
    expect firsts(head) == (none, none)
    expect as_integers(binder_in(head)).map(it => text_of(described(it))) == meant
  }
}

table Kind    | text: Str             | least: Int? {
  integer     | "integer"             | none
  positive    | "positive integer"    | 1
  nonnegative | "nonnegative integer" | 0
  natural     | "natural number"      | none
}

test "the first number is the least one that the kind and the limit allow" (
  kind: Kind,
  bound: i8,
  is_strict: Bool,
  is_reversed: Bool,
  naturals: Naturals,
) {
  limit = match (is_reversed, is_strict) {
    (false, false) => ">= {bound}"
    (false, true) => "> {bound}"
    (true, false) => "with {bound} <= n"
    (true, true) => "with {bound} < n"
  }

  first = first_of(binder_in("{kind.text} n {limit}"), naturals) else panic("no first number")
  for n in -130..130 {
    is_of_kind =
      n >= (kind.least else n) and (kind != :natural or n > 0 or (n == 0 and naturals == :zero))
    expect (n >= first) == (is_of_kind and (n > bound or (n == bound and not is_strict)))
  }
}
