import ../logic/formula { Plain }
import ../notation/tidy { tidy }

fn setting_for(name: Str, kind: Str = "", limit: Str = "") -> Setting {
  Setting { binders: [Binder { name, kind, limit }] }
}

test "a variable is an integer if its kind or its limit says so" {
  for (kind, limit, expected) in [
    ("integer", "", Sort.integer),
    ("nonzero even integer", "< 10", :integer),
    ("integer", "≥ −1", :integer),
    ("integers less than 5", "", :integer),
    ("odd number", "", :integer),
    ("whole number", "", :integer),
    ("", "∈ ℤ", :integer),
    ("", "with f ∈ ℤ", :integer),
    ("", "with g ∈ ℤ", :unknown),
    ("", "in Z with f² > 4", :integer),
    ("integer", "> −1", :natural),
    ("positive odd integer", "", :natural),
    ("integer greater than 1", "", :natural),
    ("natural number", "", :natural),
    ("odd prime", "", :natural),
    ("", "∈ ℕ", :natural),
    ("", "in N", :natural),
    ("", "∈ ℤ⁺", :natural),
    ("", "", :unknown),
    ("odd", "", :unknown),
    ("", "≥ 1", :unknown),
  ] {
    expect (kind, limit, setting_for("f", kind, limit).sort_of("f")) == (kind, limit, expected)
  }
}

test "no letter is an integer if its kind or its limit allows something else" {
  name = each("n", "x", "f")
  for kind in [
    "function",
    "even function",
    "real number",
    "rational",
    "positive number",
    "number",
    "positive",
    "Gaussian integer",
    "algebraic integer",
    "half-integer",
    "non-integer",
    "integer polynomial",
    "integer-valued function",
    "prime ideal",
    "graph",
    "integer greater than 1 or fraction",
    "integers and fraction",
  ] {
    expect (kind, setting_for(name, kind).is_integer(name)) == (kind, false)
    expect (kind, setting_for(name, kind, "≥ 1").is_integer(name)) == (kind, false)
  }

  for limit in [
    "∈ ℝ", "in Q", "∈ S", "∈ [0, 1]", "∈ ℤ[t]", "∈ ℤ/3ℤ", "∈ ℤ × ℤ", "∈ ℕ or ℚ", "∉ ℤ", "⊆ ℕ",
    ": ℤ → ℤ", "> 0.5", "between 0 and 1", "∈ ℤ and < 0 or ∈ ℚ",
  ] {
    expect (limit, setting_for(name, "", limit).is_integer(name)) == (limit, false)
  }
}

test "an N that the claim introduces isn't the natural numbers" {
  binders: List<Binder> = [Binder { name: "N", kind: "set" }, Binder { name: "n", limit: "in N" }]
  expect not Setting { binders }.is_integer("n")
}

test "a letter is no integer if it has no kind, or only a lower limit" {
  for text in ["n", "ab", "x + y", "n₁ − N", "f", "g", "h", "e", "i", "π", "φ", "G", "2^n"] {
    expect (text, Setting {}.is_integer(text)) == (text, false)
  }

  expect not setting_for("n", "odd").is_integer("n")
  expect not setting_for(each("n", "x"), "", each("≥ 1", "> 0")).is_integer("n")
}

test "a hypothesis says what a kind or a limit would" {
  for (statement, expected) in [
    ("n is an integer", Sort.integer),
    ("n is a positive integer", :natural),
    ("n is an integer greater than or equal to 1", :natural),
    ("n is an odd integer such that n² > 4", :integer),
    ("n is a prime", :natural),
    ("m and n are integers", :integer),
    ("k, m, and n are distinct natural numbers", :natural),
    ("n ∈ Z", :integer),
    ("n∈ℕ", :natural),
    ("m, n ∈ ℤ", :integer),
    ("n is in Z", :integer),
    ("n ∈ ℤ, n > 2.5", :integer),
    ("m is an integer", :unknown),
    ("2n is an integer", :unknown),
    ("m + n ∈ ℤ", :unknown),
    ("n is not an integer", :unknown),
    ("n ∉ ℤ", :unknown),
    ("n ∈ ℤ/2", :unknown),
    ("n ≥ 1", :unknown),
    ("n is odd", :unknown),
    ("m and n are prime", :unknown),
    ("n is an integer multiple of π", :unknown),
    ("n is an integer or a half", :unknown),
    ("n ∈ ℤ and n > 0 or n = 1/2", :unknown),
    ("n is an integer greater than 1 unless P", :unknown),
    ("n is an integer greater than k for some n", :unknown),
  ] {
    setting = Setting {}.assuming(:plain(Plain { text: statement }))
    expect (statement, setting.sort_of("n")) == (statement, expected)
  }
}

// Here n is an integer, m is a natural number, x is real and f is a function. Each term that's
// marked false is no integer for some of their values.
table Term       | text: Str           | is_whole: Bool {
  letter         | "n"                 | true
  number         | "12"                | true
  product        | "3nm"               | true
  factors        | "n(n + 1)"          | true
  square         | "(n - m)^2"         | true
  power          | "2^m"               | true
  long_power     | `(-1)^{2m + 1}`     | true
  factorial      | "m!"                | true
  absolute       | "|n|"               | true
  divisor        | "gcd(n, m)"         | true
  series         | "(1 + 2 + ... + m)" | true
  real           | "x"                 | false
  function       | "f"                 | false
  value          | "f(n)"              | false
  term           | "n_m"               | false
  half           | "n/2"               | false
  quotient       | "n ÷ 2"             | false
  decimal        | "1.5n"              | false
  root           | "sqrt m"            | false
  sine           | "sin n"             | false
  signed_power   | "2^n"               | false
  real_power     | "2^x"               | false
  negative_power | "2^-m"              | false
  lower_power    | "2^(m - 1)"         | false
  inverse        | "n⁻¹"               | false
  decimal_power  | "m^0.5"             | false
  words          | "the rest"          | false
}

test "a sum or a product is an integer just when each of its terms is" (
  first: Term,
  rest: List<(Bool, Term)>,
) {
  setting = Setting {
    binders: [
      Binder { name: "n", kind: "integer" },
      Binder { name: "m", kind: "natural number" },
      Binder { name: "x", kind: "real number" },
      Binder { name: "f", kind: "function" },
    ],
  }

  var typed: Text = first.text, is_whole = first.is_whole
  expect (typed, setting.is_integer(tidy(typed))) == (typed, is_whole)
  for (is_sum, term) in rest {
    typed.add("{if is_sum { " - " } else { " * " }}{term.text}")
    is_whole = is_whole and term.is_whole
    expect (typed, setting.is_integer(tidy(typed))) == (typed, is_whole)
  }
}
