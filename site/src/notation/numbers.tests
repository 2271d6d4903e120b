import ./glyphs { glyphs }
import ./runs { is_word }
import ./tidy { tidy }

fn for_n(typed: Str, number: Number) -> Text {
  with_numbers(tidy(typed), [Numeral { name: "n", number }])
}

// Each row has what's typed, and how it reads for 1, for −2 and for k + 1.
fn expect_rows(rows: [(Str, Str, Str, Str)]) {
  for (typed, one, negative, next) in rows {
    expect (typed, for_n(typed, :whole(1))) == (typed, one)
    expect (typed, for_n(typed, :whole(-2))) == (typed, negative)
    expect (typed, for_n(typed, :after("k"))) == (typed, next)
  }
}

test "a sum or a negative number gets brackets unless it stands alone" {
  expect_rows([
    ("n = f(n, n)", "1 = f(1, 1)", "−2 = f(−2, −2)", "k + 1 = f(k + 1, k + 1)"),
    ("2^n >= n^2", "2^1 ≥ 1²", "2^(−2) ≥ (−2)²", "2^(k + 1) ≥ (k + 1)²"),
    ("n(n+1)/2", "1(1+1)/2", "(−2)((−2)+1)/2", "(k + 1)((k + 1)+1)/2"),
    ("n! > -n", "1! > −1", "(−2)! > −(−2)", "(k + 1)! > −(k + 1)"),
    ("|n| = |x|n|y|", "|1| = |x|1|y|", "|−2| = |x|(−2)|y|", "|k + 1| = |x|(k + 1)|y|"),
    ("n is even", "1 is even", "−2 is even", "k + 1 is even"),
    ("twice n is even", "twice 1 is even", "twice (−2) is even", "twice (k + 1) is even"),
    ("n mod 2", "1 mod 2", "(−2) mod 2", "(k + 1) mod 2"),
    ("<= n", "≤ 1", "≤ −2", "≤ k + 1"),
  ])
}

test "a number never runs into its neighbour" {
  expect_rows([
    ("2n", "2·1", "2(−2)", "2(k + 1)"),
    ("1 + nx", "1 + 1·x", "1 + (−2)x", "1 + (k + 1)x"),
    ("1 + xn", "1 + x·1", "1 + x·(−2)", "1 + x·(k + 1)"),
    ("1 + nn", "1 + 1·1", "1 + (−2)(−2)", "1 + (k + 1)(k + 1)"),
    ("(x+1)n", "(x+1)·1", "(x+1)(−2)", "(x+1)(k + 1)"),
    ("x^2n", "x²·1", "x²(−2)", "x²(k + 1)"),
    ("2^nx", "2^1·x", "2^(−2)x", "2^(k + 1)x"),
    ("2.n + n.3", "2.(1) + (1).3", "2.(−2) + (−2).3", "2.(k + 1) + (k + 1).3"),
    ("2^n.3", "2^(1).3", "2^(−2).3", "2^(k + 1).3"),
    ("2 n", "2 (1)", "2 (−2)", "2 (k + 1)"),
    ("2^n^2", `2^{(1)}²`, `2^{(−2)}²`, `2^{(k + 1)}²`),
    ("2^2^n", `2²^{(1)}`, `2²^{(−2)}`, `2²^{(k + 1)}`),
  ])

  both = [Numeral { name: "m", number: :whole(1) }, Numeral { name: "n", number: :whole(2) }]
  expect with_numbers("mn = m n", both) == "1·2 = 1 (2)"
}

test "a dot never cuts an argument or a divisor in two" {
  expect_rows([
    ("cos nx = 1", "cos (1·x) = 1", "cos ((−2)x) = 1", "cos ((k + 1)x) = 1"),
    ("sin^2 2n", "sin² (2·1)", "sin² (2(−2))", "sin² (2(k + 1))"),
    ("ln 2n^2", "ln 2(1)²", "ln 2(−2)²", "ln 2(k + 1)²"),
    ("1/2n", "1/2(1)", "1/2(−2)", "1/2(k + 1)"),
    ("1/(2n)", "1/(2·1)", "1/(2(−2))", "1/(2(k + 1))"),
    ("log_2n", "log₂ 1", "log₂ (−2)", "log₂ (k + 1)"),
    (`\sum_{j=1}^n j`, `Σ_{j=1}^1 j`, `Σ_{j=1}^(−2) j`, `Σ_{j=1}^(k + 1) j`),
    (`\sum_{j=1}^n n`, `Σ_{j=1}^1 1`, `Σ_{j=1}^(−2) (−2)`, `Σ_{j=1}^(k + 1) (k + 1)`),
  ])
}

test "a subscript gets braces, and so isn't a new name" {
  expect_rows([
    ("a_n < n_1", `a_{1} < n₁`, `a_{−2} < n₁`, `a_{k + 1} < n₁`),
    (`a_{n}x`, `a_{1}x`, `a_{−2}x`, `a_{k + 1}x`),
    (`a_{2n+1}`, `a_{2·1+1}`, `a_{2(−2)+1}`, `a_{2(k + 1)+1}`),
  ])
}

test "words are left alone" {
  expect for_n("sin n is an integer in A", :whole(3)) == "sin 3 is an integer in A"
  expect for_n("the nth term is the n-th prime", :whole(4)) == "the 4-th term is the 4-th prime"

  // This run is read as a word, and drawn as one, in the claim too.
  expect for_n("f(n)nna_n", :whole(3)) == `f(3)nna_{3}`
}

// The rest of this file works out both texts as they're drawn, with a calculator of its own.
table Factor | text: Str {
  n          | "n"
  x          | "x"
  two        | "2"
  squared    | "n^2"
  power      | "2^n"
  own_power  | "n^n"
  inverse    | "3^−n"
  braced     | `2^{n-1}`
  term       | "a_n"
  next_term  | `a_{2n+1}`
  sum        | "(n+1)"
  difference | "(3 - n)"
  call       | "Φ(n)"
}

table Sign | text: Str {
  beside   | ""
  spaced   | " "
  plus     | " + "
  minus    | "−"
  times    | "·"
}

// A script is put in square brackets, so that only what's drawn says how far it reaches.
fn drawn(text: Str) -> List<Char> {
  var marked = "", level = ""
  for part in glyphs(text) {
    sign = match part.level {
      :normal => ""
      :raised => "^["
      :lowered => "_["
    }

    if sign != level { marked.add("{if level == "" { "" } else { "]" }}{sign}") }
    marked.add(part.text)
    level = sign
  }

  "{marked}{if level == "" { "" } else { "]" }}".replace("²", "^[2]").char_list()
}

// All sums are modulo this prime, in which a negative power has a value too.
const prime = 1009

data Calculator { chars: List<Char>, n: Int, k: Int, at: Int = 0 }

fn Calculator.peek(edit self) -> Char {
  while @chars.get(@at) == ' ' { @at += 1 }
  @chars.get(@at) else ']'
}

fn Calculator.sum(edit self) -> Int {
  var total = if @peek() == '−' { 0 } else { @product() }
  while @peek() is '+' | '−' {
    sign = if @peek() == '+' { 1 } else { -1 }
    @at += 1
    total += sign * @product()
  }

  total
}

fn Calculator.product(edit self) -> Int {
  var total = @factor()
  while @peek() is not '+' | '−' | ')' | ']' {
    if @peek() == '·' { @at += 1 }
    total = total * @factor() % prime
  }

  total
}

// This begins just past an opening bracket.
fn Calculator.inside(edit self) -> Int {
  value = @sum()
  @at += 1
  value
}

fn Calculator.factor(edit self) -> Int {
  first = @peek()
  @at += 1
  var value = match first {
    'n' => @n
    'k' => @k
    'x' => 17
    '(' => @inside()
    'a' | 'Φ' => {
      @at += if first == 'a' { 2 } else { 1 }
      31 * @inside() + 5
    }
    else => Int(first.to_digit(10) else panic("{first} starts no factor"))
  }

  // A space keeps no figures apart.
  while first.is_digit() and @peek().to_digit(10) is some(digit) {
    value = (10 * value + digit) % prime
    @at += 1
  }

  if @peek() != '^' { return value }
  @at += 2
  var power = 1
  for _ in 0..@inside().floor_mod(prime - 1) { power = power * value % prime }
  power
}

fn value_of(text: Str, n: Int, k: Int) -> Int {
  var calculator = Calculator { chars: drawn(text), n, k }
  calculator.sum().floor_mod(prime)
}

test "a formula with a number written in has the value that it had for that number" (
  first: Factor,
  rest: List<(Sign, Factor)>,
  value: i8,
) {
  var typed: Text = first.text
  for (sign, factor) in rest[..min(rest.size, 4)] {
    // "n2" is the name n₂, "n^22" is another power, and "nna" is a word.
    makes_word = factor.text.starts_with("a") and is_word(runs(typed).last() else "")
    is_run_in = sign == :beside and (factor.text[0].is_digit() or makes_word)
    typed.add("{if is_run_in { "·" } else { sign.text }}{factor.text}")
  }

  text = "0 + {tidy(typed)}"
  expected = value_of(text, n: value, k: 0)
  for number in [Number.whole(value), :after("k")] {
    written = for_n(text, number)
    expect (written, value_of(written, n: 500, k: Int(value) - 1)) == (written, expected)
  }
}
