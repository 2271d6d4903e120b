import ./drafts { taken_apart }
import ./proof { Proof }

pub fn proof_of(words: Str) -> Proof { Proof { claimed: taken_apart(words) } }

// The inductions that are open at the last line.
pub fn candidates_in(proof: Proof) -> List<Candidate> {
  lines = proof.lines()
  candidates_at(lines, lines[lines.size - 1].task.place)
}

fn titles(proof: Proof) -> List<Text> {
  candidates_in(proof).map(it => it.offer(Induction {}).title)
}

fn summary(offer: Offer) -> List<Text> {
  (offer.bases + offer.starts + [offer.aim else panic("no aim")]).map(it => sentence(it))
}

test "the offer shows the base cases, the assumption and what the step shows" {
  [candidate] =
    candidates_in(proof_of("For every integer n >= 4, 2^n >= n^2")) else panic("not one")
  expect summary(candidate.offer(Induction {})) == ["2^4 ≥ 4²", "2^k ≥ k²", "2^(k + 1) ≥ (k + 1)²"]
  expect summary(candidate.offer(Induction { is_strong: true, bases: 2 })) == [
    "2^4 ≥ 4²",
    "2^5 ≥ 5²",
    "for every integer j with 4 ≤ j ≤ k, 2^j ≥ j²",
    "2^(k + 1) ≥ (k + 1)²",
  ]
}

test "the offer doesn't guess where the natural numbers start" {
  [candidate] = candidates_in(proof_of("For every natural number n, P(n)")) else panic("not one")
  expect candidate.asks_for_naturals()
  expect summary(candidate.offer(Induction { is_strong: true })) == ["P(k)", "P(k + 1)"]
  expect summary(candidate.offer(Induction {}, :one)) == ["P(1)", "P(k)", "P(k + 1)"]
}

test "induction isn't offered for a range with no first integer, or for a value that's chosen" {
  for words in [
    "For every integer n, n^2 >= n",
    "For every even integer n >= 4, P(n)",
    "For every integer n >= m, P(n)",
    "For every real n >= 1, n^2 >= n",
    "For every eps > 0, eps/2 < eps",
    "There exists a positive integer n such that 2^n <= n",
    "For every x >= 1, P(x)",
    "For every set N, for every n in N, P(n)",
    "If for every positive integer n, P(n), then Q",
    "(For every positive integer n, P(n)) and Q",
  ] {
    expect (words, titles(proof_of(words))) == (words, [])
  }
}

test "each arbitrary integer above a line is offered, however far above" {
  var proof = proof_of("For all positive integers m and n, if m < n, then P(m, n)")
  expect titles(proof) == ["Induction on m", "Induction on n"]
  proof.pick("/v/v", :contradiction)
  expect titles(proof) == ["Induction on m", "Induction on n"]

  // The step's own k isn't one of them.
  proof.pick("", :induction(Induction {}))
  expect titles(proof) == ["Induction on n"]
  expect summary(candidates_in(proof)[0].offer(Induction {})) == [
    "if k + 1 < 1, then P(k + 1, 1)",
    "if k + 1 < r, then P(k + 1, r)",
    "if k + 1 < r + 1, then P(k + 1, r + 1)",
  ]
}

test "induction looks easiest for an exponent, a subscript, a factorial or dots" {
  for (statement, is_easiest) in [
    ("2^n > 0", true), ("2^(2n+1) > 0", true), ("a_n > 0", true), (`a_{n+1} > 0`, true),
    ("n! > 0", true), ("(2(n + 1))! > 0", true), ("1 + 2 + ... + n > 0", true),
    ("1·2⋯n > 0", true), (`\sum_{k=1}^n k > 0`, true), ("for every x < 2^n, P(x)", true),
    ("n^2 > 0", false), ("2^m + a_m + m! > n", false), ("n + (2m)! > 0", false),
    ("n > 0.5", false),
  ] {
    offer =
      candidates_in(proof_of("For every positive integer n, {statement}"))[0].offer(Induction {})
    expect (statement, offer.score > 0) == (statement, is_easiest)
  }
}

test "only the quantifier that the induction is on is changed" {
  for (words, is_disproof, meant) in [
    ("For all m, n >= 1, P(m, n)", false, "for every m ≥ 1, for every integer n ≥ 1, P(m, n)"),
    ("For every n in N, P(n)", false, "for every n ∈ ℕ, P(n)"),
    ("There is k > 0 such that P(k)", true, "there exists an integer k > 0 such that P(k)"),
    (
      "(For every n > 0, P(n)) and (for every n > 0, P(n))",
      false,
      "(for every n > 0, P(n)) and (for every integer n > 0, P(n))",
    ),
  ] {
    var proof = Proof { ..proof_of(words), is_disproof }
    candidate = candidates_in(proof).last() else panic("no offer")
    proof.induct(candidate, Induction {}, :one)
    expect sentence(proof.claimed.formula) == meant
    expect proof.lines().any(line => line.step is :argue(:induction(_)))
  }
}

table Range | text: Str            | first: Int {
  positive  | "positive integer #" | 1
  natural   | "natural number #"   | 0
  limited   | "integer # > -3"     | -2
  unkinded  | "# >= 4"             | 4
}

// The arguments of a statement such as "P(3, k + 1)", where each letter has some value.
fn arguments(text: Str, values: Map<Text, Int>) -> List<Int> {
  text.trim_prefix("P(").trim_suffix(")").split_text(", ").list().map(term => {
    (letter, more) = term.cut_text(" + ")
    (letter.replace("−", "-").to_int() else values.get(letter) else panic("{term} is unknown"))
      + (more?.to_int() else 0)
  })
}

fn numbers(first: Int, last: Int) -> List<Int> {
  List.filled_by(last - first + 1, at => first + at)
}

// This reads only what's shown. A number is reached if a base case or the step has it.
test "the base cases and the step reach just the range, and each number relies on earlier ones" (
  range: Range,
  is_m: Bool,
  induction: Induction,
) {
  letter = if is_m { "m" } else { "k" }
  var proof = proof_of("For every {range.text.replace("#", letter)}, P({letter})")
  proof.induct(candidates_in(proof)[0], induction, :zero)
  lines = proof.lines()
  gaps = lines.filter(line => line.gap is not none)
  shown = gaps.map(line => line.words.trim_prefix("Show that ").trim_suffix("."))
  expect gaps.map(line => line.task.facts.size) == List.filled(induction.bases, 0) + [1]

  var reached = shown[..induction.bases].map(text => arguments(text, Map())[0])
  opening = lines.first_where(line => line.words.starts_with("Let "))?.words else panic("no step")
  [_, k, "≥", least, ..] = opening.words().list() else panic("no limit")
  fact = sentence(gaps[induction.bases].task.facts[0].shown(gaps[induction.bases].task.scope))
  for value in arguments(least, Map())[0]..20 {
    values = Map.of([k], name => ("{name}", value))
    assumed = match fact.words().list() {
      ["for", "every", "integer", j, "with", low, "≤", middle, "≤", high, statement] => {
        expect (middle, high, statement) == (j, "{k},", "P({j})")
        numbers(arguments(low, values)[0], value)
      }
      else => arguments(fact, values)
    }

    expect assumed.all(number => reached.has(number))
    expect assumed.size == if induction.is_strong { reached.size } else { 1 }
    reached += arguments(shown[induction.bases], values)
  }

  expect reached == numbers(range.first, 20)
}

test "a limit that's read as a part of the kind counts too" {
  for words in [
    "Every natural number greater than 1 has a prime factor",
    "Let n be an integer greater than 1. Then n has a prime factor",
  ] {
    expect summary(candidates_in(proof_of(words))[0].offer(Induction {}))[0]
      == "2 has a prime factor"
  }
}
