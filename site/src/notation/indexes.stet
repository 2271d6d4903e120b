// Finds the letters that notation binds: a sum's index, and the variable of a limit, a set or an
// integral. Each function takes a statement's tokens, and the position that the notation starts at.
import ./names { is_name }
import ./runs { is_among, is_digit, run_at }

const operators = "Σ ∑ Π ∏ ⋃ ⋂ sum prod lim limsup liminf sup inf max min"

// This is quick, and true of all the notation below.
pub fn may_have_index(text: Str) -> Bool {
  has_operator = text.has('_') and "{operators} int".words().any(it => text.contains("{it}_"))
  has_operator or text.has('{') or text.contains("∫")
}

// The k of "Σ_{k=1}^n", of "max_{m ≤ k ≤ n}" or of "{k ∈ ℕ : k < n}".
pub fn index_at(all: [Text], start: Int) -> Text? {
  if run_at(all, start) == "\{" and run_at(all, start - 1) is not "_" | "^" {
    is_set = is_among(run_at(all, start + 2), ": | ∣ ∈ in")
    return if is_set { name_at(all, start + 1) } else { none }
  }

  if not has_subscript(all, start) or run_at(all, start + 2) is not "\{" | "(" { return none }
  var at = start + 3
  while is_digit(run_at(all, at + 1)) { at += 1 }
  has_lower_bound = run_at(all, at + 1) is "≤" | "<"
    and (is_digit(run_at(all, at)) or run_at(all, at + 3) is "≤" | "<")
  name_at(all, if has_lower_bound { at + 2 } else { at })
}

// The n of "max_n" or the x of "∫ f(x) dx". These may be about a letter that's already there, as an
// indefinite integral is.
pub fn possible_index_at(all: [Text], start: Int) -> Text? {
  if has_subscript(all, start) { return name_at(all, start + 2) }
  letter = try run_at(all, start).strip_prefix("d")
  is_integral = all[..start].any(token => token is "∫" | "int")
  if is_integral and is_name(letter) { letter } else { none }
}

fn has_subscript(all: [Text], at: Int) -> Bool {
  run_at(all, at + 1) == "_" and is_among(run_at(all, at), operators)
}

fn name_at(all: [Text], at: Int) -> Text? {
  if is_name(run_at(all, at)) { run_at(all, at) } else { none }
}
