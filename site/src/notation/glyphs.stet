// Works out which parts of some mathematics are variables, subscripts and exponents.
import ./names { pieces }
import ./runs { is_digit, run_at }

pub type Level = normal | lowered | raised
pub data Glyphs { text: Text, is_name: Bool, level: Level }

// "_" and "^" apply to the next symbol, number or absolute value, or to a group such as "{n + 1}".
pub fn glyphs(text: Str) -> List<Glyphs> {
  units = pieces(text).flat_map(piece => match piece {
    :name(name) => List.filled(1, (name, true))
    :words(words) => words.char_list().map(c => ("{c}", false))
  })

  all = units.map(unit => unit.0)
  var found = List<Glyphs>(), level = Level.normal, depth = 0, is_in_bars = false
  var shows_brackets = false
  for at, (unit, is_name) in units {
    if level == :normal and run_at(all, at + 1) is not "" | " " and unit is "_" | "^" {
      level = if unit == "_" { :lowered } else { :raised }
      continue
    }

    change = if level == :normal or is_in_bars { 0 } else { depth_change(unit) }
    is_group_edge = (change == 1 and depth == 0) or (change == -1 and depth == 1)

    // Without its brackets, the exponent of "2^−(k + 1)" would read as 1 − k.
    if is_group_edge and change == 1 {
      shows_brackets = unit == "(" and run_at(all, at - 1) is "−" | "√"
    }

    if shows_brackets or not is_group_edge {
      add(edit found, Glyphs { text: unit, is_name, level })
    }

    depth = max(depth + change, 0)
    if level != :normal and depth == 0 and unit == "|" {
      is_in_bars = not is_in_bars and all[at + 1..].has("|")
    }

    if depth == 0 and not is_in_bars and not goes_on(all, at) { level = :normal }
  }

  found
}

// Whether a symbol is a sign for the next one, or is in the middle of a number.
fn goes_on(all: [Text], at: Int) -> Bool {
  (unit, next) = (run_at(all, at), run_at(all, at + 1))
  unit is "−" | "√"
    or (is_digit(next) and (is_digit(unit) or unit == "."))
    or (is_digit(unit) and next == "." and is_digit(run_at(all, at + 2)))
}

fn depth_change(unit: Str) -> Int {
  match unit {
    "(" | "\{" => 1
    ")" | "}" => -1
    else => 0
  }
}

fn add(edit found: List<Glyphs>, take next: Glyphs) {
  if edit found.last() is some(last)
      and last.level == next.level
      and not last.is_name
      and not next.is_name {
    last.text.add(next.text)
  } else {
    found.push(next)
  }
}

test "subscripts and exponents leave the line" {
  marked = glyphs("a_n + 2^(k+1) = b_\{m} _").map(it => match it.level {
    :normal => it.text
    :lowered => "<{it.text}>"
    :raised => "[{it.text}]"
  })

  expect marked.join("") == "a<n> + 2[k][+1] = b<m> _"
}
