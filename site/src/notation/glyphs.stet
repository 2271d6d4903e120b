// Works out which parts of some mathematics are variables, subscripts and exponents.
import ./names { pieces }

pub type Level = normal | lowered | raised
pub data Glyphs { text: Text, is_name: Bool, level: Level }

// "_" and "^" apply to the next symbol, or to a group such as "{n + 1}".
pub fn glyphs(text: Str) -> List<Glyphs> {
  units = pieces(text).flat_map(piece => match piece {
    :name(name) => List.filled(1, (name, true))
    :words(words) => words.char_list().map(c => ("{c}", false))
  })

  var found = List<Glyphs>(), level = Level.normal, depth = 0
  for at, (unit, is_name) in units {
    is_followed = units.get(at + 1) is some((next, _)) and next != " "
    if level == :normal and is_followed and unit is "_" | "^" {
      level = if unit == "_" { :lowered } else { :raised }
      continue
    }

    change = if level == :normal { 0 } else { depth_change(unit) }
    is_group_edge = (change == 1 and depth == 0) or (change == -1 and depth == 1)
    if not is_group_edge { add(edit found, Glyphs { text: unit, is_name, level }) }
    depth = max(depth + change, 0)
    if depth == 0 and unit != "−" { level = :normal }
  }

  found
}

fn depth_change(unit: Str) -> Int {
  match unit {
    "(" | "\{" => 1
    ")" | "}" => -1
    else => 0
  }
}

fn add(edit found: List<Glyphs>, take next: Glyphs) {
  if edit found.last() is some(last)
      and last.level == next.level
      and not last.is_name
      and not next.is_name {
    last.text.add(next.text)
  } else {
    found.push(next)
  }
}

test "subscripts and exponents leave the line" {
  marked = glyphs("a_n + 2^(k+1) = b_\{m} _").map(it => match it.level {
    :normal => it.text
    :lowered => "<{it.text}>"
    :raised => "[{it.text}]"
  })

  expect marked.join("") == "a<n> + 2[k][+1] = b<m> _"
}
