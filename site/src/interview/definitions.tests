// Each statement is built from its parts, so whether a definition covers all of it is known.
import ../logic/formula { Plain }
import ../logic/naming { free_names }
import ./drafts { taken_apart }

table Term | text: Str {
  letter   | "n"
  capital  | "I"
  taken    | "k"
  product  | "ab"
  sum      | "ax + by"
  applied  | "f(x, y)"
  union    | "A ∪ B"
}

// # stands for a term. Each of these is more than one.
const compounds: List<Str> = [
  "# ⊆ C", "C = #", "# < 9", "# ∈ C", "# ≈ C", "# or c", "c, #", "if #", "no #", "# in C", "# ∧ P",
  "∃c #", "# → C", "#; c",
]

fn statements(left: Str, right: Str) -> List<Text> {
  ["even", "odd", "rational"].map(word => "{left} is {word}")
    + ["divides", "⊆"].flat_map(it => ["{left} {it} {right}", "{right} {it} {left}"])
}

// A definition is taken apart to the end, and is about just the letters that the statement was.
fn expect_definition(text: Str) {
  definition = definition_of(text, []) else panic("“{text}” has no definition")
  claimed = taken_apart(definition)
  expect claimed.first_unread() is none
  expect (definition, free_names(claimed.formula).sorted())
    == (definition, free_names(:plain(Plain { text })).sorted())
}

test "a word is defined just when it's said of single terms" (left: Term, right: Term) {
  for text in statements(left.text, right.text) { expect_definition(text) }
  for compound in compounds {
    for text in statements(compound.replace("#", left.text), right.text) {
      expect (text, definition_of(text, [])) == (text, none)
    }
  }
}

test "uniqueness is defined just for one variable with a property" {
  for opening in ["there is a unique", "there exists exactly one"] {
    for variable in ["x", "integer x", "x > 0", "subgroup x of G"] {
      for property in [" such that P(x)", " with P(x)", " satisfying P(x)", ", P(x)"] {
        expect_definition("{opening} {variable}{property}")
      }
    }

    for rest in [
      "x and y such that P(x, y)",
      "pair x, y with P(x, y)",
      "pair (x, y) such that P(x, y)",
      "x > 0 and y > 0 such that P(x, y)",
      "x_n such that P(x_n)",
      "x > 0",
      "line through P and Q",
    ] {
      expect (rest, definition_of("{opening} {rest}", [])) == (rest, none)
    }
  }
}
