// Each value is built from its parts, so the variables in it are known without reading it.
import ../logic/spelling { Alias, renamed }
import ../notation/tidy { tidy }

// Most of these could be taken for English.
table Product | text: Str    | letters: Str {
  letter      | "n"          | "n"
  lone_a      | "a"          | "a"
  an          | "an"         | "an"
  by          | "by"         | "by"
  at          | "at"         | "at"
  three       | "akn"        | "akn"
  four        | "axyz"       | "axyz"
  spaced      | "a kn"       | "akn"
  doubled     | "2an"        | "an"
  indexed     | "a_n"        | "an"
  a_log       | "a ln 2"     | "a"
  an_log      | "an ln 2"    | "an"
  by_sine     | "by sin x"   | "byx"
  a_floor     | "A floor(x)" | "Ax"
}

// # stands for what's inside.
table Wrapper   | text: Str {
  bars          | "|#|"
  spaced_bars   | "| # |"
  norm          | "‖#‖"
  round         | "(#)"
  spaced_round  | "( # )"
  square        | "[#]"
  curly         | "\{#}"
  floor         | "⌊#⌋"
  ceiling       | "⌈#⌉"
  first         | "max(#, 1)"
  second        | "min(1, #)"
  of_set        | "max \{1, #}"
  spaced_call   | "ln (#)"
  bare_call     | "ln #"
  root          | "sqrt(#)"
  bare_root     | "sqrt #"
  squared       | "(#)^2"
  exponent      | "2^\{#}"
  multiplied    | "2|#|"
  spaced_factor | "2 (#)"
  added         | "1 + #"
  lessened      | "# - 1"
}

test "a value's variables are the same however it's wrapped" (
  product: Product,
  wrappers: List<Wrapper>,
) {
  var value: Text = product.text
  for wrapper in wrappers[..min(wrappers.size, 4)] { value = wrapper.text.replace("#", value) }
  expect (value, names_in_value(tidy(value)).join("")) == (value, product.letters)
}

test "a formula's variables are still found after one has been renamed" (
  product: Product,
  wrappers: List<Wrapper>,
) {
  // A subscript cuts the second of these into "k₁" and "an".
  for inside in [product.text, "1 + kan"] {
    var value: Text = inside
    for wrapper in wrappers[..min(wrappers.size, 4)] { value = wrapper.text.replace("#", value) }
    statement = "0 = {tidy(value)}"
    for written in names_in(statement) {
      shown = renamed(statement, [Alias { written, shown: "{written}₁" }])
      expected = names_in(statement).map(name => if name == written { "{name}₁" } else { name })
      expect (shown, names_in(shown)) == (shown, expected)
    }
  }
}

test "a description in words uses no variable that it doesn't name" {
  for words in [
    "an upper bound",
    "a number above 2",
    "the larger of 1 and 2",
    "an integer (if there is one)",
    "any number (say 5)",
    "1 (or more)",
    "5 (say)",
    "10 (given)",
    "an integer (even)",
    "a bound (at least 2, to be safe)",
    "max(1, an upper bound)",
    "max(1, 2, up to 9)",
    "the max of the terms",
    "max of 1 and 2",
    "a max of the terms",
    "the sup norm",
    "whatever the max is",
    "the larger of |2| or |3|",
    "log base 2 of 10",
  ] {
    expect (words, names_in_value(words)) == (words, [])
  }
}
