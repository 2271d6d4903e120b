part of tokens

// How a reader takes a sentence, and the proof that the page's sentences leave no doubt. Nothing
// here runs.
//
// This reader never guesses. It gives up on "A and B or C", on a quantifier or an "if" beside a
// connective, and on a statement whose own logic could run into the words around it.
import ./truth { Value, World, holds }

// A reader who goes by the brackets finds just one way to read a sentence, and it's what was meant.
pub proof fn sentence_says_what_is_meant<W: World>(world: W, formula: Formula, values: [Value]) {
  claim if tokens(formula) returns written {
    read_sentence(written, is_hypothesis: false) is some((found, rest))
      and rest.is_empty()
      and holds(world, found, values) == holds(world, formula, values)
  }

  if tokens(formula) returns _ { sentence_reads_back(formula, [], false) }
  leaning_changes_nothing(world, formula, values)
}

// Each of these returns what it has read, and the tokens that are left. A quantifier or a "then"
// reaches as far as it can.
spec fn read_sentence(written: [Token], is_hypothesis: Bool) -> (Formula, [Token])? {
  decreases (written.size, 2)
  claim if result is some((_, rest)) { rest.size < written.size }

  match try written.first() {
    :quantifier(quantifier, binder) => {
      if goes_on_the_list(quantifier, written[1..]) { return none }
      (body, rest) = try read_sentence(written[1..], is_hypothesis)
      (:quantified(quantifier, binder, body), rest)
    }
    :quantifiers(quantifier, kind, names) => {
      if goes_on_the_list(quantifier, written[1..]) { return none }
      (body, rest) = try read_sentence(written[1..], is_hypothesis)
      (under_each(quantifier, kind, names, body), rest)
    }
    :supposing => {
      if is_hypothesis { return none }
      (hypothesis, after) = try read_sentence(written[1..], is_hypothesis: true)
      if after.first() != Token.then { return none }
      (conclusion, rest) = try read_sentence(after[1..], is_hypothesis: false)
      (:joined(:implies, hypothesis, conclusion), rest)
    }
    :words(part) if ends_here(written[1..]) => {
      words = try own_words(part)
      if is_hypothesis and has_condition(words) { return none }
      (part, written[1..])
    }
    else => {
      (left, after) = try read_side(written)
      if ends_here(after) { return (left, after) }
      match after[0] {
        :connective(:both) => read_chain(written, :both)
        :connective(:either) => read_chain(written, :either)
        :connective(:equivalent) if not is_hypothesis => {
          (right, rest) = try read_side(after[1..])
          (:joined(:equivalent, left, right), rest)
        }
        else => none
      }
    }
  }
}

// This is "A and B and C", with the same connective all the way.
spec fn read_chain(written: [Token], connective: Connective) -> (Formula, [Token])? {
  decreases (written.size, 1)
  claim if result is some((_, rest)) { rest.size < written.size }

  (left, after) = try read_side(written)
  if after.first() != Token.connective(connective) { return (left, after) }
  (right, rest) = try read_chain(after[1..], connective)
  (:joined(connective, left, right), rest)
}

// This is what can stand beside a connective, or after a "not".
spec fn read_side(written: [Token]) -> (Formula, [Token])? {
  decreases (written.size, 0)
  claim if result is some((_, rest)) { rest.size < written.size }

  match try written.first() {
    :open => {
      (inside, after) = try read_sentence(written[1..], is_hypothesis: false)
      if after.first() == Token.close { (inside, after[1..]) } else { none }
    }
    :denial if written.get(1) is some(:words(:plain(plain))) and plain.text.char_count() == 1 => {
      (:denied(:plain(plain)), written[2..])
    }
    :denial if written.get(1) == Token.open => {
      (inner, rest) = try read_side(written[1..])
      (:denied(inner), rest)
    }
    :words(part) if own_words(part) is some(words) and not has_logic(words) => (part, written[1..])
    else => none
  }
}

spec fn ends_here(rest: [Token]) -> Bool { rest.is_empty() or rest[0] is :close | :then }

// In "for every x, a, b > x", the a could be a second variable.
spec fn goes_on_the_list(quantifier: Quantifier, body: [Token]) -> Bool {
  quantifier == :universal
    and body.first() is some(:words(part))
    and ends_here(body[1..])
    and own_words(part) is some(words)
    and opens_with_list(words)
}

// "For all integers a and b" has a quantifier for each name, in order.
spec fn under_each(quantifier: Quantifier, kind: Str, names: [Name], body: Formula) -> Formula {
  name = names.first() else return body
  :quantified(quantifier, Binder { name, kind }, under_each(quantifier, kind, names[1..], body))
}
