part of tokens

// Lemmas that each kind of formula is read back as it was written, whatever follows it.
import ../truth { Object, Value, World, holds, standing_for }

// What the reader finds. It differs only in that "(A and B) and C" is read as "A and (B and C)".
spec fn leaning(formula: Formula) -> Formula {
  decreases (parts_in(formula), 0)

  match formula {
    :unread(_) | :plain(_) => formula
    :denied(inner) => :denied(leaning(inner))
    :joined(connective, a, b) if connective is :both | :either => chained(connective, a, leaning(b))
    :joined(connective, a, b) => :joined(connective, leaning(a), leaning(b))
    :quantified(quantifier, binder, body) => :quantified(quantifier, binder, leaning(body))
  }
}

// The links of a chain, one by one in front of `tail`.
spec fn chained(connective: Connective, chain: Formula, tail: Formula) -> Formula {
  decreases (parts_in(chain), 1)

  match chain {
    :joined(inner, a, b) if inner == connective =>
      chained(connective, a, chained(connective, b, tail))
    else => :joined(connective, leaning(chain), tail)
  }
}

// A measure for induction.
spec fn parts_in(formula: Formula) -> Int {
  claim result >= 1

  match formula {
    :unread(_) | :plain(_) => 1
    :denied(inner) | :quantified(_, _, inner) => 1 + parts_in(inner)
    :joined(_, a, b) => 1 + parts_in(a) + parts_in(b)
  }
}

proof fn leaning_changes_nothing<W: World>(world: W, formula: Formula, values: [Value]) {
  decreases (parts_in(formula), 0)
  claim holds(world, leaning(formula), values) == holds(world, formula, values)

  if formula is :denied(inner) { leaning_changes_nothing(world, inner, values) }
  if formula is :joined(connective, a, b) {
    leaning_changes_nothing(world, a, values)
    leaning_changes_nothing(world, b, values)
    if connective is :both | :either { chaining_joins(world, connective, a, leaning(b), values) }
  }

  if formula is :quantified(_, binder, body) {
    prove every x: Object {
      holds(world, leaning(body), values + [standing_for(binder, x)])
        == holds(world, body, values + [standing_for(binder, x)])
    } by {
      leaning_changes_nothing(world, body, values + [standing_for(binder, x)])
    }
  }
}

proof fn chaining_joins<W: World>(
  world: W,
  connective: Connective,
  chain: Formula,
  tail: Formula,
  values: [Value],
) {
  decreases (parts_in(chain), 1)
  require connective is :both | :either
  claim holds(world, chained(connective, chain, tail), values)
    == holds(world, :joined(connective, chain, tail), values)

  if chain is :joined(inner, a, b) and inner == connective {
    chaining_joins(world, connective, b, tail, values)
    chaining_joins(world, connective, a, chained(connective, b, tail), values)
  } else {
    leaning_changes_nothing(world, chain, values)
  }
}

spec fn enclosed(is_needed: Bool, inside: [Token]) -> [Token] {
  if is_needed { [Token.open] + inside + [Token.close] } else { inside }
}

// The tokens of one side of a connective.
spec fn side_of(side: Formula, connective: Connective) -> [Token] {
  enclosed(stands_apart(side, connective), tokens(side))
}

spec fn can_be_side(side: Formula, connective: Connective) -> Bool {
  tokens(side) returns _ and stands_apart(side, connective) returns _ and connective != :implies
}

proof fn sentence_reads_back(formula: Formula, rest: [Token], is_hypothesis: Bool) {
  decreases (parts_in(formula), 1)
  require tokens(formula) returns _, ends_here(rest)
  require not is_hypothesis or (says_if(formula) returns _ and not says_if(formula))
  claim read_sentence(tokens(formula) + rest, is_hypothesis) == some((leaning(formula), rest))

  if own_words(formula) is not none { return }
  if formula is :denied(_) {
    denial_reads_back(formula, rest)
  } else if formula is :joined(:implies, a, b) {
    conditional_reads_back(a, b, rest)
  } else if formula is :joined(:equivalent, a, b) {
    equivalence_reads_back(a, b, rest)
  } else if formula is :joined(connective, a, b) {
    two_links_read_back(connective, a, b, rest, is_hypothesis)
  } else {
    quantifier_reads_back(formula, rest, is_hypothesis)
  }
}

proof fn brackets_read_back(formula: Formula, rest: [Token]) {
  decreases (parts_in(formula), 2)
  require tokens(formula) returns _
  claim read_side(enclosed(true, tokens(formula)) + rest) == some((leaning(formula), rest))

  sentence_reads_back(formula, [Token.close] + rest, false)
}

proof fn denial_reads_back(formula: Formula, rest: [Token]) {
  decreases (parts_in(formula), 0)
  require tokens(formula) returns _, formula is :denied(_), own_words(formula) is none
  claim read_side(tokens(formula) + rest) == some((leaning(formula), rest))
  claim tokens(formula).first() == Token.denial

  if formula is :denied(inner) { brackets_read_back(inner, rest) }
}

proof fn conditional_reads_back(a: Formula, b: Formula, rest: [Token]) {
  decreases (parts_in(:joined(:implies, a, b)), 0)
  require tokens(:joined(:implies, a, b)) returns _, ends_here(rest)
  claim read_sentence(tokens(:joined(:implies, a, b)) + rest, false)
    == some((leaning(:joined(:implies, a, b)), rest))

  after = [Token.then] + (tokens(b) + rest)
  prove (tokens(:joined(:implies, a, b)) + rest)
    == [Token.supposing] + (enclosed(says_if(a), tokens(a)) + after)
  if says_if(a) { brackets_read_back(a, after) } else { sentence_reads_back(a, after, true) }
  sentence_reads_back(b, rest, false)
}

proof fn side_reads_back(side: Formula, connective: Connective, rest: [Token]) {
  decreases (parts_in(side), 3)
  require can_be_side(side, connective), not is_chain(side, connective)
  claim read_side(side_of(side, connective) + rest) == some((leaning(side), rest))

  if stands_apart(side, connective) {
    brackets_read_back(side, rest)
  } else if own_words(side) is none {
    denial_reads_back(side, rest)
  }
}

spec fn is_chain(formula: Formula, connective: Connective) -> Bool {
  formula is :joined(inner, _, _) and inner == connective and connective is :both | :either
}

proof fn joins_sides(connective: Connective, a: Formula, b: Formula, rest: [Token]) {
  require tokens(:joined(connective, a, b)) returns _, connective != :implies
  claim can_be_side(a, connective) and can_be_side(b, connective)
  claim tokens(:joined(connective, a, b)) + rest
    == side_of(a, connective) + ([Token.connective(connective)] + (side_of(b, connective) + rest))
}

proof fn equivalence_reads_back(a: Formula, b: Formula, rest: [Token]) {
  decreases (parts_in(:joined(:equivalent, a, b)), 0)
  require tokens(:joined(:equivalent, a, b)) returns _
  claim read_sentence(tokens(:joined(:equivalent, a, b)) + rest, false)
    == some((leaning(:joined(:equivalent, a, b)), rest))

  joins_sides(:equivalent, a, b, rest)
  side_reads_back(
    a,
    :equivalent,
    [Token.connective(:equivalent)] + (side_of(b, :equivalent) + rest),
  )
  side_reads_back(b, :equivalent, rest)
}

proof fn two_links_read_back(
  connective: Connective,
  a: Formula,
  b: Formula,
  rest: [Token],
  is_hypothesis: Bool,
) {
  decreases (parts_in(:joined(connective, a, b)), 0)
  require tokens(:joined(connective, a, b)) returns _,
    connective is :both | :either,
    ends_here(rest)
  claim read_sentence(tokens(:joined(connective, a, b)) + rest, is_hypothesis)
    == some((leaning(:joined(connective, a, b)), rest))

  chain_ends(b, connective, rest)
  chain_goes_on(a, connective, side_of(b, connective) + rest, leaning(b), rest)
}

// A chain that has more after it gives its links to the longer chain.
proof fn chain_goes_on(
  chain: Formula,
  connective: Connective,
  more: [Token],
  tail: Formula,
  rest: [Token],
) {
  decreases (parts_in(chain), 4)
  require can_be_side(chain, connective), connective is :both | :either
  require read_chain(more, connective) == some((tail, rest))

  spec written = side_of(chain, connective) + ([Token.connective(connective)] + more)
  claim read_chain(written, connective) == some((chained(connective, chain, tail), rest))
  claim read_side(written) is some((_, after)) and after.first() == Token.connective(connective)

  if chain is :joined(inner, a, b) and inner == connective {
    joins_sides(connective, a, b, [Token.connective(connective)] + more)
    chain_goes_on(b, connective, more, tail, rest)
    chain_goes_on(
      a,
      connective,
      side_of(b, connective) + ([Token.connective(connective)] + more),
      chained(connective, b, tail),
      rest,
    )
  } else {
    side_reads_back(chain, connective, [Token.connective(connective)] + more)
  }
}

proof fn chain_ends(chain: Formula, connective: Connective, rest: [Token]) {
  decreases (parts_in(chain), 4)
  require can_be_side(chain, connective), connective is :both | :either, ends_here(rest)
  claim read_chain(side_of(chain, connective) + rest, connective) == some((leaning(chain), rest))

  if chain is :joined(inner, a, b) and inner == connective {
    chain_ends(b, connective, rest)
    chain_goes_on(a, connective, side_of(b, connective) + rest, leaning(b), rest)
  } else {
    side_reads_back(chain, connective, rest)
  }
}

proof fn run_keeps_its_body(quantifier: Quantifier, kind: Str, names: [Name], body: Formula) {
  spec whole = under_each(quantifier, kind, names, body)
  claim parts_in(whole) == names.size + parts_in(body)
  claim leaning(whole) == under_each(quantifier, kind, names, leaning(body))
  claim if says_if(whole) returns says { says_if(body) returns _ and says_if(body) == says }

  if not names.is_empty() { run_keeps_its_body(quantifier, kind, names[1..], body) }
}

// Only a part that's in the person's own words is written as nothing but words.
proof fn words_stand_alone(formula: Formula, rest: [Token]) {
  require tokens(formula) returns _
  claim tokens(formula).size > 0
  claim if (tokens(formula) + rest)[0] is :words(part)
      and ends_here((tokens(formula) + rest)[1..]) {
    part == formula and own_words(formula) is not none
  }

  if formula is :joined(connective, a, b) and connective != :implies {
    more = [Token.connective(connective)] + (side_of(b, connective) + rest)
    words_stand_alone(a, more)
  }
}

proof fn quantifier_reads_back(formula: Formula, rest: [Token], is_hypothesis: Bool) {
  decreases (parts_in(formula), 0)
  require tokens(formula) returns _, ends_here(rest), formula is :quantified(_, _, _)
  require not is_hypothesis or (says_if(formula) returns _ and not says_if(formula))
  claim read_sentence(tokens(formula) + rest, is_hypothesis) == some((leaning(formula), rest))

  if formula is :quantified(quantifier, _, _) {
    (opening, body) = opening_of(formula)
    if opening is :quantifiers(_, kind, names) { run_keeps_its_body(quantifier, kind, names, body) }
    is_listed =
      quantifier == :universal and own_words(body) is some(words) and opens_with_list(words)
    inside = enclosed(is_listed, tokens(body)) + rest
    prove tokens(formula) + rest == [opening] + inside
    if is_listed {
      brackets_read_back(body, rest)
    } else {
      sentence_reads_back(body, rest, is_hypothesis)
      words_stand_alone(body, rest)
    }

    prove read_sentence(inside, is_hypothesis) == some((leaning(body), rest))
    prove not goes_on_the_list(quantifier, inside)
  }
}
