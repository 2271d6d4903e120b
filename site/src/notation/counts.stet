// Finds the letters that a plain statement introduces for itself, as "for infinitely many n" does.
// Whether a sentence that starts with a count is taken apart is up to ../reading/openings.stet,
// which has looser words of its own, since it needs no letter.
import ./indexes { index_at, may_have_index, possible_index_at }
import ./names { is_name, names_in }
import ./runs { is_among, is_digit, is_same_case, is_subscript, is_word, run_at, runs }
import ./vocabulary { ends_in_s, is_number, sizes }

const counts: List<Str> = [
  "a unique", "for unique", "exactly one", "precisely one", "at most one", "at least one",
  "infinitely many", "finitely many",
]

// Any description may follow one of these.
const loose_counts: List<Str> = [
  "for no",
  "for large",
  "for small",
  "there does not exist",
  "there do not exist",
]

// These may stand before a number, as in "there are at least three primes p".
const hedges: List<Str> = [
  "at most", "at least", "more than", "fewer than", "less than", "exactly", "precisely", "only",
  "just", "one and only", "but",
]

const amounts: List<Str> = [
  "finitely many", "countably many", "uncountably many", "almost all", "almost every",
]

const conditions: List<Str> = [
  "if", "when", "whenever", "once", "provided", "provided that", "long as",
]

const quantifiers: List<Str> = [
  "for every", "for all", "for each", "for any", "for some", "there exists", "there exist",
  "there is", "there are", "not every", "not all", "at every", "at each", "at some", "∀", "∃",
  "∃ !", "∄",
]

// Every phrase above has one of these in it.
const telltales: List<Str> = [
  "for ", "there ", "unique", " one", "many", "sufficiently", "enough", "arbitrarily", "every",
  "each", "some", "not all", "∀", "∃", "∄",
]

// These end a description, so "infinitely many primes above n" doesn't introduce n.
const closing_words = """
  of to in on at by as for from with within than above below between beyond near over under through
  inside outside around after before per mod modulo such so that which where when whenever if iff
  then and or but except is are has have infinitely plus minus times into onto along across
  """

// Any other word with this ending is a verb, as in "a unique prime dividing n".
const nouns_in_ing = "ring subring string mapping coloring colouring ordering matching embedding"

// A count keeps a sentence from being taken apart. A condition's letter may be one that's already
// there.
type Way = count | quantifier | index | condition

// `start` is the position of the phrase's first token.
data Introduction { way: Way, start: Int, names: List<Text> }

// The letters that belong to the statement alone.
pub fn counted_in(text: Str) -> List<Text> {
  introductions(text).filter(it => it.way != :condition).flat_map(it => it.names)
}

// The n of "when n is large enough" or "for n ≥ 1". It's the statement's own only if there's no
// other n.
pub fn conditioned_in(text: Str) -> List<Text> {
  introductions(text).filter(it => it.way == :condition).flat_map(it => it.names)
}

pub fn introduced_in(text: Str) -> List<Text> { introductions(text).flat_map(it => it.names) }

// The names that a statement uses, and that have to come from outside it.
pub fn loose_names(text: Str) -> List<Text> {
  own = introduced_in(text)
  names_in(text).filter(name => not own.has(name))
}

pub fn has_count(text: Str) -> Bool { introductions(text).any(it => it.way == :count) }

// Whether the text starts as "for large enough n" or "exactly one x" does.
pub fn opens_with_count(text: Str) -> Bool {
  introductions(text).any(it => {
    it.way == :count and tokens(text)[..it.start].all(token => is_one_of(token, "for a all"))
  })
}

fn introductions(text: Str) -> List<Introduction> {
  lower = text.lower_ascii()
  if not telltales.any(it => lower.contains(it)) and not may_have_index(text) { return [] }

  all = tokens(text)
  var found = List<Introduction>()
  for start in 0..all.size {
    for (way, names) in [
      (Way.count, counted_at(all, start)),
      (Way.quantifier, quantified_at(all, start)),
      (Way.count, numbered_at(all, start)),
      (Way.index, index_at(all, start).map(name => List.filled(1, name))),
      (Way.condition, conditioned_at(all, start)),
      (Way.condition, limited_at(all, start)),
      (Way.condition, possible_index_at(all, start).map(name => List.filled(1, name))),
    ] {
      if names is some(listed) { found.push(Introduction { way, start, names: listed }) }
    }
  }

  found
}

// A letter keeps its number, and a word its hyphens. Spaces are left out.
fn tokens(text: Str) -> List<Text> {
  var found = List<Text>(), previous = " "
  for run in runs(text) {
    is_joined = run == "-" or previous == "-" or run.char_list().all(is_subscript)
    if is_joined and previous != " " and run != " " and edit found.last() is some(last) {
      last.add(run)
    } else if run != " " {
      found.push(copy run)
    }

    previous = run
  }

  found
}

fn counted_at(all: [Text], start: Int) -> List<Text>? {
  before = run_at(all, start - 1)
  if after_phrase(all, start, counts) is some(from) {
    count = run_at(all, from - 1).lower_ascii()
    at = try first_letter(all, from)

    // "Exactly one prime divides n" has a verb where a noun would be.
    if count != "many" and ends_in_s(run_at(all, at - 1)) and not is_one_of(before, "for") {
      return none
    }

    // "Infinitely many a_n" counts the indexes, but "there is a unique x_n" names a term.
    counts_terms = count != "unique" and not is_one_of(before, "is exists")
    is_indexed = run_at(all, at + 1) == "_" and is_name(run_at(all, at + 2))
    return letters_from(all, if counts_terms and is_indexed { at + 2 } else { at }).0
  }

  if after_phrase(all, start, sizes) is some(from)
      and (start == 0 or is_one_of(before, "for a all every each any some and")) {
    return letters_from(all, try first_letter(all, from)).0
  }

  // This is the order of "for all n large enough".
  from = past_article(all, try after_phrase(all, start, ["for"]))
  (names, end) = letters_from(all, try first_letter(all, from))
  _ = try after_phrase(all, end, sizes)
  names
}

// This is "for at most two x", "there are three primes p" or "for no x".
fn numbered_at(all: [Text], start: Int) -> List<Text>? {
  if after_phrase(all, start, loose_counts) is some(at) {
    return named_after(all, at, past_article(all, at))
  }

  from = try after_phrase(all, start, quantifiers + ["for"])
  var end = after_phrase(all, from, hedges) else from
  if after_phrase(all, end, amounts) is some(at) { return named_after(all, from, at) }
  if not is_number(run_at(all, end)) or is_in_adjective(all, end) { return none }
  while is_digit(run_at(all, end + 1)) { end += 1 }
  named_after(all, from, end + 1)
}

fn quantified_at(all: [Text], start: Int) -> List<Text>? {
  from = try after_phrase(all, start, quantifiers)
  described = if is_one_of(run_at(all, start), "there") { past_article(all, from) } else { from }
  named_after(all, from, described)
}

// The letters of a phrase that ends before `from`, and whose description starts at `described`.
fn named_after(all: [Text], from: Int, described: Int) -> List<Text>? {
  at = try first_letter(all, described)
  next = run_at(all, at + 1)

  // The letter only starts a formula in "there is a map A → B", and is a number in "there are n
  // primes".
  is_number_of_things = is_one_of(run_at(all, from - 1), "are exist")
    and not ends_in_s(run_at(all, at - 1))
    and not is_one_of(next, ", and such with satisfying for ∈ in > < ≥ ≤ ≠")
  if is_number_of_things or is_among(next, "→ + ^ /") { return none }
  letters_from(all, at).0
}

// This is "for n ≥ 1" or "for x in A". The f of "a bound for f in A" isn't used again.
fn limited_at(all: [Text], start: Int) -> List<Text>? {
  from = try after_phrase(all, start, ["for"])
  if not is_name(run_at(all, from)) { return none }
  (names, end) = letters_from(all, from)
  is_used = names_in(all.join(" ")).count(name => name == names[0]) > 1
  if is_used and is_among(run_at(all, end), "∈ in > < ≥ ≤ ≠") { names } else { none }
}

fn conditioned_at(all: [Text], start: Int) -> List<Text>? {
  from = try after_phrase(all, start, conditions)
  at = if run_at(all, from) == "|" { from + 1 } else { from }
  if not is_name(run_at(all, at)) { return none }
  (names, end) = letters_from(all, at)
  _ = try after_phrase(all, after_phrase(all, end, ["is", "are"]) else end, sizes)
  names
}

// The position after the longest of the phrases that stands at `start`.
fn after_phrase(all: [Text], start: Int, phrases: [Str]) -> Int? {
  first = run_at(all, start).lower_ascii()
  phrases
    .filter_map(phrase => {
      if not phrase.starts_with(first) { return none }
      var at = start
      for word in phrase.words() {
        if not run_at(all, at).equals_no_case_ascii(word) { return none }
        at += 1
      }

      some(at)
    })
    .max()
}

// Skips the "a" of "for a large enough n", but not that of "for a large enough, …".
fn past_article(all: [Text], at: Int) -> Int {
  next = run_at(all, at + 1)
  ends_there = after_phrase(all, at + 1, sizes) is some(end) and run_at(all, end) is "" | ","
  is_described =
    is_name(next) or (is_word(next) and not is_one_of(next, closing_words) and not ends_there)
  if run_at(all, at) == "a" and is_described { at + 1 } else { at }
}

// Skips a description such as "positive real numbers" or "n × n matrix", to the letter after it.
fn first_letter(all: [Text], from: Int) -> Int? {
  for at in from..all.size {
    (before, token) = (if at == from { "" } else { run_at(all, at - 1) }, run_at(all, at))
    opens_tuple = token == "(" and run_at(all, at + 2) == ","
    is_article = token == "a" and is_one_of(before, "not never always also")
    if opens_tuple or is_article or token == "|" or is_in_adjective(all, at) { continue }
    if is_name(token) {
      is_verb = before.ends_with("ing") and not is_one_of(before, nouns_in_ing)
      return if is_verb { none } else { some(at) }
    }

    if token == "of" and is_one_of(before.trim_suffix("s"), "value choice pair triple") { continue }
    if not is_word(token) or is_one_of(token, closing_words) or ends_in_s(before) { return none }
  }

  none
}

// The letters of "n × n", "n-th" and "degree n polynomial" describe a thing, and don't name it.
fn is_in_adjective(all: [Text], at: Int) -> Bool {
  [at - 1, at, at + 1].any(near => run_at(all, near) == "×")
    or [at, at + 1].any(near => run_at(all, near) == "−" and is_word(run_at(all, near + 1)))
    or (is_one_of(run_at(all, at - 1), "degree order dimension length rank")
      and is_word(run_at(all, at + 1))
      and not is_one_of(run_at(all, at + 1), closing_words))
}

// The letters of a list such as "m, n and k", and the position after it. The x of "for large enough
// n, x > 0" starts a statement, so it isn't in the list.
fn letters_from(all: [Text], first: Int) -> (List<Text>, Int) {
  var names: List<Text> = [run_at(all, first)], listed = 1, at = first + 1, end = first + 1
  while after_phrase(all, at, [",", "and", ", and"]) is some(next)
      and is_name(run_at(all, next))
      and is_same_case(run_at(all, next), run_at(all, first)) {
    names.push(run_at(all, next))
    at = next + 1
    if ends_list(all, at) {
      listed = names.size
      end = at
    }
  }

  (names[..listed], if run_at(all, end) == "|" { end + 1 } else { end })
}

fn ends_list(all: [Text], at: Int) -> Bool {
  has_limit = is_one_of(run_at(all, at), "∈ in > ≥")
  at == all.size
    or is_one_of(run_at(all, if has_limit { at + 2 } else { at }), ", ) such with satisfying")
    or after_phrase(all, after_phrase(all, at, ["are"]) else at, sizes) is not none
}

fn is_one_of(token: Str, words: Str) -> Bool { is_among(token.lower_ascii(), words) }
