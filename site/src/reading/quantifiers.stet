// Reads what follows "for every" or "there exists".
import ../logic/formula { Binder, Formula, Quantifier }
import ../logic/wording { listed, text_of }
import ../notation/names { fresh_name, has_ordinary_word, names_in, pieces }
import ../notation/runs { is_among, is_same_case, runs }
import ../notation/vocabulary { is_function }
import ./adjectives { adjectives_in, opens_with_adjective }
import ./clauses { has_logic }
import ./marks { Mark, after_opening, inside_brackets, joining_marks, marks }

const limit_signs: List<Str> = ["<", ">", "≤", "≥", "≠", "∈", "∉", "⊆", "⊂"]

const betweens: List<Str> = ["between ", "strictly between "]

const limit_words: List<Str> = betweens
  + ["in ", "of ", "on ", "with ", "greater than ", "less than ", "containing ", "dividing "]

const limit_openings: List<Str> = limit_signs + limit_words

// These are said of several things together, so they aren't a kind that each one is of.
const mutual_words = "distinct different coprime disjoint consecutive"

// After a bare "for", these pick a value out, so it isn't every value that's meant.
const picking_words =
  "suitable suitably certain appropriate appropriately particular specific chosen"

// Nor is it if one of these stands where the kind would.
const other_determiners = """
  the this that these those such which what one both other another most few several almost large
  small big least greatest largest smallest example instance
  """

const separators: List<Str> = [
  ",", ":", " such that ", " satisfying ", " so that ", " for which ", " we have ",
]

// After "for every x", these lead to a condition on x, and not to what's claimed of it.
const conditions: List<Str> = ["such that ", "satisfying ", "for which ", "with "]

const verbs: List<Str> = [" is ", " has "]

const kind_endings: List<Str> = separators + verbs

// These end a limit too, but they belong to the body.
const body_openings: List<Str> = [
  " there ", " exists ", " for every ", " for all ", " not for ", " if ", " is ", " has ",
]

// The text looks like "integers a and b > 0, a + b > 0". The first variable is taken, and any
// others go back into the body, each to have a quantifier of its own.
pub fn read_quantified(quantifier: Quantifier, text: Str) -> Formula? {
  (kind, name, rest) = first_variable(text)
  if name == "" { return read_nameless(quantifier, text) }

  // The "0 <" of "0 < x < 1" is a part of the limit.
  if limit_signs.any(sign => kind.ends_with(sign)) and not has_ordinary_word(kind) {
    return read_quantified(quantifier, "{name} with {text}")
  }

  (others, tail) = more_names(quantifier, name, rest)
  (limit, said) =
    limit_and_body(quantifier, with_next_variable(quantifier, kind, [name] + others, tail))
  body = with_subject(name, said)
  if others.is_empty() {
    return quantified(quantifier, Binder { name, kind, limit }, body)
  }

  (adjective, noun) = kind.cut(' ')
  if is_among(adjective, mutual_words) and body != "" {
    together = "({text_of(listed([name] + others))} are {adjective})"
    meant = match quantifier {
      :universal => "if {together}, then {body}"
      :existential => "{together} and ({body})"
    }

    return several(quantifier, Binder { name, kind: noun else "", limit }, others, meant)
  }

  several(quantifier, Binder { name, kind, limit }, others, body)
}

// What follows the "for" of "for integers a and b, …", if that's a kind and its letters.
pub fn variables_after_for(text: Str) -> Text? {
  rest = try after_opening(text, ["for an arbitrary ", "for arbitrary ", "for "])
  (kind, name, tail) = first_variable(rest)
  if name == "" or not has_ordinary_word(kind) or has_logic(kind) { return none }

  end = try marks(" {tail}", separators + body_openings).first()
  limit = end.before(" {tail}")
  is_described =
    limit == "" or after_opening(limit, limit_openings + conditions + ["and "]) is not none
  is_picked = runs("{kind} {limit}".lower_ascii()).any(run => is_among(run, picking_words))
    or runs(kind.lower_ascii()).any(run => is_among(run, other_determiners))
  if is_described and not is_picked { some(rest) } else { none }
}

// The others share the first variable's kind and limit.
fn several(quantifier: Quantifier, first: Binder, others: [Text], body: Str) -> Formula {
  // A condition in words may mention every variable, so it waits for the last. So does the "≠ x" of
  // "x, y ≠ x".
  shared: Text = " {first.limit}".cut_text(" with ").0.trim()
  own_limit = if names_in(shared).has(first.name) { "" } else { shared }
  head = [first.kind, others.join(", "), first.limit].filter(part => part != "").join(" ")
  inner = match quantifier {
    :universal => "for every {head}, {body}"
    :existential => "there exists {head} such that {body}"
  }

  quantified(quantifier, Binder { ..first, limit: own_limit }, inner)
}

// Cuts "subgroup of G" into a kind and a limit. A description with no letter or bounds in it is all
// kind.
pub fn kind_and_limit(description: Str) -> (Text, Text) {
  if after_opening(description, betweens) is not none { return ("", description) }
  if names_in(description).is_empty() and marks(description, betweens).is_empty() {
    return (description, "")
  }

  mark = marks(description, [" "])
      .first_where(it => after_opening(it.after(description), limit_words) is not none)
    else return (description, "")
  (mark.before(description), mark.after(description))
}

// "Every integer is even or odd" has no variable, so it's given one.
fn read_nameless(quantifier: Quantifier, text: Str) -> Formula? {
  mark = try marks(text, kind_endings).first()
  name = fresh_name("x", names_in(text))
  is_verb = verbs.has(text[mark.start..mark.end])
  body = if is_verb { name + text[mark.start..] } else { mark.after(text) }
  (kind, limit) = kind_and_limit(mark.before(text))
  quantified(quantifier, Binder { name, kind: singular(kind), limit }, body)
}

fn with_subject(name: Str, said: Str) -> Text {
  if after_opening(said, betweens) is not none { return "{name} is {said}" }
  if after_opening(" {said}", verbs) is none { said } else { "{name} {said}" }
}

fn quantified(quantifier: Quantifier, binder: Binder, body: Str) -> Formula {
  :quantified(quantifier, binder, :unread(body))
}

// Returns the kind, the name and what's left. The name is empty if none comes before the body.
fn first_variable(text: Str) -> (Text, Text, Text) {
  if after_opening(text, ["a ", "an "]) is some(rest) and follows_article(rest) {
    return first_variable(rest)
  }

  if after_opening(text, ["value of ", "values of "]) is some(rest) { return first_variable(rest) }

  adjectives = adjectives_in(text)
  var kind = ""
  for piece in pieces(text) {
    if piece is :name(name) {
      // "A subgroup of G" only mentions G.
      is_mentioned = limit_words.any(word => " {kind}".ends_with(" {word}"))
      if is_mentioned or not marks(kind, kind_endings).is_empty() { break }
      if not adjectives.any(it => it.start <= kind.size < it.end) {
        return (singular(kind.trim()), name, text[kind.size + name.size..].trim())
      }
    }

    match piece {
      :name(words) | :words(words) => kind.add(words)
    }
  }

  ("", "", "")
}

// Where a kind is due, neither "a gcd d" nor "a δ" is a product. But the first a of "∀a a + 0 = a"
// is the variable.
fn follows_article(text: Str) -> Bool {
  if is_function(text.cut(' ').0) or opens_with_adjective(text) { return true }
  [:name(name), ..] = pieces(text) else return false
  not names_in(text).has("a")
    or starts_with_limit(text[name.size..].trim(), endings_for(:existential))
}

// Whether the text has a limit, or nothing, and then one of the endings.
fn starts_with_limit(text: Str, endings: [Str]) -> Bool {
  end = marks(" {text}", endings).first() else return false
  limit = end.before(" {text}")
  (limit == "" or after_opening(limit, limit_openings + ["and "]) is not none)
    and marks(limit, [" implies ", " iff ", " if ", " or "]).is_empty()
}

// What may end a limit, with a statement still to come.
fn endings_for(quantifier: Quantifier) -> List<Str> {
  if quantifier == :existential { separators + [" with "] } else { copy separators }
}

fn singular(kind: Str) -> Text {
  // The a of "a × b matrix" isn't an article.
  articles: List<Str> = if opens_with_adjective(kind) { [] } else { ["a ", "an ", "some "] }
  noun = after_opening("{kind} ", articles) else kind
  if ["ss", "is", "us", "ies"].any(ending => noun.ends_with(ending)) { return noun }
  if noun.strip_suffix("matrices") is some(start) { "{start}matrix" } else { noun.trim_suffix("s") }
}

// In "for all x, y > 0, …" the y is another variable. In "for all x, y > 0" it starts the body.
fn more_names(quantifier: Quantifier, first: Str, text: Str) -> (List<Text>, Text) {
  var names = List<Text>(), rest: Text = text
  while after_opening(rest, [", and ", ",", "and "]) is some(next) {
    [:name(name), ..] = pieces(next) else break
    tail: Text = next[name.size..].trim()
    is_listed = after_opening(" {tail}", [" ,", " such that ", " there "]) is not none
      or after_opening(tail, conditions) is not none
      or (tail.starts_with("and ") and is_same_case(name, first))
      or (after_opening(tail, limit_openings) is not none
        and not marks(tail, endings_for(quantifier)).is_empty())
    if not is_listed or name == first or names.has(name) { break }
    names.push(name)
    rest = tail
  }

  (names, rest)
}

// Spells out the second quantifier of "x > 0 and y > 0, …" or "n and every real x, …", which would
// otherwise be left inside the first one's limit.
fn with_next_variable(quantifier: Quantifier, kind: Str, names: [Text], text: Str) -> Text {
  padded = " {text}"
  joints: List<Str> = [", and ", " and ", ","]
  for mark in joining_marks(padded, joints + separators + body_openings + [" with "]) {
    joint = padded[mark.start..mark.end].lower_ascii()
    if not joints.has(joint) { break }
    if next_variable(quantifier, kind, names, mark.after(padded), joint == ",") is some(next) {
      pause = if quantifier == :universal { "," } else { " such that" }
      return "{mark.before(padded)}{pause} {next}".trim()
    }

    if joint != " and " { break }
  }

  text
}

// The text with a quantifier in front, if it starts by introducing a variable. One with no
// description of its own is of the same kind as the last.
fn next_variable(
  last: Quantifier,
  last_kind: Str,
  names: [Text],
  text: Str,
  follows_comma: Bool,
) -> Text? {
  for_every = after_opening(text, ["every ", "all ", "each ", "any "])
  for_some = after_opening(text, ["some "])
  described = for_every else for_some else text
  (kind, name, rest) = first_variable(described)
  is_bare = text.starts_with(name) and text[name.size..].trim() == rest
  if name == "" or names.has(name) or has_logic(kind) or (follows_comma and not is_bare) {
    return none
  }

  // In "for all x > 0, y > x", no statement follows the y, so that's the statement itself.
  endings = endings_for(last) + if follows_comma { [] } else { [" there "] }
  if not starts_with_limit(rest, endings) { return none }

  is_universal = for_every is not none or (for_some is none and last == :universal)
  head = if is_bare { "{last_kind} {described}" } else { described }
  "{if is_universal { "for every" } else { "there exists" }} {head.trim()}"
}

fn limit_and_body(quantifier: Quantifier, text: Str) -> (Text, Text) {
  // This is a function's signature, as in "f: A → B, …".
  if text.starts_with(":")
      and marks(text, [",", " such that "]).first() is some(mark)
      and mark.before(text).contains("→") {
    return (mark.before(text), mark.after(text))
  }

  padded = " {text}"
  openings: List<Str> = if quantifier == :universal { copy conditions } else { ["with "] }
  if after_opening(text, limit_openings + openings) is none {
    return ("", after_opening(padded, [" ,", " :", " ."] + separators) else text)
  }

  if quantifier == :existential and is_only_between(text) { return ("", text) }

  mark =
    marks(padded, separators + body_openings + [" with "]).first() else return cut_at_bracket(text)

  rest = after_opening(padded[mark.start + 1..], openings) else return cut_at(padded, mark)
  with_condition(quantifier, mark.before(padded), rest)
}

// In "there is a prime p between n and 2n", no statement follows, so the bounds are the statement.
fn is_only_between(text: Str) -> Bool {
  if after_opening(text, betweens) is none { return false }
  (limit, body) = cut_at_bracket(text)
  ends_in_bracket = inside_brackets(body) is not none and not limit.ends_with(" and")
  not ends_in_bracket and marks(text, endings_for(:existential) + [" there ", " for "]).is_empty()
}

// The text starts with a condition on the variable, which joins its limit if a statement follows.
fn with_condition(quantifier: Quantifier, limit: Str, text: Str) -> (Text, Text) {
  endings: List<Str> = if quantifier == :universal { [",", ":", " we have "] } else { separators }
  end = marks(text, endings + [" there "]).first()

  // In "there is C with f(n) ≤ C for all n", the condition is the statement.
  is_cut = end is some(mark) and text[mark.start..mark.end].lower_ascii() != " there "
  if quantifier == :existential and not is_cut { return (limit, text) }

  found = if end is none { marks(text, body_openings).last() } else { end }
  (condition, body) = found.map(mark => cut_at(text, mark)) else cut_at_bracket(text)
  ("{limit} with {condition}".trim(), body)
}

fn cut_at(text: Str, mark: Mark) -> (Text, Text) {
  opens_body = body_openings.has(text[mark.start..mark.end].lower_ascii())
  if opens_body { cut_before(text, mark.start) } else { (mark.before(text), mark.after(text)) }
}

// This is the style of "∀x > 0 (x² > 0)".
fn cut_at_bracket(text: Str) -> (Text, Text) {
  mark = marks(text, [" ("]).last() else return (text, "")
  cut_before(text, mark.start)
}

// The "not" of "∀ε > 0 ¬∀x P(x)" goes with the body.
fn cut_before(text: Str, at: Int) -> (Text, Text) {
  if ends_in_denial(text[..at]) and at > " not".size { return cut_before(text, at - " not".size) }
  (text[..at].trim().trim_suffix(","), text[at..].trim())
}

pub fn ends_in_denial(text: Str) -> Bool { " {text}".lower_ascii().ends_with(" not") }
