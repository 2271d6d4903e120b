// Reads what follows "for every" or "there exists".
import ../logic/formula { Binder, Formula, Quantifier }
import ../notation/counts { has_count }
import ../notation/names { fresh_name, names_in, pieces }
import ../notation/vocabulary { is_function }
import ./marks { after_opening, marks }

pub const universal_openings: List<Str> = ["for every ", "for all ", "for each ", "for any "]

pub const existential_openings: List<Str> = [
  "there exists ", "there exist ", "there is ", "there are ", "there's ", "for some ", "exists ",
]

const limit_openings: List<Str> = [
  "<", ">", "≤", "≥", "≠", "∈", "∉", "⊆", "⊂", "in ", "of ", "with ",
]

const separators: List<Str> = [",", ":", " such that ", " so that ", " for which ", " we have "]

const verbs: List<Str> = [" is ", " has "]

// These end a limit too, but they belong to the body.
const body_openings: List<Str> = [
  " there ", " exists ", " for every ", " for all ", " if ", " is ", " has ",
]

// The text looks like "integers a and b > 0, a + b > 0". The first variable is taken, and any
// others go back into the body, each to have a quantifier of its own.
pub fn read_quantified(quantifier: Quantifier, text: Str) -> Formula? {
  (kind, name, rest) = first_variable(text)
  if name == "" { return read_nameless(quantifier, text) }

  (others, tail) = more_names(name, rest)
  (limit, said) = limit_and_body(quantifier, tail)
  body = with_subject(name, said)
  if others.is_empty() {
    return quantified(quantifier, Binder { name, kind, limit }, body)
  }

  // A condition in words may mention every variable, so it waits for the last.
  own_limit = if limit.starts_with("with ") { "" } else { limit }
  head = [kind, others.join(", "), limit].filter(part => part != "").join(" ")
  inner = match quantifier {
    :universal => "for every {head}, {body}"
    :existential => "there exists {head} such that {body}"
  }

  quantified(quantifier, Binder { name, kind, limit: own_limit }, inner)
}

// "Every integer is even or odd" has no variable, so it's given one.
fn read_nameless(quantifier: Quantifier, text: Str) -> Formula? {
  mark = try marks(text, separators + verbs).first()
  name = fresh_name("x", names_in(text))
  is_verb = verbs.has(text[mark.start..mark.end])
  body = if is_verb { name + text[mark.start..] } else { mark.after(text) }
  quantified(quantifier, Binder { name, kind: singular(mark.before(text)) }, body)
}

fn with_subject(name: Str, said: Str) -> Text {
  if said.starts_with("between ") { return "{name} is {said}" }
  if after_opening(" {said}", verbs) is none { said } else { "{name} {said}" }
}

fn is_lower(name: Str) -> Bool { name.lower_ascii() == name }

fn quantified(quantifier: Quantifier, binder: Binder, body: Str) -> Formula {
  :quantified(quantifier, binder, :unread(body))
}

// Returns the kind, the name and what's left. The name is empty if none comes before the body.
fn first_variable(text: Str) -> (Text, Text, Text) {
  // Where a kind is due, "a gcd d" isn't a product.
  if after_opening(text, ["a ", "an "]) is some(rest) and is_function(rest.cut(' ').0) {
    return first_variable(rest)
  }

  (kind, name) = match pieces(text) {
    [:name(name), ..] => ("", name)
    [:words(kind), :name(name), ..] if marks(kind, separators + verbs).is_empty() => (kind, name)
    else => return ("", "", "")
  }

  (singular(kind.trim()), name, text[kind.size + name.size..].trim())
}

fn singular(kind: Str) -> Text {
  noun = after_opening("{kind} ", ["a ", "an ", "some "]) else kind
  if ["ss", "is", "us", "ies"].any(ending => noun.ends_with(ending)) { return noun }
  noun.trim_suffix("s")
}

// In "for all x, y > 0, …" the y is another variable. In "for all x, y > 0" it starts the body.
fn more_names(first: Str, text: Str) -> (List<Text>, Text) {
  var names = List<Text>(), rest: Text = text
  while after_opening(rest, [", and ", ",", "and "]) is some(next) {
    [:name(name), ..] = pieces(next) else break
    tail: Text = next[name.size..].trim()
    is_listed = after_opening(" {tail}", [" ,", " such that ", " there "]) is not none
      or (tail.starts_with("and ") and is_lower(name) == is_lower(first))
      or (after_opening(tail, limit_openings) is not none
        and not marks(tail, separators).is_empty())
    if not is_listed or name == first or names.has(name) { break }
    names.push(name)
    rest = tail
  }

  (names, rest)
}

fn limit_and_body(quantifier: Quantifier, text: Str) -> (Text, Text) {
  if quantifier == :universal and after_opening(text, ["such that "]) is some(condition) {
    return limit_and_body(quantifier, "with {condition}")
  }

  // This is a function's signature, as in "f: A → B, …".
  if text.starts_with(":")
      and marks(text, [",", " such that "]).first() is some(mark)
      and mark.before(text).contains("→") {
    return (mark.before(text), mark.after(text))
  }

  if after_opening(text, limit_openings) is none {
    return ("", after_opening(" {text}", [" ,", " :", " ."] + separators) else text)
  }

  // In "C > 0 with f(n) ≤ C for all large enough n", the count belongs to what follows "with".
  is_counted_with = quantifier == :existential and text.contains(" with ") and has_count(text)
  endings = if text.starts_with("with ") or is_counted_with {
    copy separators
  } else {
    separators + body_openings
  }

  if marks(text, endings).first() is some(mark) {
    opens_body = body_openings.has(text[mark.start..mark.end].lower_ascii())
    return (
      mark.before(text),
      if opens_body { text[mark.start..].trim() } else { mark.after(text) },
    )
  }

  if marks(" {text}", [" with "]).first() is some(mark) and quantifier == :existential {
    return (mark.before(" {text}").trim(), mark.after(" {text}"))
  }

  // This is the style of "∀x > 0 (x² > 0)".
  mark = marks(text, [" ("]).last() else return (text, "")
  (mark.before(text), text[mark.start..].trim())
}
