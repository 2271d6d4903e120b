// Puts a formula into English.
import ./formula { Binder, Connective, Formula, Quantifier }

// `logic` is a quantifier or a connective, `math` is what the person wrote, and `prose` is the
// rest.
pub type Tone = prose | logic | math | unread | label
pub data Span { tone: Tone, text: Text }
pub type Phrase = List<Span>

pub fn prose(text: Str) -> Phrase { [Span { tone: :prose, text }] }
pub fn math(text: Str) -> Phrase { [Span { tone: :math, text }] }
pub fn label(text: Str) -> Phrase { [Span { tone: :label, text }] }
pub fn logic(text: Str) -> Phrase { [Span { tone: :logic, text }] }

pub fn text_of(phrase: [Span]) -> Text { phrase.map(span => span.text).join("") }

pub fn worded(formula: Formula) -> Phrase {
  match formula {
    :unread(words) => [Span { tone: :unread, text: if words == "" { "…" } else { words } }]
    :plain(plain) => math(plain.text)
    :denied(:plain(plain)) if plain.opposite != "" => math(plain.opposite)
    :denied(:plain(plain)) if plain.text.char_count() == 1 => logic("not ") + math(plain.text)
    :denied(inner) => logic("not ") + bracketed(inner)
    :joined(:implies, a, b) => {
      hypothesis = if says_if(a) { bracketed(a) } else { worded(a) }
      logic("if ") + hypothesis + prose(", ") + logic("then ") + worded(b)
    }
    :joined(connective, a, b) => {
      side(a, connective) + logic(" {word_for(connective)} ") + side(b, connective)
    }
    :quantified(_, _, _) if grouped(formula) is some(phrase) => phrase
    :quantified(:universal, binder, body) => {
      logic("for every ") + described(binder) + prose(", ") + worded(body)
    }
    :quantified(:existential, binder, body) => {
      logic("there exists ") + one(binder) + prose(" such that ") + worded(body)
    }
  }
}

pub fn sentence(formula: Formula) -> Text { text_of(worded(formula)) }

// Starts a phrase with a capital, unless it starts with mathematics, where case matters.
pub fn capitalized(take phrase: Phrase) -> Phrase {
  if edit phrase.get(0) is some(span) and span.tone is :prose | :logic {
    first = span.text.first_chars(1)
    span.text = first.upper_ascii() + span.text[first.size..]
  }

  phrase
}

pub table word_for(connective: Connective) -> Str {
  :both       => "and"
  :either     => "or"
  :implies    => "implies"
  :equivalent => "if and only if"
}

// As in "real number ε > 0".
pub fn described(binder: Binder) -> Phrase {
  math([binder.kind, binder.name, binder.limit].filter(part => part != "").join(" "))
}

// As in "a real number ε > 0".
pub fn one(binder: Binder) -> Phrase {
  if binder.kind == "" { return described(binder) }
  prose("{article_for(binder.kind)} ") + described(binder)
}

// What a binder asks of its variable, as in "ε is a real number and ε > 0".
pub fn requirement(binder: Binder) -> Phrase {
  (name, kind, limit) = (binder.name, binder.kind, binder.limit)
  of_kind = math(name) + prose(" is {article_for(kind)} ") + math(kind)
  if limit == "" { return of_kind }

  within = if limit.strip_prefix("with ") is some(condition) {
    math(condition)
  } else if limit[0] is 'a'..='z' {
    math(name) + prose(" is ") + math(limit)
  } else {
    math("{name} {limit}")
  }

  if kind == "" { within } else { of_kind + prose(" and ") + within }
}

// As in "a, b and c".
pub fn listed(names: [Text], last_word: Str = "and") -> Phrase {
  var phrase = List<Span>()
  for at, name in names {
    if at > 0 {
      phrase += prose(if at == names.size - 1 { " {last_word} " } else { ", " })
    }

    phrase += math(name)
  }

  phrase
}

// A run of like quantifiers reads as one: "for all integers a, b and c". The kind has to be one
// whose plural is sure.
fn grouped(formula: Formula) -> Phrase? {
  :quantified(quantifier, binder, _) = formula else return none
  has_plural = ["integer", "number", "set", "function", "prime", "point", "vector"].any(
    noun => binder.kind.ends_with(noun)
  )
  (names, body) = run_of(formula, quantifier, binder.kind)
  if names.size < 2 or not (has_plural or binder.kind == "") { return none }

  group = prose(if has_plural { "{binder.kind}s " } else { "" }) + listed(names)
  match quantifier {
    :universal => logic("for all ") + group + prose(", ") + worded(body)
    :existential => logic("there exist ") + group + prose(" such that ") + worded(body)
  }
}

// The names in a run of like quantifiers that have no limits, and what's inside them.
fn run_of(formula: Formula, quantifier: Quantifier, kind: Str) -> (List<Text>, Formula) {
  if formula is :quantified(found, binder, body)
      and found == quantifier
      and binder.kind == kind
      and binder.limit == "" {
    (names, inside) = run_of(body, quantifier, kind)
    return ([binder.name] + names, inside)
  }

  ([], formula)
}

fn article_for(kind: Str) -> Str {
  has_vowel_sound = kind.get(0) is some('a' | 'e' | 'i' | 'o' | 'u')
    and not ["uni", "one"].any(start => kind.starts_with(start))
  if has_vowel_sound { "an" } else { "a" }
}

// A side needs brackets unless it's a simple statement, or goes on a chain of "and" or of "or".
fn side(formula: Formula, connective: Connective) -> Phrase {
  match formula {
    :joined(inner, _, _) if inner == connective and inner != :equivalent => worded(formula)
    :joined(_, _, _) | :quantified(_, _, _) => bracketed(formula)
    else => worded(formula)
  }
}

fn says_if(formula: Formula) -> Bool {
  match formula {
    :quantified(_, _, body) => says_if(body)
    else => formula is :joined(:implies | :equivalent, _, _)
  }
}

fn bracketed(formula: Formula) -> Phrase { prose("(") + worded(formula) + prose(")") }
