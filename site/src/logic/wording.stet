// Puts a formula into English.
import ../notation/runs { is_among, is_word, run_at, runs }
import ../reading/clauses { has_logic, has_pause }
import ./formula { Binder, Connective, Formula }
import ./tokens { Token, own_words, tokens }

const vowel_names = "a e f h i l m n o r s x α ε η ι ω 8"

// `logic` is a quantifier or a connective, `math` is what the person wrote, and `prose` is the
// rest.
pub type Tone = prose | logic | math | unread | label
pub data Span { tone: Tone, text: Text }
pub type Phrase = List<Span>

pub fn prose(text: Str) -> Phrase { [Span { tone: :prose, text }] }
pub fn math(text: Str) -> Phrase { [Span { tone: :math, text }] }
pub fn label(text: Str) -> Phrase { [Span { tone: :label, text }] }
pub fn logic(text: Str) -> Phrase { [Span { tone: :logic, text }] }

pub fn text_of(phrase: [Span]) -> Text { phrase.map(span => span.text).join("") }

pub fn worded(formula: Formula) -> Phrase { tokens(formula).flat_map(token => spans_for(token)) }

fn spans_for(token: Token) -> Phrase {
  match token {
    :words(:unread(words)) => [Span { tone: :unread, text: if words == "" { "…" } else { words } }]
    :words(part) => math(own_words(part) else panic("this part has layers"))
    :open => prose("(")
    :close => prose(")")
    :denial => logic("not ")
    :supposing => logic("if ")
    :then => prose(", ") + logic("then ")
    :connective(connective) => logic(" {word_for(connective)} ")
    :quantifier(:universal, binder) => logic("for every ") + described(binder) + prose(", ")
    :quantifier(:existential, binder) => logic("there exists ") + one(binder) + prose(" such that ")
    :quantifiers(:universal, kind, names) => logic("for all ") + several(kind, names) + prose(", ")
    :quantifiers(:existential, kind, names) => {
      logic("there exist ") + several(kind, names) + prose(" such that ")
    }
  }
}

pub fn sentence(formula: Formula) -> Text { text_of(worded(formula)) }

// Starts a phrase with a capital, unless it starts with mathematics, where case matters.
pub fn capitalized(take phrase: Phrase) -> Phrase {
  if edit phrase.get(0) is some(span) and span.tone is :prose | :logic {
    first = span.text.first_chars(1)
    span.text = first.upper_ascii() + span.text[first.size..]
  }

  phrase
}

pub table word_for(connective: Connective) -> Str {
  :both       => "and"
  :either     => "or"
  :implies    => "implies"
  :equivalent => "if and only if"
}

// As in "real number ε > 0".
pub fn described(binder: Binder) -> Phrase {
  limit = if binder.limit.strip_prefix("with ") is some(condition) and has_pause(condition) {
    "with ({condition})"
  } else {
    binder.limit
  }

  math([binder.kind, binder.name, limit].filter(part => part != "").join(" "))
}

// As in "a real number ε > 0".
pub fn one(binder: Binder) -> Phrase {
  if binder.kind == "" { return described(binder) }
  prose("{article_for(binder.kind)} ") + described(binder)
}

// What a binder asks of its variable, as in "ε is a real number and ε > 0".
pub fn requirement(binder: Binder) -> Phrase {
  (name, kind, limit) = (binder.name, binder.kind, binder.limit)
  of_kind = math(name) + prose(" is {article_for(kind)} ") + math(kind)
  if limit == "" { return of_kind }

  within = if limit.strip_prefix("with ") is some(condition) {
    math(condition)
  } else if limit[0] is 'a'..='z' {
    math(name) + prose(" is ") + math(limit)
  } else {
    math("{name} {limit}")
  }

  if kind == "" { within } else { kept_apart(of_kind) + prose(" and ") + kept_apart(within) }
}

// As in "a, b and c".
pub fn listed(names: [Text], last_word: Str = "and") -> Phrase {
  var phrase = List<Span>()
  for at, name in names {
    if at > 0 {
      phrase += prose(if at == names.size - 1 { " {last_word} " } else { ", " })
    }

    phrase += math(name)
  }

  phrase
}

// As in "integers a, b and c".
fn several(kind: Str, names: [Text]) -> Phrase {
  prose(if kind == "" { "" } else { "{kind}s " }) + listed(names)
}

fn article_for(kind: Str) -> Str {
  has_vowel_sound = kind.get(0) is some('a' | 'e' | 'i' | 'o' | 'u')
    and not ["uni", "one"].any(start => kind.starts_with(start))

  // The letter of "n × n matrix" is said by its name.
  first = run_at(runs(kind), 0).lower_ascii()
  is_an = if is_word(first) { has_vowel_sound } else { is_among(first, vowel_names) }
  if is_an { "an" } else { "a" }
}

// A phrase that's about to stand beside an "and".
fn kept_apart(take phrase: Phrase) -> Phrase {
  if has_logic(text_of(phrase)) { prose("(") + phrase + prose(")") } else { phrase }
}
