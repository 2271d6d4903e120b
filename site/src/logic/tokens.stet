// Writes a formula out from left to right. This is where each bracket is decided.
import ../reading/clauses { has_condition, has_logic, opens_with_list }
import ./formula { Binder, Connective, Formula, Name, Quantifier }

part grammar
part proofs/grammar

pub type Token =
  | words(Formula)  // This is a part that's shown in the person's own words.
  | open
  | close
  | denial
  | supposing  // This is the "if" of an if-then.
  | then
  | connective(Connective)
  | quantifier(Quantifier, Binder)
  | quantifiers(Quantifier, kind: Text, names: List<Name>)

// What's shown for a part that the page adds no words to. It's none for any other part.
pub fn own_words(formula: Formula) -> Text? {
  match formula {
    :unread(words) => words
    :plain(plain) => plain.text
    :denied(:plain(plain)) if plain.opposite != "" => plain.opposite
    else => none
  }
}

pub fn tokens(formula: Formula) -> List<Token> {
  match formula {
    :denied(inner) if own_words(formula) is none => {
      is_letter = inner is :plain(plain) and plain.text.char_count() == 1
      [Token.denial] + bracketed_if(not is_letter, tokens(inner))
    }
    :unread(_) | :plain(_) | :denied(_) => [:words(formula)]
    :joined(:implies, a, b) => {
      [Token.supposing] + bracketed_if(says_if(a), tokens(a)) + [Token.then] + tokens(b)
    }
    :joined(connective, a, b) => {
      bracketed_if(stands_apart(a, connective), tokens(a))
        + [Token.connective(connective)]
        + bracketed_if(stands_apart(b, connective), tokens(b))
    }
    :quantified(quantifier, _, _) => {
      (opening, body) = opening_of(formula)
      is_listed =
        quantifier == :universal and own_words(body) is some(words) and opens_with_list(words)
      [opening] + bracketed_if(is_listed, tokens(body))
    }
  }
}

fn bracketed_if(is_needed: Bool, take inside: List<Token>) -> List<Token> {
  if is_needed { [Token.open] + inside + [Token.close] } else { inside }
}

// A side needs brackets unless it's a simple statement, or goes on a chain of "and" or of "or".
fn stands_apart(side: Formula, connective: Connective) -> Bool {
  match side {
    :joined(inner, _, _) => inner != connective or inner == :equivalent
    :quantified(_, _, _) => true
    else => own_words(side) is some(words) and has_logic(words)
  }
}

fn says_if(formula: Formula) -> Bool {
  match formula {
    :quantified(_, _, body) => says_if(body)
    :joined(connective, _, _) => connective is :implies | :equivalent
    else => own_words(formula) is some(words) and has_condition(words)
  }
}

// The token that a quantified formula opens with, and what's inside it. A run of like quantifiers
// reads as one: "for all integers a, b and c".
fn opening_of(formula: Formula) -> (Token, Formula) {
  :quantified(quantifier, binder, body) = formula else panic("only a quantifier has an opening")
  (names, inside) = run_of(formula, quantifier, binder.kind)
  if names.size < 2 or not has_sure_plural(binder.kind) {
    return (:quantifier(quantifier, binder), body)
  }

  (:quantifiers(quantifier, binder.kind, names), inside)
}

fn has_sure_plural(kind: Str) -> Bool {
  nouns = ["integer", "number", "set", "function", "prime", "point", "vector"]
  kind == "" or nouns.any(noun => kind.ends_with(noun))
}

// The names in a run of like quantifiers that have no limits, and what's inside them.
fn run_of(formula: Formula, quantifier: Quantifier, kind: Str) -> (List<Name>, Formula) {
  claim under_each(quantifier, kind, result.0, result.1) == formula

  if formula is :quantified(found, binder, body)
      and found == quantifier
      and binder == Binder { name: binder.name, kind } {
    (names, inside) = run_of(body, quantifier, kind)
    return ([binder.name] + names, inside)
  }

  ([], formula)
}
