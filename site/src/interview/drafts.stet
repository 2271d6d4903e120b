// A draft is the form that answers "What's the outermost shape?", while it's being filled in.
import ../logic/formula { Binder, Connective, Formula, Name, Origin, Plain, Quantifier }
import ../logic/spelling { Alias, renamed }
import ../logic/wording { sentence }
import ../notation/names { is_name }
import ../notation/tidy { tidy }
import ../reading/adjectives { with_times_signs }
import ../reading/opposites { opposite_of, parity_subject }
import ../reading/reader { read_outermost }
import ./claims { Claim, Path, parts_of }
import ./mistakes { Mistake, explained }
import ./parities { with_parities }

pub table Shape | label: Str        | symbol: Str | first_label: Str          | second_label: Str {
  universal     | "For every"       | "∀"         | "What’s claimed about it" | ""
  existential   | "There exists"    | "∃"         | "Such that"               | ""
  implies       | "If … then"       | "⇒"         | "If"                      | "Then"
  equivalent    | "If and only if"  | "⇔"         | "One side"                | "The other side"
  both          | "And"             | "∧"         | "First part"              | "Second part"
  either        | "Or"              | "∨"         | "Either"                  | "Or else"
  denied        | "Not"             | "¬"         | "What’s denied"           | ""
  plain         | "Plain statement" | "="         | "The statement"           | ""
}

// A blank `opposite` stands for the suggested one. `definition` has the words that the form was
// filled from, if the page wrote them.
pub data Draft {
  shape: Shape,
  name: Text = "",
  kind: Text = "",
  limit: Text = "",
  first: Text = "",
  second: Text = "",
  opposite: Text = "",
  definition: Text = "",
}

// Unread words get the reader's suggestion, and any other part gets the answer that it has.
// `around` has the names that are introduced around the part.
pub fn Draft.for_part(part: Formula, around: [Name] = []) -> Draft {
  match part {
    :unread(words) => Draft.for_part(read_outermost(words, around))
    :plain(plain) => Draft {
      shape: :plain,
      first: plain.text,
      opposite: if plain.origin == :typed { plain.opposite } else { "" },
    }
    :denied(inner) => Draft { shape: :denied, first: words_of(inner) }
    :joined(connective, a, b) => {
      Draft { shape: shape_of(connective), first: words_of(a), second: words_of(b) }
    }
    :quantified(quantifier, binder, body) => Draft {
      shape: if quantifier == :universal { :universal } else { :existential },
      name: binder.name,
      kind: binder.kind,
      limit: binder.limit,
      first: words_of(body),
    }
  }
}

pub fn Draft.for_definition(definition: Text) -> Draft {
  Draft { ..Draft.for_part(:unread(definition)), definition }
}

// The form after another shape is picked. What's in it stays if it still has the right fields.
pub fn Draft.reshaped(self, shape: Shape, part: Formula, around: [Name] = []) -> Draft {
  suggested = Draft.for_part(part, around)
  if shape.has_same_fields(@shape) { return Draft { ..self, shape } }
  if shape.has_same_fields(suggested.shape) { return Draft { ..suggested, shape } }
  if words_of(part) != "" { return Draft { shape, first: words_of(part) } }

  // The part had no words of its own, so go by what has just been typed.
  typed = Draft.for_part(:unread(@first), around)
  if typed.shape == shape { typed } else { Draft { shape, first: @first } }
}

pub fn Shape.is_quantifier(self) -> Bool { self is :universal | :existential }

fn Shape.has_same_fields(self, other: Shape) -> Bool {
  self == other
    or (@is_quantifier() and other.is_quantifier())
    or (@second_label != "" and other.second_label != "")
}

pub fn words_of(part: Formula) -> Text {
  if part is :unread(words) { words } else { sentence(part) }
}

// The opposite that the page suggests for a plain statement, or "" if there's none.
pub fn Draft.suggested_opposite(self, claimed: Claim, path: Path) -> Text {
  unanswered = opposite_of(tidy(@first))
  if parity_subject(@statement()) is none { return unanswered }
  answered = Draft { ..self, opposite: "" }.applied(claimed, path) catch _ { return unanswered }
  if answered.part_at(path) is some(:plain(plain)) { plain.opposite } else { unanswered }
}

// Returns the claim with the draft, just as it stands, as the answer for one part.
pub fn Draft.applied(self, take claimed: Claim, path: Path) -> Claim fails Mistake {
  before = claimed.part_at(path) else return claimed
  answer = @formula_replacing(before, @is_defined(claimed, path))
  claimed.replace_part(path, answer) catch refusal {
    fail Mistake { advice: explained(refusal, claimed.names_around(path)) }
  }

  with_parities(claimed)
}

// Whether the form has a "there exists" that the page wrote, and that still says what it did.
fn Draft.is_defined(self, claimed: Claim, path: Path) -> Bool {
  before = claimed.part_at(path) else return false

  // The definition of "rational" has a second one, which is taken apart after the first.
  layer = if before is :unread(_) and not path.is_empty() {
    path[..path.size - 1]
  } else {
    path[..]
  }

  written = if @definition != "" {
    Draft.for_definition(@definition)
  } else if claimed.part_at(layer) is some(:quantified(_, binder, _)) and binder.is_defined {
    Draft.for_part(before)
  } else {
    return false
  }

  aliases = [Alias { written: written.name, shown: tidy(@name) }]
  written.shape == :existential and tidy(renamed(written.first, aliases)) == tidy(@first)
}

fn Draft.formula_replacing(self, before: Formula, is_defined: Bool) -> Formula fails Mistake {
  (first, second) = (part_for(@first, before, 0), part_for(@second, before, 1))
  match @shape {
    :universal => :quantified(:universal, @binder(), first)
    :existential => :quantified(:existential, Binder { ..@binder(), is_defined }, first)
    :implies => :joined(:implies, first, second)
    :equivalent => :joined(:equivalent, first, second)
    :both => :joined(:both, first, second)
    :either => :joined(:either, first, second)
    :denied => :denied(first)
    :plain => :plain(@plain())
  }
}

// Words that haven't changed keep the answers that were already given about them. Where both sides
// read alike, each keeps its own.
fn part_for(typed: Str, before: Formula, branch: Int) -> Formula {
  (words, parts) = (tidy(typed), parts_of(before))
  if parts.get(branch) is some(own) and words_of(own) == words { return own }
  (parts + [before]).first_where(part => words_of(part) == words) else :unread(words)
}

fn Draft.binder(self) -> Binder fails Mistake {
  name = tidy(@name)
  if not is_name(name) {
    fail Mistake {
      advice: "Name the variable with one letter, such as n, ε or x₁. You can type eps for ε, and x1 for x₁.",
    }
  }

  // A kind is read as it would be after an article.
  kind = with_times_signs("a {tidy(@kind)}").trim_prefix("a ")
  Binder { name, kind, limit: tidy(@limit) }
}

// Whether the statement has been changed, and still has the opposite that was typed for `before`.
pub fn Draft.has_old_opposite(self, before: Plain) -> Bool {
  @shape == :plain
    and @statement() != before.text
    and not @opposite.is_blank()
    and tidy(@opposite) == before.opposite
}

fn Draft.statement(self) -> Text { tidy(@first).trim_suffix(".") }

fn Draft.plain(self) -> Plain fails Mistake {
  text = @statement()
  if text == "" {
    fail Mistake { advice: "Write the statement, such as “n is even” or “x < 1”." }
  }

  if not @opposite.is_blank() {
    return Plain { text, opposite: tidy(@opposite), origin: :typed }
  }

  origin: Origin = if parity_subject(text) is none { :suggested } else { :follows_kinds }
  Plain { text, opposite: opposite_of(text), origin }
}

table shape_of(connective: Connective) -> Shape {
  :both       => :both
  :either     => :either
  :implies    => :implies
  :equivalent => :equivalent
}
