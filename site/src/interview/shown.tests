// Whatever is renamed, each letter on the page has to stand for what it did in the claim. These
// tests read the letters back from the text, without the page's own way of finding names.
import ../logic/formula { Binder, Connective, Formula, Plain, Quantifier }
import ../outline/task { Statement, Task }
import ./proof { worked_on }

// The second and third are the names that the first is given when it's taken.
table Letter | text: Str {
  k          | "k"
  k1         | "k₁"
  k2         | "k₂"
  m          | "m"
}

type Way = simple | counted | conditioned
data Words { left: Letter, right: Letter, way: Way }

type Sketch =
  | unread(Letter, Letter)
  | plain(Words, opposite: Words)
  | denied(Sketch)
  | joined(Connective, Sketch, Sketch)
  | quantified(Quantifier, Letter, limit: Words?, Sketch)

// A count of a name from around it would be refused, so it's left off.
fn Words.text(self, around: [Letter]) -> Text {
  formula = "{@left.text} < {@right.text}"
  match @way {
    :counted if not around.has(@right) => "{formula} for infinitely many {@right.text}"
    :conditioned => "{formula} when {@right.text} is large enough"
    else => formula
  }
}

fn drawn(sketch: Sketch, around: [Letter] = []) -> Formula {
  match sketch {
    :unread(left, right) => :unread("{left.text} < {right.text}")
    :plain(words, opposite) => {
      :plain(Plain { text: words.text(around), opposite: opposite.text(around), origin: :typed })
    }
    :denied(inner) => :denied(drawn(inner, around))
    :joined(connective, a, b) => :joined(connective, drawn(a, around), drawn(b, around))
    :quantified(_, letter, _, body) if around.has(letter) => drawn(body, around)
    :quantified(quantifier, letter, words, body) => {
      limit = words.map(it => "with {it.text(around + [letter])}") else ""
      :quantified(quantifier, Binder { name: letter.text, limit }, drawn(body, around + [letter]))
    }
  }
}

// Each name in sight, and a label for the variable that it stands for.
type Sight = List<(Text, Text)>

fn counted(text: Str) -> List<Text> {
  if text.cut_text(" many ").1 is some(name) { [name] } else { [] }
}

// The words, with a label in place of each letter. One of their own is labeled by its position.
fn labeled(text: Str, own: [Text], sight: Sight) -> Text {
  words = text.words().list()
  words
    .map(word => {
      if word.first_chars(1) is not "k" | "m" or word == "many" { return "{word}" }
      outer = if own.has(word) { none } else { sight.last_where(it => it.0 == word)?.1 }
      outer else "own{words.find(word) else 0}"
    })
    .join(" ")
}

// The formula with no names in it. `depth` numbers its own quantifiers.
fn nameless(formula: Formula, sight: Sight, depth: Int = 0) -> Text {
  match formula {
    :unread(words) => labeled(words, [], sight)
    :plain(plain) => {
      own = counted(plain.text)
      "{labeled(plain.text, own, sight)} / {labeled(plain.opposite, own + counted(plain.opposite), sight)}"
    }
    :denied(inner) => "not ({nameless(inner, sight, depth)})"
    :joined(connective, a, b) => {
      "({nameless(a, sight, depth)}) {connective.name} ({nameless(b, sight, depth)})"
    }
    :quantified(quantifier, binder, body) => {
      inside = sight + [(binder.name, "bound{depth}")]
      limit = labeled(binder.limit, counted(binder.limit), inside)
      "{quantifier.name} [{limit}] ({nameless(body, inside, depth + 1)})"
    }
  }
}

fn in_scope(scope: [Text]) -> Sight { List.filled_by(scope.size, at => (scope[at], "slot{at}")) }

fn statements_in(task: Task) -> List<Statement> {
  var found = copy task.facts
  if task.goal is :show(goal) | :covers(goal) { found.push(goal) }
  if task.opening?.premise is some(premise) { found.push(premise) }
  found
}

test "each letter that's shown stands for what it did in the claim" (
  sketch: Sketch,
  is_disproof: Bool,
  choices: List<(u8, u8)>,
) {
  set_time_limit(120s)
  proof = worked_on(drawn(sketch), is_disproof, choices)
  lines = proof.lines()
  fixed = in_scope(lines[0].task.scope)
  expect nameless(proof.shown_target(), fixed) == nameless(proof.target(), fixed)

  for line in lines {
    scope = line.task.scope
    for statement in statements_in(line.task) {
      written = statement.bindings.map(binding => {
        :variable(slot) = binding.term else panic("there's no induction here")
        (binding.written, "slot{slot}")
      })

      expect nameless(statement.shown(scope), in_scope(scope))
        == nameless(statement.formula.opened(), written)
    }
  }
}
