// A task is where a proof stands: the variables and facts that are in hand, and what's left to
// show.
import ../logic/formula { Binder, Connective, Formula, Name, Plain }
import ../logic/instances { binder_instance, instance, instance_reuses_no_name }
import ../logic/naming { free_names, inner_names, is_well_named, reused_name }
import ../logic/spelling { Alias, spelled, spelled_binder, spelling_reuses_no_name }
import ../notation/names { fresh_name }
import ../notation/numbers { Number, Numeral }
import ../reading/ranges { Naturals }

// A slot is a position in the task's scope. `next` is one more than the variable that's there.
pub type Term = variable(slot: Size) | next(slot: Size) | number(Int)

// Ties a variable, as the claim spells it, to what it stands for. A formula is never rewritten when
// one of its variables gets a new name or a number, so that can't change what it means.
pub data Binding { written: Name, term: Term }

// A part of the claim, with a binding for each variable around it.
pub data Statement { formula: Formula, bindings: List<Binding> }

// A variable that has just been introduced. It's the last of the bindings.
pub data Variable { binder: Binder, bindings: List<Binding> }
  where bindings.last() is some(own) and own.written == binder.name and own.term is :variable(_)

// What an induction is about. The statement's `variable` has no binding yet, and the base cases run
// from `first` to `last`.
pub data Ladder { variable: Name, statement: Statement, first: Int, last: Int, is_strong: Bool }

pub type Goal =
  | show(Statement)
  | in_range(Variable)  // A chosen value is of the right kind, and within its limit.
  | covers(Statement)   // One of these cases always applies.
  | step(Ladder)        // Each number past the base cases follows from what comes before it.
  | contradiction

pub type Heading =
  | assumption
  | consequence
  | case(Int)
  | part(Int)
  | forward
  | backward
  | base(Name, Int)
  | step

// A line that a task begins with. It may bring a new fact.
pub data Opening { heading: Heading, premise: Statement? = none }

pub data Task {
  scope: List<Name>,
  facts: List<Statement>,
  goal: Goal,
  opening: Opening? = none,
  // The route from the start of the proof, under which decisions and answers are saved. turns.stet
  // says how it's written.
  place: Text = "",
  // Whether an approach has been picked on that route.
  has_approach: Bool = false,
  // The variables of the inductions on that route. They're out of scope, and their names aren't
  // reused.
  spent: List<Name> = [],
  // Where the natural numbers start, if the person has said.
  naturals: Naturals? = none,
}

pub const constants: List<Name> = ["π", "e", "i"]

pub fn Task.for_claim(formula: Formula, naturals: Naturals? = none) -> Task {
  scope = fixed_names(formula)
  goal = Goal.show(Statement { formula, bindings: bindings_for(scope) })
  Task { scope, facts: [], goal, naturals }
}

// The quantifier of a goal that says "for every".
pub fn Task.universal(self) -> Binder? {
  :show(goal) = @goal else return none
  :quantified(:universal, binder, _) = goal.formula.opened() else return none
  binder
}

// The name that a quantifier's variable would be introduced with here.
pub fn Task.name_for(self, binder: Binder) -> Name {
  fresh_name(binder.wanted_name(), @scope + @spent)
}

// The claim's free names are in scope from the start, and so is each constant whose letter the
// claim has no other use for.
pub fn fixed_names(formula: Formula) -> List<Name> {
  claim every later in 0..result.size { not result[..later].has(result[later]) }

  given = free_names(formula)
  used = given + inner_names(formula)
  given + constants.filter(name => not used.has(name) and reused_name(formula, [name]) is none)
}

// A variable is renamed here if it has the name of something that's fixed throughout.
pub fn shown_claim(formula: Formula) -> Formula {
  claim is_well_named(result, fixed_names(formula))

  scope = fixed_names(formula)
  around = own_aliases(scope)
  proof spelling_reuses_no_name(formula, around, scope)
  spelled(formula, around, scope)
}

pub fn own_aliases(scope: [Name]) -> List<Alias> {
  scope.map(name => Alias { written: name, shown: name })
}

// The bindings for words that were written with the scope's own names.
pub fn bindings_for(scope: [Name]) -> List<Binding> {
  claim result.size == scope.size
  claim every slot, binding in result {
    binding.term == :variable(slot) and binding.written == scope[slot]
  }

  List.filled_by(scope.size, slot => Binding { written: scope[slot], term: :variable(slot) })
}

// Another statement about the same variables.
pub fn Statement.about(self, formula: Formula) -> Statement {
  Statement { formula, bindings: @bindings }
}

// The statement for one number.
pub fn Ladder.rung(self, term: Term) -> Statement {
  Statement { ..@statement, bindings: @statement.bindings + [Binding { written: @variable, term }] }
}

pub fn Statement.links(self, connective: Connective) -> List<Statement> {
  @formula.links(connective).map(link => @about(link))
}

// The statement in the names that it goes by in this scope, with its numbers written in, and with
// no "not" on the outside.
pub fn Statement.shown(self, scope: [Name]) -> Formula {
  claim is_well_named(result, scope)

  (formula, names) = (@formula.opened(), lettering(@bindings, scope))
  lettered = spelled(formula, names.aliases, names.taken)
  proof spelling_reuses_no_name(formula, names.aliases, names.taken)
  shown = instance(lettered, names.numerals)
  proof if not names.numerals.is_empty() {
    instance_reuses_no_name(lettered, names.numerals, names.taken, scope)
  }

  shown
}

pub fn Variable.shown(self, scope: [Name]) -> Binder {
  names = lettering(@bindings, scope)
  name = names.aliases[names.aliases.size - 1].shown
  binder_instance(spelled_binder(@binder, name, names.aliases, names.taken), names.numerals)
}

// A variable that stands for a number is first given a letter that nothing else has. The numeral
// then replaces just that letter. `taken` has those letters, after the scope's.
pub data Lettering { aliases: List<Alias>, taken: List<Name>, numerals: List<Numeral> }

pub fn lettering(bindings: [Binding], scope: [Name]) -> Lettering {
  claim result.taken == scope + result.numerals.map(numeral => numeral.name)
  claim if every binding in bindings { binding.term is :variable(_) } { result.numerals.is_empty() }
  claim every at, numeral in result.numerals {
    not scope.has(numeral.name)
      and every before in 0..at { result.numerals[before].name != numeral.name }
  }

  claim result.aliases.size == bindings.size
  claim every at, binding in bindings {
    alias = result.aliases[at]
    alias.written == binding.written
      and if binding.term is :variable(slot) {
        scope.get(slot) == alias.shown
      } else {
        not scope.has(alias.shown)
      }
  }

  last = bindings.last() else return Lettering { aliases: [], taken: copy scope, numerals: [] }
  var names = lettering(bindings[..bindings.size - 1], scope)
  number: Number = match last.term {
    :variable(slot) => {
      names.aliases.push(Alias { written: last.written, shown: scope[slot] })
      return names
    }
    :next(slot) => :after(scope[slot])
    :number(value) => :whole(value)
  }

  name = fresh_name(last.written, names.taken)
  names.aliases.push(Alias { written: last.written, shown: name })
  names.taken.push(name)
  names.numerals.push(Numeral { name, number })
  names
}

test "a number reaches kinds, limits and opposites, and no letter takes over its k" {
  total = Formula.plain(Plain { text: `Σ_{k=1}^n k > x`, opposite: "x is at least 2n" })
  formula = Formula.quantified(:universal, Binder { name: "x", kind: "n-gon", limit: "≤ n" }, total)
  next = Statement { formula, bindings: [Binding { written: "n", term: :next(0) }] }
  expect next.shown(["k"])
    == :quantified(
      :universal,
      Binder { name: "x", kind: "(k + 1)-gon", limit: "≤ k + 1" },
      :plain(Plain { text: `Σ_{k₁=1}^(k + 1) k₁ > x`, opposite: "x is at least 2(k + 1)" }),
    )
}

test "a number replaces only its own n" {
  formula = Formula.plain(Plain { text: "m < n" })
  bindings = [
    Binding { written: "m", term: :variable(0) },
    Binding { written: "n", term: :number(4) },
  ]
  expect Statement { formula, bindings }.shown(["n"]) == :plain(Plain { text: "n < 4" })
}
