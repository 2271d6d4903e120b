// A task is where a proof stands: the variables and facts that are in hand, and what's left to
// show.
import ../logic/formula { Binder, Connective, Formula, Name }
import ../logic/naming { free_names, inner_names, is_well_named, reused_name }
import ../logic/spelling { Alias, spelled, spelled_binder, spelling_reuses_no_name }

// Ties a variable, as the claim spells it, to a position in the task's scope. A formula is never
// rewritten when one of its variables gets a new name, so renaming can't change what it means.
pub data Binding { written: Name, slot: Size }

// A part of the claim, with a binding for each variable around it.
pub data Statement { formula: Formula, bindings: List<Binding> }

// A variable that has just been introduced. It's the last of the bindings.
pub data Variable { binder: Binder, bindings: List<Binding> }
  where bindings.last()?.written == binder.name

pub type Goal =
  | show(Statement)
  | in_range(Variable)  // A chosen value is of the right kind, and within its limit.
  | covers(Statement)   // One of these cases always applies.
  | contradiction

pub type Heading = assumption | consequence | case(Int) | part(Int) | forward | backward

// A line that a task begins with. It may bring a new fact.
pub data Opening { heading: Heading, premise: Statement? = none }

pub data Task {
  scope: List<Name>,
  facts: List<Statement>,
  goal: Goal,
  opening: Opening? = none,
  // The route from the start of the proof, under which decisions and answers are kept.
  place: Text = "",
  // Whether an approach has been picked on that route.
  has_approach: Bool = false,
}

pub const constants: List<Name> = ["π", "e", "i"]

pub fn Task.for_claim(formula: Formula) -> Task {
  scope = fixed_names(formula)
  Task { scope, facts: [], goal: :show(Statement { formula, bindings: bindings_for(scope) }) }
}

// The claim's free names are in scope from the start, and so is each constant whose letter the
// claim has no other use for.
pub fn fixed_names(formula: Formula) -> List<Name> {
  claim every later in 0..result.size { not result[..later].has(result[later]) }

  given = free_names(formula)
  used = given + inner_names(formula)
  given + constants.filter(name => not used.has(name) and reused_name(formula, [name]) is none)
}

// A variable is renamed here if it has the name of something that's fixed throughout.
pub fn shown_claim(formula: Formula) -> Formula {
  claim is_well_named(result, fixed_names(formula))

  scope = fixed_names(formula)
  around = aliases(bindings_for(scope), scope)
  proof spelling_reuses_no_name(formula, around, scope)
  spelled(formula, around, scope)
}

// The bindings for words that were written with the scope's own names.
pub fn bindings_for(scope: [Name]) -> List<Binding> {
  claim result.size == scope.size
  claim every slot, binding in result { binding.slot == slot and binding.written == scope[slot] }

  List.filled_by(scope.size, slot => Binding { written: scope[slot], slot })
}

// Another statement about the same variables.
pub fn Statement.about(self, formula: Formula) -> Statement {
  Statement { formula, bindings: @bindings }
}

pub fn Statement.links(self, connective: Connective) -> List<Statement> {
  @formula.links(connective).map(link => @about(link))
}

// The statement in the names that it goes by in this scope, with no "not" on the outside.
pub fn Statement.shown(self, scope: [Name]) -> Formula {
  claim is_well_named(result, scope)

  (formula, around) = (@formula.opened(), aliases(@bindings, scope))
  proof spelling_reuses_no_name(formula, around, scope)
  spelled(formula, around, scope)
}

pub fn Variable.shown(self, scope: [Name]) -> Binder {
  name = scope[@bindings[@bindings.size - 1].slot]
  spelled_binder(@binder, name, aliases(@bindings, scope), scope)
}

pub fn aliases(bindings: [Binding], scope: [Name]) -> List<Alias> {
  bindings.map(binding => Alias { written: binding.written, shown: scope[binding.slot] })
}
