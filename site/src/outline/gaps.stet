// A gap is a place where the person's own mathematics goes.
import ../logic/formula { Name }
import ../notation/names { names_in }
import ./moves { Step }
import ./task { Task }

// `basis` is what the outline said, down to the gap, when the text was written.
pub data Answer { text: Text, basis: Text }
pub type Answers = Map<Text, Answer>

// A stale answer was written before something above it changed, so its gap is open again.
pub type Status = empty | stale(Text) | filled(Text)

pub type Need = argument | value(Name) | approach | structure

pub data Gap { key: Text, basis: Text, need: Need, status: Status }

pub fn Gap.is_open(self) -> Bool { @status is not :filled(_) }

pub fn Gap.text(self) -> Text {
  match @status {
    :empty => ""
    :stale(text) | :filled(text) => text
  }
}

// A value is read as the right side of an equation, so that "akl" is a product and not a word.
pub fn names_in_value(value: Str) -> List<Name> { names_in("= {value}") }

// The first name that a value uses but that hasn't been introduced.
pub fn stray_name(value: Str, scope: [Name]) -> Name? {
  claim (result is none) == every name in names_in_value(value) { scope.has(name) }
  claim if result is some(name) { names_in_value(value).has(name) and not scope.has(name) }

  names_in_value(value).first_where(name => not scope.has(name))
}

pub fn gap_for(task: Task, step: Step, basis: Str, answers: Answers) -> Gap? {
  claim (result is not none) == (step is :gap | :undecided | :choose(_, _, _))

  claim if result is some(gap) { gap.basis == basis }

  // A gap is closed only by an answer that was written for just what it asks now.
  claim if result is some(gap) and gap.status is :filled(text) {
    answers.get(gap.key) == Answer { text, basis }
  }

  // And such an answer does close it, as long as a value's names are in scope.
  claim if result is some(gap) and answers.get(gap.key) is some(answer) and answer.basis == basis {
    (gap.status == :filled(answer.text)) == match gap.need {
      :argument => true
      :value(_) => every name in names_in_value(answer.text) { task.scope.has(name) }
      :approach | :structure => false
    }
  }

  claim if step is :choose(_, _, _) and result?.status is some(:filled(value)) {
    every name in names_in_value(value) { task.scope.has(name) }
  }

  need: Need = match step {
    :gap
      if task.goal is :show(goal) and goal.formula.opened() is :unread(_) | :denied(:unread(_)) =>
        :structure
    :gap => :argument
    :undecided => :approach
    :choose(name, _, _) => :value(name)
    else => return none
  }

  // The "=" keeps a value apart from an argument at the same place, in saved proofs too.
  key = if need is :value(_) { "{task.place}=" } else { task.place }
  Gap { key, basis, need, status: status_of(answers.get(key), need, basis, task.scope) }
}

fn status_of(found: Answer?, need: Need, basis: Str, scope: [Name]) -> Status {
  answer = found else return :empty
  match need {
    :approach | :structure => :empty
    :value(_) if stray_name(answer.text, scope) is not none => :stale(answer.text)
    else => if answer.basis == basis { :filled(answer.text) } else { :stale(answer.text) }
  }
}
