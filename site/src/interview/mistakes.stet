// What the person is told when an answer to any question is refused.
import ../logic/formula { Name }
import ../notation/names { fresh_name }
import ./claims { Refusal }

// `advice` says what's wrong, and how to mend it.
pub data Mistake { advice: Text }

pub fn explained(refusal: Refusal, names_around: [Name]) -> Text {
  match refusal {
    :reused(name) => {
      other = fresh_name(name, names_around + [name])
      "The name {name} would be introduced twice, one inside the other. Give this one a name of its own, such as {other}, and use that in what you say about it."
    }
    :too_large => "That’s more than one outline can hold. Try proving a piece of it first, as a claim of its own."
  }
}
