// Rules of thumb for how easy a fact is to use. They only advise, and the person decides.
import ../logic/formula { Formula }
import ../logic/wording { sentence }
import ../notation/names { is_name }
import ../reading/marks { marks }

pub table Ease | score: Int | remark: Str {
  negative     | 0          | "It only says what isn’t so, which is hard to calculate with."
  uncertain    | 1          | "You wouldn’t know which side is true."
  waiting      | 1          | "It’s no help until you find something to apply it to."
  tangled      | 2          | "It’s about a whole expression, which you may have to undo."
  simple       | 4          | "It’s about a single variable, so you can put it straight to work."
}

pub fn ease_of(fact: Formula) -> Ease {
  match fact.opened() {
    :joined(:both, a, b) => [ease_of(a), ease_of(b)].max_by(ease => ease.score) else :negative
    :joined(:either, _, _) => :uncertain
    :joined(_, _, _) | :quantified(:universal, _, _) => :waiting
    :quantified(:existential, _, body) => ease_of(body)
    plain => ease_of_words(sentence(plain))
  }
}

fn ease_of_words(text: Str) -> Ease {
  // "Not irrational" is good news, and "not even" is as good as "odd".
  negatives =
    ["not ", "≠", "∉", "∤", "⊈", "≢", "irrational", "infinite"].count(it => text.contains(it))
  if negatives == 1 and not text.ends_with("not even") and not text.ends_with("not odd") {
    return :negative
  }

  relation = marks(text, [" is ", "=", "<", ">", "≤", "≥", "∈"]).first()
  if is_name(relation?.before(text) else text) { :simple } else { :tangled }
}
