// Lists the layers of a claim from the outside in.
import ../logic/formula { Formula }
import ../logic/wording { Phrase, logic, worded }
import ./claims { Path, parts_of }

pub data Layer { path: Path, formula: Formula }

pub fn layers_of(formula: Formula, path: Path = []) -> List<Layer> {
  var layers: List<Layer> = [Layer { path, formula }]
  for branch, part in parts_of(formula) { layers += layers_of(part, copy path + [Int(branch)]) }
  layers
}

// A formula's outermost layer, with dots for its parts.
pub fn outer_words(formula: Formula) -> Phrase {
  dots = Formula.unread("")
  match formula {
    :unread(_) | :plain(_) => worded(formula)
    :denied(_) => logic("not ") + worded(dots)
    :joined(connective, _, _) => worded(:joined(connective, dots, dots))
    :quantified(quantifier, binder, _) => worded(:quantified(quantifier, binder, dots))
  }
}
