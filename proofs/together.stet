// Skolem forms that share no witness can be used together.

import ../logic/meaning { has_no_empty_domain }
import ../logic/names { Introduced }
import ../logic/syntax { Formula }
import ../logic/witness_meaning { Model, is_skolem_form, is_witness }
import ./models { has_no_witness, ignores_witnesses, same_members }

spec fn are_apart(first: [Introduced], second: [Introduced]) -> Bool {
  every row in first { not is_witness(row.name, second) }
}

proof fn still_keeps_sorts(
  first: [Introduced],
  second: [Introduced],
  changed: Model,
  model: Model,
) {
  require are_apart(first, second), changed.differs_only_in(second, model), model.keeps_sorts(first)
  claim changed.keeps_sorts(first)
}

pub proof fn one_more(
  forms: List<Formula>,
  table: List<Introduced>,
  formulas: List<Formula>,
  form: Formula,
  rows: List<Introduced>,
  formula: Formula,
) {
  require forms.size < Size.max_items(), formulas.size < Size.max_items()
  require is_skolem_form(:junction(:all, forms), table, :junction(:all, formulas))
  require is_skolem_form(form, rows, formula), are_apart(table, rows)
  require has_no_witness(formula, table), has_no_witness(:junction(:all, forms), rows)

  spec all_forms = Formula.junction(:all, forms + [form])
  spec all_formulas = Formula.junction(:all, formulas + [formula])
  claim is_skolem_form(all_forms, table + rows, all_formulas)

  // The earlier witnesses are chosen first, and choosing the new ones doesn't disturb them.
  prove every model: Model {
    if has_no_empty_domain(model.world) and model.satisfies(all_formulas) {
      any other: Model { other.is_witnessing(table + rows, all_forms, model) }
    }
  } by {
    is_possible = any other: Model { other.is_witnessing(table + rows, all_forms, model) }
    prove every first: Model {
      if first.is_witnessing(table, :junction(:all, forms), model) { is_possible }
    } by {
      same_members(first, model)
      ignores_witnesses(formula, table, first, model)
      prove every second: Model {
        if second.is_witnessing(rows, form, first) {
          second.is_witnessing(table + rows, all_forms, model)
        }
      } by {
        // The earlier forms don't mention the new witnesses.
        ignores_witnesses(:junction(:all, forms), rows, second, first)
        still_keeps_sorts(table, rows, second, first)
      }
    }
  }
}

pub proof fn none_yet(forms: List<Formula>, table: List<Introduced>, formulas: List<Formula>) {
  require forms.is_empty(), table.is_empty(), formulas.is_empty()
  claim is_skolem_form(:junction(:all, forms), table, :junction(:all, formulas))
}
