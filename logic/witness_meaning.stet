// What a table of witnesses means. The claims of `skolemize` are stated in these terms, and none of
// this is ever run.

import ./meaning { has_term, is_outside }
import ./names { Introduced, Parameter }
import ./syntax { Binder, Formula, Term }

pub spec fn parameters_of(row: Introduced) -> [Parameter] {
  if row.role is :witness(parameters) { parameters } else { [] }
}

// Says that a term is a row's name, applied to just the variables that the row lists.
pub spec fn is_term_of(term: Term, row: Introduced) -> Bool {
  term.name == row.name
    and term.arguments.size == parameters_of(row).size
    and every at, parameter in parameters_of(row) {
      term.arguments[at].name == parameter.name and term.arguments[at].arguments.is_empty()
    }
}

pub spec fn for_all_of(parameter: Parameter) -> Binder {
  Binder { quantifier: :for_all, name: parameter.name, sort: parameter.sort }
}

// Says that wherever a witness stands, its arguments are the variables that its row lists, and it's
// inside a for-all of each, with the sort that's listed.
pub spec fn takes_only_enclosing(formula: Formula, table: [Introduced]) -> Bool {
  every row in table {
    (every term: Term {
      if has_term(formula, term) and term.name == row.name { is_term_of(term, row) }
    })
      and every parameter in parameters_of(row) {
        not is_outside(row.name, formula, for_all_of(parameter))
      }
  }
}
