// Each witness is applied just as its row says, inside the for-alls of its arguments.

import ../logic/meaning { has_term, is_outside, is_subterm, mentions }
import ../logic/names { Introduced, Parameter, Supply }
import ../logic/scope { Scope }
import ../logic/syntax { Formula, Term }
import ../logic/witness_meaning { for_all_of, is_term_of, parameters_of, takes_only_enclosing }
import ./accounting { is_in_scope }

// Says that a term's name is one of the caller's, or else the term is just as some row has it.
pub spec fn is_proper(term: Term, supply: Supply) -> Bool {
  supply.avoided.has(term.name) or any row in supply.introduced { is_term_of(term, row) }
}

pub spec fn has_proper_terms(formula: Formula, supply: Supply) -> Bool {
  every term: Term {
    if has_term(formula, term) { is_proper(term, supply) }
  }
}

// Says that filling in some variable would bring in `term`.
pub spec fn is_term_in_scope(term: Term, scope: Scope) -> Bool {
  any variable: Text {
    scope.entry(variable) is some(filled) and is_subterm(term, filled)
  }
}

pub spec fn are_proper(parameters: [Parameter], supply: Supply) -> Bool {
  every parameter in parameters { is_proper(Term { name: parameter.name }, supply) }
}

// Says that no name that's yet to be issued is in the formula or its scope, and that the terms in
// that scope are proper.
pub spec fn is_ready(formula: Formula, scope: Scope, supply: Supply) -> Bool {
  (every name: Text {
    if mentions(formula, name) { supply.avoided.has(name) }
  })
    and (every name: Text {
      if is_in_scope(name, scope) { supply.avoided.has(name) or supply.issued.has(name) }
    })
    and every term: Term {
      if is_term_in_scope(term, scope) { is_proper(term, supply) }
    }
}

// Says that if a new witness takes a variable whose for-all isn't around it in the formula, that's
// one of the `enclosing` ones.
pub spec fn is_enclosed(
  formula: Formula,
  enclosing: [Parameter],
  earlier: Supply,
  supply: Supply,
) -> Bool {
  every row in supply.introduced {
    every parameter in parameters_of(row) {
      if is_outside(row.name, formula, for_all_of(parameter)) {
        earlier.issued.has(row.name) or enclosing.has(parameter)
      }
    }
  }
}

// A name has only one row, so that row is as old as the name.
pub proof fn old_rows(earlier: Supply, supply: Supply) {
  require supply.follows(earlier)
  claim every row in supply.introduced {
    if earlier.issued.has(row.name) { earlier.introduced.has(row) }
  }
}

pub proof fn at_the_top(formula: Formula, table: [Introduced], earlier: Supply, supply: Supply) {
  require supply.follows(earlier), supply.introduced == earlier.introduced + table
  require has_proper_terms(formula, supply), is_enclosed(formula, [], earlier, supply)
  claim takes_only_enclosing(formula, table)
}
