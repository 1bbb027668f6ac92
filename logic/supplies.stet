// Sets up a call's supply of new names, from the names that its formulas already have.

import ./meaning { has_symbol, mentions }
import ./names { Supply }
import ./occurrences { add_names, add_symbols }
import ./syntax { Formula }

// Returns a supply whose new names are neither reserved nor in any of the formulas.
pub fn supply_for(formulas: [Formula], reserved: [Text], take barred: Set<Text> = Set()) -> Supply {
  claim result.introduced.is_empty() and identical(result.barred, old barred)
  claim every name in reserved { result.avoided.has(name) }
  claim every name: Text {
    every formula in formulas {
      if mentions(formula, name) { result.avoided.has(name) }
    }
  }

  var taken = Set.of(reserved)
  for formula in formulas { add_names(edit taken, formula) }
  Supply(taken, barred)
}

// Collects the names that a solver with one set of names would confuse a variable with.
pub fn barred_by(formulas: [Formula], reserved: [Text]) -> Set<Text> {
  claim every name: Text {
    result.has(name)
      == (reserved.has(name) or any formula in formulas { has_symbol(formula, name) })
  }

  var barred = Set.of(reserved)
  for formula in formulas { add_symbols(edit barred, formula) }
  barred
}
