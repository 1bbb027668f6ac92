// Where each name in a result comes from.

import ../logic/meaning { has_binder, is_in_term, mentions, term_mentions }
import ../logic/names { Supply }
import ../logic/scope { Scope }
import ../logic/syntax { Binder, Formula }
import ./free_names { leaf_is_mentioned }
import ./instances { avoids, image }

// Says that filling in some other variable would bring in `name`.
pub spec fn is_in_scope(name: Text, scope: Scope) -> Bool {
  any variable: Text {
    variable != name and term_mentions(image(variable, scope), name)
  }
}

pub spec fn is_at_hand(name: Text, formula: Formula, scope: Scope) -> Bool {
  mentions(formula, name) or is_in_scope(name, scope)
}

// Says that a name was issued since the supply was `earlier`.
pub spec fn is_new(name: Text, earlier: Supply, supply: Supply) -> Bool {
  supply.issued.has(name) and not earlier.issued.has(name)
}

// Says that each name in `rewritten` is from the formula or its scope, or else is new.
pub spec fn is_accounted_for(
  rewritten: Formula,
  formula: Formula,
  scope: Scope,
  earlier: Supply,
  supply: Supply,
) -> Bool {
  every name: Text {
    if mentions(rewritten, name) {
      is_at_hand(name, formula, scope) or is_new(name, earlier, supply)
    }
  }
}

// Says that each name in the scope `inner` is from the formula or its own scope, or else is new.
pub spec fn is_scope_accounted_for(
  inner: Scope,
  formula: Formula,
  scope: Scope,
  earlier: Supply,
  supply: Supply,
) -> Bool {
  every name: Text {
    if is_in_scope(name, inner) {
      is_at_hand(name, formula, scope) or is_new(name, earlier, supply)
    }
  }
}

pub spec fn binds_nothing_barred(rewritten: Formula, supply: Supply) -> Bool {
  every binder: Binder {
    if has_binder(rewritten, binder) { not supply.barred.has(binder.name) }
  }
}

pub proof fn used_is_at_hand(name: Text, formula: Formula, scope: Scope) {
  require not avoids(name, formula, scope)
  claim is_at_hand(name, formula, scope)

  prove every free: Text {
    if is_in_term(name, image(free, scope)) { term_mentions(image(free, scope), name) }
  } by {
    leaf_is_mentioned(name, image(free, scope))
  }
}
