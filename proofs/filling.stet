// Filling in the names of a formula that has no quantifiers gives an instance of it.

import ../logic/meaning { Values, World, evaluate, holds, is_free_in, is_in_term, value_of }
import ../logic/scope { Scope }
import ../logic/syntax { Formula, Term }
import ./instances { avoids, correspond, image, is_instance }

pub spec fn is_term_filled_in(filled: Term, term: Term, scope: Scope) -> Bool {
  if term.arguments.is_empty() { return filled == image(term.name, scope) }

  filled.name == term.name
    and filled.arguments.size == term.arguments.size
    and every at in 0..term.arguments.size {
      is_term_filled_in(filled.arguments[at], term.arguments[at], scope)
    }
}

pub spec fn is_filled_in(filled: Formula, formula: Formula, scope: Scope) -> Bool {
  match formula {
    :atom(name, terms) => filled is :atom(same, new)
      and same == name
      and new.size == terms.size
      and every at in 0..terms.size { is_term_filled_in(new[at], terms[at], scope) }
    :negation(inner) => filled is :negation(new) and is_filled_in(new, inner, scope)
    :junction(connective, parts) => filled is :junction(same, new)
      and same == connective
      and new.size == parts.size
      and every at in 0..parts.size { is_filled_in(new[at], parts[at], scope) }
    :implies(left, right) =>
      filled is :implies(a, b) and is_filled_in(a, left, scope) and is_filled_in(b, right, scope)
    :iff(left, right) =>
      filled is :iff(a, b) and is_filled_in(a, left, scope) and is_filled_in(b, right, scope)
    :quantified(prefix, body) => prefix.is_empty() and is_filled_in(filled, body, scope)
  }
}

proof fn same_element(
  filled: Term,
  term: Term,
  scope: Scope,
  world: World,
  before: Values,
  after: Values,
) {
  require is_term_filled_in(filled, term, scope)
  require every free: Text {
    if is_in_term(free, term) {
      value_of(free, before) == evaluate(image(free, scope), world, after)
    }
  }

  claim evaluate(filled, world, after) == evaluate(term, world, before)

  if term.arguments.is_empty() {} else {
    prove every at in 0..term.arguments.size {
      evaluate(filled.arguments[at], world, after) == evaluate(term.arguments[at], world, before)
    } by {
      same_element(filled.arguments[at], term.arguments[at], scope, world, before, after)
    }
  }
}

proof fn same_truth(
  filled: Formula,
  formula: Formula,
  scope: Scope,
  world: World,
  before: Values,
  after: Values,
) {
  require is_filled_in(filled, formula, scope), correspond(formula, scope, world, before, after)
  claim holds(filled, world, after) == holds(formula, world, before)

  if formula is :atom(_, terms) and filled is :atom(_, new) {
    prove every at in 0..terms.size {
      evaluate(new[at], world, after) == evaluate(terms[at], world, before)
    } by {
      same_element(new[at], terms[at], scope, world, before, after)
    }
  }

  if formula is :negation(inner) and filled is :negation(new) {
    same_truth(new, inner, scope, world, before, after)
  }

  if formula is :junction(_, parts) and filled is :junction(_, new) {
    prove every at in 0..parts.size {
      holds(new[at], world, after) == holds(parts[at], world, before)
    } by {
      same_truth(new[at], parts[at], scope, world, before, after)
    }
  }

  if formula is :implies(left, right) | :iff(left, right)
      and filled is :implies(a, b) | :iff(a, b) {
    same_truth(a, left, scope, world, before, after)
    same_truth(b, right, scope, world, before, after)
  }

  if formula is :quantified(_, body) { same_truth(filled, body, scope, world, before, after) }
}

pub proof fn gives_an_instance(filled: Formula, formula: Formula, scope: Scope) {
  require is_filled_in(filled, formula, scope)
  claim every world: World { is_instance(filled, formula, scope, world) }

  prove every world: World {
    every before: Values {
      every after: Values {
        if correspond(formula, scope, world, before, after) {
          holds(filled, world, after) == holds(formula, world, before)
        }
      }
    }
  } by {
    if correspond(formula, scope, world, before, after) {
      same_truth(filled, formula, scope, world, before, after)
    }
  }
}

proof fn term_lacks(name: Text, filled: Term, term: Term, scope: Scope) {
  require is_term_filled_in(filled, term, scope)
  require every free: Text {
    if is_in_term(free, term) { not is_in_term(name, image(free, scope)) }
  }

  claim not is_in_term(name, filled)

  if term.arguments.is_empty() {} else {
    prove every at in 0..term.arguments.size { not is_in_term(name, filled.arguments[at]) } by {
      term_lacks(name, filled.arguments[at], term.arguments[at], scope)
    }
  }
}

pub proof fn lacks(name: Text, filled: Formula, formula: Formula, scope: Scope) {
  require is_filled_in(filled, formula, scope), avoids(name, formula, scope)
  claim not is_free_in(name, filled)

  if formula is :atom(_, terms) and filled is :atom(_, new) {
    prove every at in 0..terms.size { not is_in_term(name, new[at]) } by {
      term_lacks(name, new[at], terms[at], scope)
    }
  }

  if formula is :negation(inner) and filled is :negation(new) { lacks(name, new, inner, scope) }
  if formula is :junction(_, parts) and filled is :junction(_, new) {
    prove every at in 0..parts.size { not is_free_in(name, new[at]) } by {
      lacks(name, new[at], parts[at], scope)
    }
  }

  if formula is :implies(left, right) | :iff(left, right)
      and filled is :implies(a, b) | :iff(a, b) {
    lacks(name, a, left, scope)
    lacks(name, b, right, scope)
  }

  if formula is :quantified(_, body) { lacks(name, filled, body, scope) }
}
