// Replaces variables with terms.

import ../proofs/accounting { is_at_hand, is_in_scope, is_new }
import ../proofs/arguments { is_term_in_scope }
import ../proofs/filling { is_filled_in, is_term_filled_in }
import ../proofs/instances { is_rebound }
import ./meaning {
  has_plain_quantifiers, has_term, is_quantifier_free, is_subterm, mentions, term_mentions,
}
import ./names { Supply }
import ./scope { Scope }
import ./syntax { Binder, Formula, Term }

// A name that isn't in the scope stays as it is.
pub fn substitute_term(term: Term, scope: Scope) -> Term {
  claim is_term_filled_in(result, term, scope)
  claim every name: Text {
    if term_mentions(result, name) { term_mentions(term, name) or is_in_scope(name, scope) }
  }

  claim every part: Term {
    if is_subterm(part, result) {
      term_mentions(term, part.name) or is_term_in_scope(part, scope)
    }
  }

  if term.arguments.is_empty() { return scope.get(term.name) else term }

  Term { name: term.name, arguments: term.arguments.map(each => substitute_term(each, scope)) }
}

pub fn substitute(formula: Formula, scope: Scope) -> Formula {
  proved require is_quantifier_free(formula)  // A quantifier could capture a name.
  claim is_quantifier_free(result) and has_plain_quantifiers(result)
  claim is_filled_in(result, formula, scope)
  claim every name: Text {
    if mentions(result, name) { is_at_hand(name, formula, scope) }
  }

  claim every term: Term {
    if has_term(result, term) {
      mentions(formula, term.name) or is_term_in_scope(term, scope)
    }
  }

  match formula {
    :atom(predicate, arguments) => {
      :atom(predicate, arguments.map(each => substitute_term(each, scope)))
    }
    :negation(inner) => :negation(substitute(inner, scope))
    :junction(connective, parts) =>
      :junction(connective, parts.map(part => substitute(part, scope)))
    :implies(left, right) => :implies(substitute(left, scope), substitute(right, scope))
    :iff(left, right) => :iff(substitute(left, scope), substitute(right, scope))
    :quantified(_, body) => substitute(body, scope)  // The prefix is empty.
  }
}

// Enters a quantifier that stays, whose variable shadows any outer one of the same name.
pub fn rebind(edit scope: Scope, variable: Str, new_name: Str) {
  claim is_rebound(scope, old scope, variable, new_name)
  claim every name: Text {
    if is_in_scope(name, scope) { is_in_scope(name, old scope) or name == new_name }
  }

  if new_name != variable or scope.get(variable) is not none {
    scope.put(variable, Term { name: new_name })
  }
}

// Gives a binder a name that isn't in `seen`, which starts as the formula's constants and gains
// each variable in turn. A variable that's unlike all of those can't capture any, wherever it goes.
// Nor is the name one that the supply bars.
pub fn rename_apart(
  binder: Binder,
  edit scope: Scope,
  edit seen: Set<Text>,
  edit supply: Supply,
) -> Binder {
  claim result == Binder { ..binder, name: result.name }
    and is_rebound(scope, old scope, binder.name, result.name)
  claim not (old seen).has(result.name) and supply.follows(old supply)
  claim not supply.barred.has(result.name)
  claim result.name == binder.name or is_new(result.name, old supply, supply)
  claim every name: Text {
    if is_in_scope(name, scope) { is_in_scope(name, old scope) or name == result.name }
  }

  claim every term: Term {
    if is_term_in_scope(term, scope) {
      is_term_in_scope(term, old scope) or term == Term { name: result.name }
    }
  }

  claim every row in supply.introduced { (old supply).introduced.has(row) or row.role is :renamed }

  claim every name: Text {
    seen.has(name) == ((old seen).has(name) or name == result.name)
  }

  var name = copy binder.name
  while seen.has(name) or supply.barred.has(name) {
    name = supply.introduce(binder.name, binder.sort, :renamed)
  }

  rebind(edit scope, binder.name, name)
  seen.add(name)
  Binder { ..binder, name }
}
