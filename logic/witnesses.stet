// Replaces each there-exists with a fresh function, which is called Skolemization.

import ../proofs/accounting {
  is_accounted_for, is_at_hand, is_in_scope, is_new, is_scope_accounted_for,
}
import ../proofs/accounting
import ../proofs/arguments {
  are_proper, has_proper_terms, is_enclosed, is_proper, is_ready, is_term_in_scope,
}
import ../proofs/instances { avoids }
import ./meaning { has_plain_quantifiers, is_universal, mentions }
import ./names { Parameter, Supply, has_parameter }
import ./normal { normalize }
import ./occurrences { add_leaves, free_names }
import ./substitution { Scope, rename_apart, substitute, substitute_term }
import ./syntax { Binder, Connective, Formula, Term, join, quantify }
import ./witness_meaning { for_all_of, parameters_of }

pub fn replace_exists(formula: Formula, edit supply: Supply) -> Formula {
  proved require every name: Text {
    if mentions(formula, name) { supply.avoided.has(name) }
  }

  claim is_universal(result) and supply.follows(old supply)
  claim is_accounted_for(result, formula, Scope(), old supply, supply)
  claim has_proper_terms(result, supply) and is_enclosed(result, [], old supply, supply)

  normal = normalize(formula, :split)
  var seen = free_names(normal)
  replace_within(normal, [], Scope(), edit seen, edit supply)
}

// `enclosing` has the for-all variables that a witness here may take, outermost first. They're
// renamed apart, so that no inner for-all can capture a witness's argument.
fn replace_within(
  formula: Formula,
  enclosing: [Parameter],
  scope: Scope,
  edit seen: Set<Text>,
  edit supply: Supply,
) -> Formula {
  proved require has_plain_quantifiers(formula)
  proved require is_ready(formula, scope, supply), are_proper(enclosing, supply)
  claim is_universal(result) and supply.follows(old supply)
  claim is_accounted_for(result, formula, scope, old supply, supply)
  claim has_proper_terms(result, supply) and is_enclosed(result, enclosing, old supply, supply)

  match formula {
    :junction(connective, parts) =>
      replace_parts(connective, parts, enclosing, scope, edit seen, edit supply)
    :quantified(prefix, body) => {
      parameters = depended_on(formula, enclosing, scope)
      prove every each in parameters { is_at_hand(each.name, formula, scope) } by {
        accounting.used_is_at_hand(each.name, formula, scope)
      }

      replace_prefix(used_binders(prefix, body), body, parameters, scope, edit seen, edit supply)
    }
    :atom(_, _) | :negation(_) | :implies(_, _) | :iff(_, _) => substitute(formula, scope)
  }
}

fn replace_parts(
  connective: Connective,
  parts: [Formula],
  enclosing: [Parameter],
  scope: Scope,
  edit seen: Set<Text>,
  edit supply: Supply,
) -> Formula {
  spec whole = Formula.junction(connective, parts)
  proved require has_plain_quantifiers(whole)
  proved require is_ready(whole, scope, supply), are_proper(enclosing, supply)
  claim is_universal(result) and supply.follows(old supply)
  claim is_accounted_for(result, whole, scope, old supply, supply)
  claim has_proper_terms(result, supply) and is_enclosed(result, enclosing, old supply, supply)

  var replaced = List<Formula>()
  for part in parts {
    invariant supply.follows(old supply) and every each in replaced { is_universal(each) }
    invariant every each in replaced { is_accounted_for(each, whole, scope, old supply, supply) }
    invariant every each in replaced { has_proper_terms(each, supply) }
    invariant every each in replaced { is_enclosed(each, enclosing, old supply, supply) }

    spec earlier = supply
    replaced.push(replace_within(part, enclosing, scope, edit seen, edit supply))
    proof arguments.old_rows(earlier, supply)
  }

  join(connective, replaced)
}

fn replace_prefix(
  prefix: [Binder],
  body: Formula,
  enclosing: [Parameter],
  scope: Scope,
  edit seen: Set<Text>,
  edit supply: Supply,
) -> Formula {
  spec whole = Formula.quantified(prefix, body)
  proved require has_plain_quantifiers(body)
  proved require is_ready(whole, scope, supply), are_proper(enclosing, supply)
  proved require every each in enclosing { is_at_hand(each.name, whole, scope) }
  claim is_universal(result) and supply.follows(old supply)
  claim is_accounted_for(result, whole, scope, old supply, supply)
  claim has_proper_terms(result, supply) and is_enclosed(result, enclosing, old supply, supply)

  var parameters = copy enclosing, inner_scope = copy scope, kept = List<Binder>()
  for binder in prefix {
    invariant supply.follows(old supply) and every each in kept { each.quantifier == :for_all }
    invariant is_accounted_for(:quantified(kept, body), whole, scope, old supply, supply)
    invariant is_scope_accounted_for(inner_scope, whole, scope, old supply, supply)
    invariant every each in parameters {
      is_at_hand(each.name, whole, scope) or is_new(each.name, old supply, supply)
    }

    invariant is_ready(whole, inner_scope, supply) and are_proper(parameters, supply)
    invariant every each in parameters { enclosing.has(each) or kept.has(for_all_of(each)) }
    invariant every row in supply.introduced {
      (old supply).issued.has(row.name) or every each in parameters_of(row) { parameters.has(each) }
    }

    match binder.quantifier {
      :for_all => {
        renamed = rename_apart(binder, edit inner_scope, edit seen, edit supply)
        parameters.push(Parameter { name: renamed.name, sort: renamed.sort })
        kept.push(renamed)
      }
      :exists => give_witness(binder, parameters, edit inner_scope, edit supply)
    }
  }

  spec earlier = supply
  inner = replace_within(body, parameters, inner_scope, edit seen, edit supply)
  proof arguments.old_rows(earlier, supply)
  quantify(kept, inner)
}

// Picks the enclosing variables that a formula uses, itself or through an outer witness.
fn depended_on(formula: Formula, enclosing: [Parameter], scope: Scope) -> List<Parameter> {
  claim every each: Parameter {
    result.has(each) == (enclosing.has(each) and not avoids(each.name, formula, scope))
  }

  var used = Set<Text>()
  for name in free_names(formula) { add_leaves(edit used, substitute_term(Term { name }, scope)) }
  enclosing.filter(parameter => used.has(parameter.name))
}

// Leaves out the binders whose variable the body doesn't use, or that a later one shadows.
fn used_binders(prefix: [Binder], body: Formula) -> List<Binder> {
  claim every binder in result { prefix.has(binder) }

  var unbound = free_names(body), used = List<Binder>()
  for binder in reverse prefix {
    if unbound.swap_remove(binder.name) { used.push(binder) }
  }

  used.reverse()
  used
}

fn give_witness(binder: Binder, parameters: [Parameter], edit scope: Scope, edit supply: Supply) {
  proved require are_proper(parameters, supply)
  claim supply.follows(old supply)
  claim every row in supply.introduced {
    (old supply).introduced.has(row) or parameters_of(row) == parameters
  }

  claim every term: Term {
    if is_term_in_scope(term, scope) {
      is_term_in_scope(term, old scope) or is_proper(term, supply)
    }
  }

  claim every name: Text {
    if is_in_scope(name, scope) {
      is_in_scope(name, old scope)
        or is_new(name, old supply, supply)
        or has_parameter(parameters, name)
    }
  }

  scope[binder.name] = Term {
    name: supply.introduce(binder.name, binder.sort, :witness(copy parameters)),
    arguments: parameters.map(parameter => Term { name: parameter.name }),
  }
}
