// Replaces each there-exists with a fresh function, which is called Skolemization.

import ./meaning { has_plain_quantifiers, is_universal }
import ./names { Parameter, Supply }
import ./normal { normalize }
import ./occurrences { add_leaves, free_names }
import ./substitution { Scope, rename_apart, substitute, substitute_term }
import ./syntax { Binder, Formula, Term, join, quantify }

pub fn replace_exists(formula: Formula, edit supply: Supply) -> Formula {
  claim is_universal(result) and supply.follows(old supply)

  normal = normalize(formula, :split)
  var seen = free_names(normal)
  replace_within(normal, [], Scope(), edit seen, edit supply)
}

// `enclosing` has the for-all variables that a witness here may take, outermost first. They're
// renamed apart, so that no inner for-all can capture a witness's argument.
fn replace_within(
  formula: Formula,
  enclosing: [Parameter],
  scope: Scope,
  edit seen: Set<Text>,
  edit supply: Supply,
) -> Formula {
  proved require has_plain_quantifiers(formula)
  claim is_universal(result) and supply.follows(old supply)

  match formula {
    :junction(connective, parts) => {
      var replaced = List<Formula>()
      for part in parts {
        replaced.push(replace_within(part, enclosing, scope, edit seen, edit supply))
      }

      join(connective, replaced)
    }
    :quantified(prefix, body) => {
      var parameters = depended_on(formula, enclosing, scope)
      var inner_scope = copy scope, kept = List<Binder>()
      for binder in used_binders(prefix, body) {
        match binder.quantifier {
          :for_all => {
            renamed = rename_apart(binder, edit inner_scope, edit seen, edit supply)
            parameters.push(Parameter { name: renamed.name, sort: renamed.sort })
            kept.push(renamed)
          }
          :exists => inner_scope[binder.name] = witness(binder, parameters, edit supply)
        }
      }

      quantify(kept, replace_within(body, parameters, inner_scope, edit seen, edit supply))
    }
    :atom(_, _) | :negation(_) | :implies(_, _) | :iff(_, _) => substitute(formula, scope)
  }
}

// Picks the enclosing variables that a formula uses, itself or through an outer witness.
fn depended_on(formula: Formula, enclosing: [Parameter], scope: Scope) -> List<Parameter> {
  var used = Set<Text>()
  for name in free_names(formula) { add_leaves(edit used, substitute_term(Term { name }, scope)) }
  enclosing.filter(parameter => used.has(parameter.name))
}

// Leaves out the binders whose variable the body doesn't use, or that a later one shadows.
fn used_binders(prefix: [Binder], body: Formula) -> List<Binder> {
  var unbound = free_names(body), used = List<Binder>()
  for binder in reverse prefix {
    if unbound.swap_remove(binder.name) { used.push(binder) }
  }

  used.reverse()
  used
}

fn witness(binder: Binder, parameters: [Parameter], edit supply: Supply) -> Term {
  Term {
    name: supply.introduce(binder.name, binder.sort, :witness(copy parameters)),
    arguments: parameters.map(parameter => Term { name: parameter.name }),
  }
}
