// Pushes quantifiers inward. A scope only ever shrinks, so nothing can be captured.

import ./normal { normalize }
import ./occurrences { is_free }
import ./syntax { Binder, Connective, Formula, join, quantify }

pub fn push_in(formula: Formula) -> Formula { narrow(normalize(formula, :keep)) }

// Pushes in each quantifier of a normal form, innermost first.
fn narrow(formula: Formula) -> Formula {
  match formula {
    :junction(connective, parts) => join(connective, parts.map(narrow))
    :iff(left, right) => :iff(narrow(left), narrow(right))
    :quantified(prefix, body) => {
      var narrowed = narrow(body)
      for binder in reverse prefix { narrowed = push(binder, narrowed) }
      narrowed
    }
    :atom(_, _) | :negation(_) | :implies(_, _) => formula
  }
}

// Quantifies a formula whose own quantifiers are already as far in as they go.
fn push(binder: Binder, take formula: Formula) -> Formula {
  if not is_free(binder.name, formula) { return formula }

  match take formula {
    :junction(connective, parts) if connective == binder.quantifier.connective => {
      var pushed = List<Formula>()
      for part in take parts { pushed.push(push(binder, part)) }
      :junction(connective, pushed)
    }
    :junction(connective, parts) if has_bystander(binder, parts) => {
      push_past_bystanders(binder, connective, parts)
    }
    :quantified(prefix, body) if is_worth_passing(binder, prefix, body) => {
      :quantified(prefix, push(binder, body))
    }
    other => quantify([binder], other)
  }
}

// A bystander is a part that doesn't use the variable.
fn has_bystander(binder: Binder, parts: [Formula]) -> Bool {
  parts.any(part => not is_free(binder.name, part))
}

// Quantifiers of one kind can swap places, but only do if that lets the outer one go further.
fn is_worth_passing(binder: Binder, prefix: [Binder], body: Formula) -> Bool {
  prefix.all(inner => inner.quantifier == binder.quantifier)
    and body is :junction(_, parts)
    and has_bystander(binder, parts)
}

// Gathers the parts that use the variable under its quantifier, where the first of them stood.
fn push_past_bystanders(
  binder: Binder,
  connective: Connective,
  take parts: List<Formula>,
) -> Formula {
  var users = List<Formula>(), before = List<Formula>(), after = List<Formula>()
  for part in take parts {
    if is_free(binder.name, part) {
      users.push(part)
    } else if users.is_empty() {
      before.push(part)
    } else {
      after.push(part)
    }
  }

  before.push(push(binder, join(connective, users)))
  :junction(connective, before + after)
}
