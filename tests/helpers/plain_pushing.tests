// A slow, plain way to push quantifiers in, which says exactly where each one ends up.

import quantifiers { Binder, Connective, Formula }
import ./model { is_free }

// The formula has to be in negation normal form.
pub fn pushed_in(formula: Formula) -> Formula {
  match formula {
    :junction(connective, parts) => spliced(connective, parts.map(pushed_in))
    :iff(left, right) => :iff(pushed_in(left), pushed_in(right))
    :quantified(prefix, body) => {
      var pushed = pushed_in(body)
      for binder in prefix.reversed() { pushed = push(binder, pushed) }
      pushed
    }
    :atom(_, _) | :negation(_) | :implies(_, _) => formula
  }
}

fn spliced(connective: Connective, parts: [Formula]) -> Formula {
  flat = parts.flat_map(part => match part {
    :junction(kind, members) if kind == connective => copy members
    else => [part]
  })

  if flat is [only] { only } else { :junction(connective, flat) }
}

fn push(binder: Binder, formula: Formula) -> Formula {
  if not is_free(binder.name, formula) { return formula }

  match formula {
    :junction(connective, parts) if connective == binder.quantifier.connective =>
      :junction(connective, parts.map(part => push(binder, part)))
    :junction(connective, parts) if has_bystander(binder, formula) => {
      first = parts.find_where(part => is_free(binder.name, part)) else panic("a part uses it")
      users = spliced(connective, parts.filter(part => is_free(binder.name, part)))
      later = parts[first..].filter(part => not is_free(binder.name, part))
      :junction(connective, parts[..first] + [push(binder, users)] + later)
    }
    :quantified(prefix, body) => {
      if prefix.all(inner => inner.quantifier == binder.quantifier)
          and has_bystander(binder, body) {
        :quantified(prefix, push(binder, body))
      } else {
        :quantified([binder] + prefix, body)
      }
    }
    else => :quantified([binder], formula)
  }
}

fn has_bystander(binder: Binder, formula: Formula) -> Bool {
  formula is :junction(_, parts) and parts.any(part => not is_free(binder.name, part))
}
