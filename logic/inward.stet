// Pushes quantifiers inward. A scope only ever shrinks, so nothing can be captured.
//
// A prefix has two routes in, which give the same result and differ only in cost:
// - walking.stet takes one variable at a time, and walks the whole scope for each.
// - dealing.stet reads a junction once, and then deals a long prefix out among its parts.
//
// `dealing.push_prefix` picks the route. Dealing is built on walking, which knows nothing of it.

import ../proofs/narrowing
import ./dealing { push_prefix }
import ./meaning { adds_no_name, are_equivalent, is_narrow, is_normal }
import ./normal { normalize }
import ./syntax { Formula, join }

pub fn push_in(formula: Formula) -> Formula {
  claim are_equivalent(result, formula) and adds_no_name(result, formula) and is_narrow(result)

  narrow(normalize(formula, :keep))
}

// Pushes in each quantifier of a normal form, innermost first.
fn narrow(formula: Formula) -> Formula {
  proved require is_normal(formula)
  claim are_equivalent(result, formula)
  claim adds_no_name(result, formula) and is_narrow(result)

  match formula {
    :junction(connective, parts) => {
      narrowed = parts.map(narrow)

      // These steps keep the search for this proof short.
      prove every at in 0..parts.size { are_equivalent(narrowed[at], parts[at]) }
      prove are_equivalent(:junction(connective, narrowed), formula)
      join(connective, narrowed)
    }
    :iff(left, right) => :iff(narrow(left), narrow(right))
    :quantified(prefix, body) => {
      narrowed = narrow(body)
      proof narrowing.equivalent_body(prefix, narrowed, body)
      push_prefix(prefix, narrowed)
    }
    :atom(_, _) | :negation(_) | :implies(_, _) => formula
  }
}
