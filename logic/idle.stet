// An idle quantifier is one that binds nothing. A Skolem form has none, so the limit on its size
// doesn't count them, and they have to go before the work of copying them is done.

import ../proofs/narrowing
import ./meaning { adds_no_name, are_equivalent, has_plain_quantifiers, is_free_in }
import ./normal { normalize }
import ./occurrences { first_binder, free_names }
import ./syntax { Binder, Formula, join, quantify }

// Returns a normal form in which each iff that held a quantifier is split, even if that was idle.
// Splitting doubles both sides, so their idle quantifiers are taken out first.
pub fn split_without_doubling_idle(formula: Formula) -> Formula {
  claim are_equivalent(result, formula) and adds_no_name(result, formula)
  claim has_plain_quantifiers(result)

  if not formula.has_quantifier_in_iff() { return normalize(formula, :split) }
  normalize(swap_idle_for_markers(normalize(formula, :keep)), :split)
}

// Drops the idle quantifiers of a normal form, and plants a marker in each iff that this leaves
// with no quantifier at all.
fn swap_idle_for_markers(formula: Formula) -> Formula {
  claim are_equivalent(result, formula) and adds_no_name(result, formula)

  match formula {
    :junction(connective, parts) => {
      trimmed = parts.map(swap_idle_for_markers)

      // These steps keep the search for this proof short.
      prove every at in 0..parts.size { are_equivalent(trimmed[at], parts[at]) }
      prove are_equivalent(:junction(connective, trimmed), formula)
      join(connective, trimmed)
    }
    :quantified(prefix, body) => {
      inner = swap_idle_for_markers(body)
      proof narrowing.equivalent_body(prefix, inner, body)
      var free = free_names(inner)
      quantify(used_binders(prefix, inner, edit free), inner)
    }
    :iff(left, right) => {
      binder = first_binder(formula, _ => true) else return formula
      (a, b) = (swap_idle_for_markers(left), swap_idle_for_markers(right))
      if a.has_quantifier() or b.has_quantifier() { return :iff(a, b) }

      :iff(with_marker(binder, a), b)
    }
    :atom(_, _) | :negation(_) | :implies(_, _) => formula
  }
}

// A marker is one idle quantifier around `true`. It makes `normalize` split the iff that it's in,
// and leaves nothing in the Skolem form. It reuses a binder of that iff, so that it adds no name.
fn with_marker(binder: Binder, take side: Formula) -> Formula {
  claim are_equivalent(result, old side)

  :junction(:all, [:quantified([binder], :junction(:all, [])), side])
}

// Leaves out the binders whose variable the body doesn't use, or that a later one shadows.
// `unbound` has the body's free names, and loses those that the prefix binds.
pub fn used_binders(prefix: [Binder], body: Formula, edit unbound: Set<Text>) -> List<Binder> {
  proved require every name: Text { unbound.has(name) == is_free_in(name, body) }
  claim every name: Text {
    unbound.has(name) == is_free_in(name, :quantified(prefix, body))
  }

  claim every binder in result { prefix.has(binder) }
  claim are_equivalent(:quantified(result, body), :quantified(prefix, body))
  claim every name: Text {
    is_free_in(name, :quantified(result, body)) == is_free_in(name, :quantified(prefix, body))
  }

  var used = List<Binder>()
  for at, binder in reverse prefix {
    // The binders that are kept mean what those that have been looked at do.
    invariant are_equivalent(:quantified(used.reversed(), body), :quantified(prefix[at..], body))
    invariant every name: Text {
      unbound.has(name) == is_free_in(name, :quantified(prefix[at..], body))
        and unbound.has(name) == is_free_in(name, :quantified(used.reversed(), body))
    }

    spec inner = used.reversed()
    if unbound.swap_remove(binder.name) { used.push(binder) }
    proof narrowing.keeping_if_used(used.reversed(), inner, prefix[at..], body)
  }

  used.reverse()
  used
}
