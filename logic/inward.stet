// Pushes quantifiers inward. A scope only ever shrinks, so nothing can be captured.

import ../proofs/narrowing { frees_the_same, keeps_spread }
import ../proofs/placing { can_replace }
import ../proofs/prefixes
import ./dealing { deal }
import ./meaning {
  adds_no_name, are_equivalent, can_move, is_free_in, is_junction, is_narrow, is_normal,
}
import ./normal { normalize }
import ./occurrences { Uses, has_uses, uses_of }
import ./syntax { Binder, Connective, Formula, join, quantify }

pub fn push_in(formula: Formula) -> Formula {
  claim are_equivalent(result, formula) and adds_no_name(result, formula) and is_narrow(result)

  narrow(normalize(formula, :keep))
}

// Pushes in each quantifier of a normal form, innermost first.
fn narrow(formula: Formula) -> Formula {
  proved require is_normal(formula)
  claim are_equivalent(result, formula)
  claim adds_no_name(result, formula) and is_narrow(result)

  match formula {
    :junction(connective, parts) => {
      narrowed = parts.map(narrow)

      // These steps keep the search for this proof short.
      prove every at in 0..parts.size { are_equivalent(narrowed[at], parts[at]) }
      prove are_equivalent(:junction(connective, narrowed), formula)
      join(connective, narrowed)
    }
    :iff(left, right) => :iff(narrow(left), narrow(right))
    :quantified(prefix, body) => {
      narrowed = narrow(body)
      proof narrowing.equivalent_body(prefix, narrowed, body)
      push_prefix(prefix, narrowed, 0)
    }
    :atom(_, _) | :negation(_) | :implies(_, _) => formula
  }
}

// Dealing a prefix out costs about as much as this many walks of its scope.
const walks_per_deal = 64

// Pushes in a prefix over a formula whose own quantifiers are already as far in as they go. `depth`
// is the number of times that its variables have been dealt out. They're only dealt again if
// walking would cost more than all those deals, so that a deep formula isn't read at each of its
// levels.
pub fn push_prefix(prefix: [Binder], take formula: Formula, depth: Size) -> Formula {
  proved require is_narrow(formula)
  claim is_narrow(result) and can_replace(result, :quantified(prefix, old formula))

  match take formula {
    :junction(connective, parts) if prefix.size / walks_per_deal > depth =>
      deal(prefix, connective, parts, depth)
    other => push_each(prefix, other)
  }
}

fn push_each(prefix: [Binder], take formula: Formula) -> Formula {
  proved require is_narrow(formula)
  claim is_narrow(result) and can_replace(result, :quantified(prefix, old formula))

  for at, binder in reverse prefix {
    // The binders from `at` on have gone in.
    invariant is_narrow(formula) and can_replace(formula, :quantified(prefix[at..], old formula))

    spec inner = formula
    formula = push(binder, uses_of(binder.name, formula), formula)
    proof placing.one_more(prefix[at..], old formula, inner, formula)
  }

  formula
}

// Quantifies a formula whose own quantifiers are already as far in as they go. The variable's uses
// are found once, since a search at each level would take cubic time.
// allow(may-not-terminate): Each call is on a smaller formula, since a bystander is left out.
fn push(binder: Binder, uses: Uses, take formula: Formula) -> Formula {
  proved require is_narrow(formula), has_uses(formula, binder.name, uses)
  claim is_narrow(result) and frees_the_same(result, binder, old formula)
  claim if result is :junction(connective, _) {
    is_junction(old formula, connective) and can_move(binder, [], old formula)
  }

  claim if old formula is :junction(connective, parts)
      and connective != binder.quantifier.connective
      and can_move(binder, [], old formula) {
    keeps_spread(result, binder, connective, parts)
  }

  claim are_equivalent(result, :quantified([binder], old formula))
  claim adds_no_name(result, :quantified([binder], old formula))

  if uses is :unused {
    // Over an empty domain, even a quantifier that binds nothing would matter.
    proof narrowing.dropping(binder, formula)
    return formula
  }

  match take formula {
    :junction(connective, parts) if connective == binder.quantifier.connective => {
      var pushed = List<Formula>()
      spec all = parts
      for done, part in take parts {
        invariant pushed.size == done and every at in 0..done {
          is_narrow(pushed[at])
            and not is_junction(pushed[at], connective)
            and frees_the_same(pushed[at], binder, all[at])
        }

        pushed.push(push(binder, uses.in_part(done), part))
      }

      proof narrowing.distributing(binder, all, pushed)
      :junction(connective, pushed)
    }
    :junction(connective, parts) if has_bystander(uses, parts) => {
      push_past_bystanders(binder, uses, connective, parts)
    }
    :quantified(prefix, body) if is_worth_passing(binder, uses, prefix, body) => {
      spec original = body
      pushed = push(binder, uses, body)
      proof narrowing.passing(binder, prefix, original, pushed)
      :quantified(prefix, pushed)
    }
    other => quantify([binder], other)
  }
}

// A bystander is a part that doesn't use the variable.
fn has_bystander(uses: Uses, parts: [Formula]) -> Bool {
  claim result == any at in 0..parts.size { uses.in_part(at) is :unused }

  for at in 0..parts.size {
    if uses.in_part(at) is :unused { return true }
  }

  false
}

// Quantifiers of one kind can swap places, but only do if that lets the outer one go further.
fn is_worth_passing(binder: Binder, uses: Uses, prefix: [Binder], body: Formula) -> Bool {
  prefix.all(inner => inner.quantifier == binder.quantifier)
    and body is :junction(_, parts)
    and has_bystander(uses, parts)
}

// Gathers the parts that use the variable under its quantifier, where the first of them stood.
fn push_past_bystanders(
  binder: Binder,
  uses: Uses,
  connective: Connective,
  take parts: List<Formula>,
) -> Formula {
  spec whole = Formula.junction(connective, old parts)
  proved require is_narrow(whole),
    is_free_in(binder.name, whole),
    connective != binder.quantifier.connective
  proved require has_uses(whole, binder.name, uses)
  proved require any part in parts { not is_free_in(binder.name, part) }
  claim is_narrow(result) and frees_the_same(result, binder, whole)
  claim keeps_spread(result, binder, connective, old parts)
  claim are_equivalent(result, :quantified([binder], :junction(connective, old parts)))
  claim adds_no_name(result, :quantified([binder], :junction(connective, old parts)))

  spec all = parts
  var users = List<Formula>(), before = List<Formula>(), after = List<Formula>()
  for at, part in take parts {
    invariant if users.is_empty() {
      before.size == at and every each in 0..at { not is_free_in(binder.name, all[each]) }
    } else {
      before.size < at and users[0] == all[before.size]
    }

    invariant every user in users { all.has(user) and is_free_in(binder.name, user) }

    if uses.in_part(at) is :used(_) {
      users.push(part)
    } else if users.is_empty() {
      before.push(part)
    } else {
      after.push(part)
    }
  }

  spec grouped = users
  spec leading = before
  spec trailing = after
  proof if grouped is [only] {
    prefixes.same_body([binder], only, :junction(connective, grouped))
  }

  // The quantifier can go into a lone user, but can't split over several.
  gathered: Formula = if users.size == 1 {
    push(binder, uses.in_part(before.size), users.remove(0))
  } else {
    // These steps keep the search for this proof short.
    prove is_narrow(:junction(connective, users))
    prove not users.is_empty() and is_free_in(binder.name, users[0])
    prove is_free_in(binder.name, :junction(connective, users))
    prove (connective == :all) != (binder.quantifier == :for_all)
    prove not can_move(binder, [], :junction(connective, users))
    prove is_narrow(:quantified([binder], :junction(connective, users)))
    :quantified([binder], :junction(connective, users))
  }

  spec middle = gathered
  rebuilt = before + [gathered] + after
  proof narrowing.gathering(binder, connective, all, leading, grouped, trailing, middle, rebuilt)
  :junction(connective, rebuilt)
}
