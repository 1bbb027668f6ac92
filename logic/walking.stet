// Walks a prefix in, one variable at a time. Each variable costs a walk of the whole scope.

import ../proofs/narrowing { frees_the_same, keeps_spread }
import ../proofs/placing { can_replace }
import ../proofs/prefixes
import ./meaning { adds_no_name, are_equivalent, can_move, is_free_in, is_junction, is_narrow }
import ./syntax { Binder, Connective, Formula, quantify }
import ./trail { Trail, is_trail_of, trail_of }

pub fn walk_in(prefix: [Binder], take formula: Formula) -> Formula {
  proved require is_narrow(formula)
  claim is_narrow(result) and can_replace(result, :quantified(prefix, old formula))

  for at, binder in reverse prefix {
    // The binders from `at` on have gone in.
    invariant is_narrow(formula) and can_replace(formula, :quantified(prefix[at..], old formula))

    spec inner = formula
    formula = push(binder, trail_of(binder.name, formula), formula)
    proof placing.one_more(prefix[at..], old formula, inner, formula)
  }

  formula
}

// Quantifies a formula whose own quantifiers are already as far in as they go. The variable's trail
// is found once, since a search at each level would take cubic time.
// allow(may-not-terminate): Each call is on a smaller formula, since a bystander is left out.
fn push(binder: Binder, trail: Trail, take formula: Formula) -> Formula {
  proved require is_narrow(formula), is_trail_of(formula, binder.name, trail)
  claim is_narrow(result) and frees_the_same(result, binder, old formula)
  claim if result is :junction(connective, _) {
    is_junction(old formula, connective) and can_move(binder, [], old formula)
  }

  claim if old formula is :junction(connective, parts)
      and connective != binder.quantifier.connective
      and can_move(binder, [], old formula) {
    keeps_spread(result, binder, connective, parts)
  }

  claim are_equivalent(result, :quantified([binder], old formula))
  claim adds_no_name(result, :quantified([binder], old formula))

  if trail is :unused {
    // Over an empty domain, even a quantifier that binds nothing would matter.
    proof narrowing.dropping(binder, formula)
    return formula
  }

  match take formula {
    :junction(connective, parts) if connective == binder.quantifier.connective => {
      var pushed = List<Formula>()
      spec all = parts
      for done, part in take parts {
        invariant pushed.size == done and every at in 0..done {
          is_narrow(pushed[at])
            and not is_junction(pushed[at], connective)
            and frees_the_same(pushed[at], binder, all[at])
        }

        pushed.push(push(binder, trail.in_part(done), part))
      }

      proof narrowing.distributing(binder, all, pushed)
      :junction(connective, pushed)
    }
    :junction(connective, parts) if has_bystander(trail, parts) => {
      push_past_bystanders(binder, trail, connective, parts)
    }
    :quantified(prefix, body) if is_worth_passing(binder, trail, prefix, body) => {
      spec original = body
      pushed = push(binder, trail, body)
      proof narrowing.passing(binder, prefix, original, pushed)
      :quantified(prefix, pushed)
    }
    other => quantify([binder], other)
  }
}

// A bystander is a part that doesn't use the variable.
fn has_bystander(trail: Trail, parts: [Formula]) -> Bool {
  claim result == any at in 0..parts.size { trail.in_part(at) is :unused }

  for at in 0..parts.size {
    if trail.in_part(at) is :unused { return true }
  }

  false
}

// Quantifiers of one kind can swap places, but only do if that lets the outer one go further.
fn is_worth_passing(binder: Binder, trail: Trail, prefix: [Binder], body: Formula) -> Bool {
  prefix.all(inner => inner.quantifier == binder.quantifier)
    and body is :junction(_, parts)
    and has_bystander(trail, parts)
}

// Gathers the parts that use the variable under its quantifier, where the first of them stood.
fn push_past_bystanders(
  binder: Binder,
  trail: Trail,
  connective: Connective,
  take parts: List<Formula>,
) -> Formula {
  spec whole = Formula.junction(connective, old parts)
  proved require is_narrow(whole),
    is_free_in(binder.name, whole),
    connective != binder.quantifier.connective
  proved require is_trail_of(whole, binder.name, trail)
  proved require any part in parts { not is_free_in(binder.name, part) }
  claim is_narrow(result) and frees_the_same(result, binder, whole)
  claim keeps_spread(result, binder, connective, old parts)
  claim are_equivalent(result, :quantified([binder], :junction(connective, old parts)))
  claim adds_no_name(result, :quantified([binder], :junction(connective, old parts)))

  spec all = parts
  var users = List<Formula>(), before = List<Formula>(), after = List<Formula>()
  for at, part in take parts {
    invariant if users.is_empty() {
      before.size == at and every each in 0..at { not is_free_in(binder.name, all[each]) }
    } else {
      before.size < at and users[0] == all[before.size]
    }

    invariant every user in users { all.has(user) and is_free_in(binder.name, user) }
    invariant every each in before { all.has(each) and not is_free_in(binder.name, each) }
    invariant every each in after { all.has(each) and not is_free_in(binder.name, each) }
    invariant every each in all[..at] { users.has(each) or before.has(each) or after.has(each) }

    if trail.in_part(at) is :used(_) {
      users.push(part)
    } else if users.is_empty() {
      before.push(part)
    } else {
      after.push(part)
    }
  }

  spec grouped = users
  spec bystanders = Formula.junction(connective, before + after)
  proof if grouped is [only] {
    prefixes.same_body([binder], only, :junction(connective, grouped))
  }

  // The quantifier can go into a lone user, but can't split over several.
  gathered: Formula = if users.size == 1 {
    push(binder, trail.in_part(before.size), users.remove(0))
  } else {
    // These steps keep the search for this proof short.
    prove is_narrow(:junction(connective, users))
    prove not users.is_empty() and is_free_in(binder.name, users[0])
    prove is_narrow(:quantified([binder], :junction(connective, users)))
    :quantified([binder], :junction(connective, users))
  }

  spec middle = gathered
  rebuilt = Formula.junction(connective, before + [gathered] + after)
  proof narrowing.gathering(
    binder,
    connective,
    whole,
    :junction(connective, grouped),
    bystanders,
    middle,
    rebuilt,
  )
  rebuilt
}
