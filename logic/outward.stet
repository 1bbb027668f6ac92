// Pulls quantifiers to the front.

import ../proofs/accounting { binds_nothing_barred, is_accounted_for, is_scope_accounted_for }
import ../proofs/forecasting { matrix_extent, signed_extent, variable_count }
import ../proofs/instances { completes }
import ../proofs/pulling { covers, has_gained, is_interleaving, is_pulled }
import ../proofs/sizing { capped, has_extent, has_only_names }
import ./meaning { are_equivalent, has_plain_quantifiers, is_prenex, is_quantifier_free, size_of }
import ./names { Supply }
import ./normal { normalize }
import ./occurrences { free_names }
import ./scope { Scope }
import ./substitution { rename_apart, substitute }
import ./syntax { Binder, Connective, Formula, Quantifier, join, quantify }

pub fn pull_out(formula: Formula, edit supply: Supply) -> Formula {
  claim are_equivalent(result, formula) and is_prenex(result) and supply.follows(old supply)
  claim is_accounted_for(result, formula, Scope(), old supply, supply)
  claim binds_nothing_barred(result, supply)
  claim capped(size_of(result))
    == capped(signed_extent(formula, true).size() + variable_count(formula))

  normal = normalize(formula, :split)
  scope = Scope()
  var seen = free_names(normal)
  Pulled { prefix, matrix } = pull(normal, :exists, scope, edit seen, edit supply)
  proof pulling.at_the_top(prefix, matrix, normal, scope)
  quantify(prefix, matrix)
}

// The quantifiers that came out of a formula, and what's left of it.
data Pulled { prefix: List<Binder>, matrix: Formula }

spec fn Pulled.formula(self) -> Formula { :quantified(@prefix, @matrix) }

spec fn Pulled.is_from(self, formula: Formula, scope: Scope) -> Bool {
  is_pulled(@prefix, @matrix, formula, scope) and is_quantifier_free(@matrix)
}

spec fn Pulled.has_size_of(self, formula: Formula) -> Bool {
  has_extent(@matrix, matrix_extent(formula)) and @prefix.size == variable_count(formula)
}

// `enclosing` is the kind of quantifier just outside the formula.
fn pull(
  formula: Formula,
  enclosing: Quantifier,
  scope: Scope,
  edit seen: Set<Text>,
  edit supply: Supply,
) -> Pulled {
  proved require has_plain_quantifiers(formula), covers(seen, formula, scope), has_only_names(scope)
  claim result.is_from(formula, scope) and result.has_size_of(formula)
  claim is_accounted_for(result.formula(), formula, scope, old supply, supply)
  claim has_gained(seen, old seen, result.prefix) and supply.follows(old supply)
  claim every binder in result.prefix { not supply.barred.has(binder.name) }

  match formula {
    :junction(connective, parts) =>
      pull_parts(connective, parts, enclosing, scope, edit seen, edit supply)
    :quantified(prefix, body) => pull_prefix(prefix, body, enclosing, scope, edit seen, edit supply)
    :atom(_, _) | :negation(_) | :implies(_, _) | :iff(_, _) => {
      matrix = substitute(formula, scope)
      proof pulling.nothing_to_pull([], matrix, formula, scope)
      proof sizing.filling_in(matrix, formula, scope)
      Pulled { prefix: [], matrix }
    }
  }
}

fn pull_prefix(
  prefix: [Binder],
  body: Formula,
  enclosing: Quantifier,
  scope: Scope,
  edit seen: Set<Text>,
  edit supply: Supply,
) -> Pulled {
  spec whole = Formula.quantified(prefix, body)
  proved require has_plain_quantifiers(body), covers(seen, whole, scope), has_only_names(scope)
  claim result.is_from(whole, scope) and result.has_size_of(whole)
  claim is_accounted_for(result.formula(), whole, scope, old supply, supply)
  claim has_gained(seen, old seen, result.prefix) and supply.follows(old supply)
  claim every binder in result.prefix { not supply.barred.has(binder.name) }

  var inner_scope = copy scope, outer = List<Binder>()
  for done, binder in prefix {
    invariant completes(outer, :quantified(prefix[done..], body), inner_scope, whole, scope)
    invariant has_gained(seen, old seen, outer) and supply.follows(old supply)
    invariant is_accounted_for(:quantified(outer, body), whole, scope, old supply, supply)
    invariant is_scope_accounted_for(inner_scope, whole, scope, old supply, supply)

    spec (earlier, earlier_scope) = (outer, inner_scope)
    outer.push(rename_apart(binder, edit inner_scope, edit seen, edit supply))
    proof instances.one_more(
      earlier,
      outer,
      outer[earlier.size],
      prefix[done..],
      body,
      earlier_scope,
      inner_scope,
      whole,
      scope,
    )
  }

  innermost = prefix.last()?.quantifier else enclosing
  inner = pull(body, innermost, inner_scope, edit seen, edit supply)
  spec (done, pulled) = (outer, inner)
  stacked = outer + inner.prefix
  proof pulling.stacking(
    done, pulled.prefix, stacked, pulled.matrix, body, inner_scope, whole, scope,
  )
  Pulled { prefix: stacked, matrix: inner.matrix }
}

// Works by halves, since merging each part's prefix into one long one would take quadratic time.
fn pull_parts(
  connective: Connective,
  parts: [Formula],
  enclosing: Quantifier,
  scope: Scope,
  edit seen: Set<Text>,
  edit supply: Supply,
) -> Pulled {
  spec whole = Formula.junction(connective, parts)
  proved require has_plain_quantifiers(whole), covers(seen, whole, scope), has_only_names(scope)
  claim result.is_from(whole, scope) and result.has_size_of(whole)
  claim is_accounted_for(result.formula(), whole, scope, old supply, supply)
  claim has_gained(seen, old seen, result.prefix) and supply.follows(old supply)
  claim every binder in result.prefix { not supply.barred.has(binder.name) }

  if parts.is_empty() {
    return Pulled { prefix: [], matrix: :junction(connective, []) }
  }

  if parts is [only] { return pull(only, enclosing, scope, edit seen, edit supply) }

  middle = parts.size / 2
  left = pull_parts(connective, parts[..middle], enclosing, scope, edit seen, edit supply)
  right = pull_parts(connective, parts[middle..], enclosing, scope, edit seen, edit supply)
  spec (a, b) = (left, right)
  prefix = interleave(left.prefix, right.prefix, enclosing)
  spec extents = [
    matrix_extent(:junction(connective, parts[..middle])),
    matrix_extent(:junction(connective, parts[middle..])),
  ]
  proof {
    forecasting.halving(connective, parts.map(part => matrix_extent(part)), middle)
    sizing.of_two(connective, extents[0], extents[1])
    sizing.joining(connective, [a.matrix, b.matrix], extents)
  }

  matrix = join(connective, [left.matrix, right.matrix])
  proof pulling.joining(
    connective,
    whole,
    :junction(connective, parts[..middle]),
    :junction(connective, parts[middle..]),
    scope,
    a.prefix,
    a.matrix,
    b.prefix,
    b.matrix,
    prefix,
    matrix,
  )
  Pulled { prefix, matrix }
}

// Merges two prefixes, and keeps the order of each. It stays with one kind of quantifier for as
// long as it can, beginning with `first`, so that the kinds alternate as seldom as possible.
fn interleave(left: [Binder], right: [Binder], first: Quantifier) -> List<Binder> {
  claim is_interleaving(result, left, right) and result.size == left.size + right.size
  claim every binder in result { left.has(binder) or right.has(binder) }

  var merged = List<Binder>(), kind = first, left_done = 0, right_done = 0
  while left_done < left.size or right_done < right.size {
    invariant 0 <= left_done <= left.size and 0 <= right_done <= right.size
    invariant merged.size == left_done + right_done
    invariant is_interleaving(merged, left[..left_done], right[..right_done])

    is_right_next = left_done == left.size
      or (left[left_done].quantifier != kind and right.get(right_done)?.quantifier == kind)
    if is_right_next {
      merged.push(right[right_done])
      right_done += 1
    } else {
      kind = left[left_done].quantifier
      merged.push(left[left_done])
      left_done += 1
    }
  }

  merged
}
