// Pulls quantifiers to the front.

import ./names { Supply }
import ./normal { normalize }
import ./occurrences { free_names }
import ./substitution { Scope, rename_apart, substitute }
import ./syntax { Binder, Formula, Quantifier, join, quantify }

// The quantifiers that came out of some formulas, and what's left of each of those.
data Pulled { prefix: List<Binder>, matrices: List<Formula> }

pub fn pull_out(formula: Formula, edit supply: Supply) -> Formula {
  claim supply.follows(old supply)

  normal = normalize(formula, :split)
  var seen = free_names(normal)
  (prefix, matrix) = pull(normal, :exists, Scope(), edit seen, edit supply)
  quantify(prefix, matrix)
}

// Returns a normal form's prefix and matrix. `enclosing` is the kind of quantifier just outside it.
fn pull(
  formula: Formula,
  enclosing: Quantifier,
  scope: Scope,
  edit seen: Set<Text>,
  edit supply: Supply,
) -> (List<Binder>, Formula) {
  claim supply.follows(old supply)

  match formula {
    :junction(connective, parts) => {
      Pulled { prefix, matrices } = pull_parts(parts, enclosing, scope, edit seen, edit supply)
      (prefix, join(connective, matrices))
    }
    :quantified(prefix, body) => {
      var inner_scope = copy scope, outer = List<Binder>()
      for binder in prefix {
        outer.push(rename_apart(binder, edit inner_scope, edit seen, edit supply))
      }

      innermost = prefix.last()?.quantifier else enclosing
      (inner, matrix) = pull(body, innermost, inner_scope, edit seen, edit supply)
      (outer + inner, matrix)
    }
    :atom(_, _) | :negation(_) | :implies(_, _) | :iff(_, _) => ([], substitute(formula, scope))
  }
}

// Works by halves, since merging each part's prefix into one long one would take quadratic time.
fn pull_parts(
  parts: [Formula],
  enclosing: Quantifier,
  scope: Scope,
  edit seen: Set<Text>,
  edit supply: Supply,
) -> Pulled {
  claim supply.follows(old supply)

  if parts.is_empty() { return Pulled { prefix: [], matrices: [] } }
  if parts is [only] {
    (prefix, matrix) = pull(only, enclosing, scope, edit seen, edit supply)
    return Pulled { prefix, matrices: [matrix] }
  }

  middle = parts.size / 2
  left = pull_parts(parts[..middle], enclosing, scope, edit seen, edit supply)
  right = pull_parts(parts[middle..], enclosing, scope, edit seen, edit supply)
  Pulled {
    prefix: interleave(left.prefix, right.prefix, enclosing),
    matrices: left.matrices + right.matrices,
  }
}

// Merges two prefixes, and keeps the order of each. It stays with one kind of quantifier for as
// long as it can, beginning with `first`, so that the kinds alternate as seldom as possible.
fn interleave(left: [Binder], right: [Binder], first: Quantifier) -> List<Binder> {
  var merged = List<Binder>(), kind = first, left_done = 0, right_done = 0
  while left_done < left.size and right_done < right.size {
    next_left = left[left_done]
    next_right = right[right_done]
    if next_left.quantifier != kind and next_right.quantifier == kind {
      merged.push(next_right)
      right_done += 1
    } else {
      kind = next_left.quantifier
      merged.push(next_left)
      left_done += 1
    }
  }

  merged.extend(left[left_done..])
  merged.extend(right[right_done..])
  merged
}
