// Pulls quantifiers to the front.

import ./meaning { has_plain_quantifiers, is_prenex, is_quantifier_free }
import ./names { Supply }
import ./normal { normalize }
import ./occurrences { free_names }
import ./substitution { Scope, rename_apart, substitute }
import ./syntax { Binder, Connective, Formula, Quantifier, join, quantify }

pub fn pull_out(formula: Formula, edit supply: Supply) -> Formula {
  claim supply.follows(old supply) and is_prenex(result)

  normal = normalize(formula, :split)
  var seen = free_names(normal)
  Pulled { prefix, matrix } = pull(normal, :exists, Scope(), edit seen, edit supply)
  quantify(prefix, matrix)
}

// The quantifiers that came out of a formula, and what's left of it.
data Pulled { prefix: List<Binder>, matrix: Formula }

// `enclosing` is the kind of quantifier just outside the formula.
fn pull(
  formula: Formula,
  enclosing: Quantifier,
  scope: Scope,
  edit seen: Set<Text>,
  edit supply: Supply,
) -> Pulled {
  proved require has_plain_quantifiers(formula)
  claim supply.follows(old supply) and is_quantifier_free(result.matrix)

  match formula {
    :junction(connective, parts) =>
      pull_parts(connective, parts, enclosing, scope, edit seen, edit supply)
    :quantified(prefix, body) => {
      var inner_scope = copy scope, outer = List<Binder>()
      for binder in prefix {
        outer.push(rename_apart(binder, edit inner_scope, edit seen, edit supply))
      }

      innermost = prefix.last()?.quantifier else enclosing
      inner = pull(body, innermost, inner_scope, edit seen, edit supply)
      Pulled { prefix: outer + inner.prefix, matrix: inner.matrix }
    }
    :atom(_, _) | :negation(_) | :implies(_, _) | :iff(_, _) => Pulled {
      prefix: [],
      matrix: substitute(formula, scope),
    }
  }
}

// Works by halves, since merging each part's prefix into one long one would take quadratic time.
fn pull_parts(
  connective: Connective,
  parts: [Formula],
  enclosing: Quantifier,
  scope: Scope,
  edit seen: Set<Text>,
  edit supply: Supply,
) -> Pulled {
  proved require every part in parts { has_plain_quantifiers(part) }
  claim supply.follows(old supply) and is_quantifier_free(result.matrix)

  if parts.is_empty() {
    return Pulled { prefix: [], matrix: :junction(connective, []) }
  }

  if parts is [only] { return pull(only, enclosing, scope, edit seen, edit supply) }

  middle = parts.size / 2
  left = pull_parts(connective, parts[..middle], enclosing, scope, edit seen, edit supply)
  right = pull_parts(connective, parts[middle..], enclosing, scope, edit seen, edit supply)
  Pulled {
    prefix: interleave(left.prefix, right.prefix, enclosing),
    matrix: join(connective, [left.matrix, right.matrix]),
  }
}

// Merges two prefixes, and keeps the order of each. It stays with one kind of quantifier for as
// long as it can, beginning with `first`, so that the kinds alternate as seldom as possible.
fn interleave(left: [Binder], right: [Binder], first: Quantifier) -> List<Binder> {
  var merged = List<Binder>(), kind = first, left_done = 0, right_done = 0
  while left_done < left.size and right_done < right.size {
    next_left = left[left_done]
    next_right = right[right_done]
    if next_left.quantifier != kind and next_right.quantifier == kind {
      merged.push(next_right)
      right_done += 1
    } else {
      kind = next_left.quantifier
      merged.push(next_left)
      left_done += 1
    }
  }

  merged.extend(left[left_done..])
  merged.extend(right[right_done..])
  merged
}
