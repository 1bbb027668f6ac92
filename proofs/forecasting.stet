// The size of a prenex form. Both `forecast` and the two steps that build one, normalizing and
// pulling out, are proved to agree with these definitions.

import ../logic/extent { Extent }
import ../logic/meaning { is_quantifier_free }
import ../logic/normal { signed }
import ../logic/syntax { Connective, Formula }
import ./sizing { extent_of, has_extent, have_extents, is_join, junction_extent, spliced }

// Counts a formula's variables, once each iff that holds any is split.
pub spec fn variable_count(formula: Formula) -> Int {
  claim result >= 0 and (result == 0) == is_quantifier_free(formula)

  match formula {
    :atom(_, _) => 0
    :negation(inner) => variable_count(inner)
    :junction(_, parts) => parts.sum(part => variable_count(part))
    :implies(left, right) => variable_count(left) + variable_count(right)
    :iff(left, right) => 2 * (variable_count(left) + variable_count(right))
    :quantified(prefix, body) => prefix.size + variable_count(body)
  }
}

// The extent of the matrix that a formula will have, or its negation if `sign` is false.
pub spec fn signed_extent(formula: Formula, sign: Bool) -> Extent {
  match formula {
    :atom(_, _) => if sign { extent_of(formula) } else { extent_of(formula).plus(1) }
    :negation(inner) => signed_extent(inner, not sign)
    :junction(connective, parts) =>
      junction_extent(signed(connective, sign), parts.map(part => signed_extent(part, sign)))
    :implies(left, right) =>
      signed_extent(left, not sign).joined(signed(:any, sign), signed_extent(right, sign))
    :iff(left, right) if is_quantifier_free(formula) =>
      signed_extent(left, true).plus(signed_extent(right, sign).size())
    :iff(left, right) => {
      forward = signed_extent(left, false).joined(:any, signed_extent(right, sign))
      backward = signed_extent(left, true).joined(:any, signed_extent(right, not sign))
      forward.joined(:all, backward)
    }
    :quantified(_, body) => signed_extent(body, sign)
  }
}

// The extent of what's left of a normal form once its quantifiers are pulled out.
pub spec fn matrix_extent(normal: Formula) -> Extent {
  match normal {
    :junction(connective, parts) =>
      junction_extent(connective, parts.map(part => matrix_extent(part)))
    :quantified(_, body) => matrix_extent(body)
    :atom(_, _) | :negation(_) | :implies(_, _) | :iff(_, _) => extent_of(normal)
  }
}

// Says that a normal form has the matrix and the variables that were forecast for its formula.
pub spec fn is_as_forecast(normal: Formula, formula: Formula, sign: Bool) -> Bool {
  matrix_extent(normal) == signed_extent(formula, sign)
    and variable_count(normal) == variable_count(formula)
    and (has_extent(normal, signed_extent(formula, sign)) or not is_quantifier_free(formula))
}

pub proof fn halving(connective: Connective, extents: [Extent], middle: Int) {
  require 0 <= middle <= extents.size
  claim junction_extent(connective, extents)
    == junction_extent(connective, extents[..middle])
      .joined(connective, junction_extent(connective, extents[middle..]))

  if middle < extents.size { halving(connective, extents[..extents.size - 1], middle) }
}

proof fn splicing(connective: Connective, parts: [Formula]) {
  spec flat = spliced(connective, parts)
  claim junction_extent(connective, flat.map(part => matrix_extent(part)))
    == junction_extent(connective, parts.map(part => matrix_extent(part)))
  claim flat.sum(part => variable_count(part)) == parts.sum(part => variable_count(part))

  if not parts.is_empty() {
    earlier = parts[..parts.size - 1]
    splicing(connective, earlier)
    halving(connective, flat.map(part => matrix_extent(part)), spliced(connective, earlier).size)
  }
}

// Joining some normal forms changes neither the matrix nor the variables that they have together.
pub proof fn joining(connective: Connective, parts: [Formula], extents: [Extent]) {
  require parts.size == extents.size,
    every at in 0..parts.size { matrix_extent(parts[at]) == extents[at] }
  claim every joined: Formula {
    if is_join(joined, connective, parts) {
      matrix_extent(joined) == junction_extent(connective, extents)
        and variable_count(joined) == parts.sum(part => variable_count(part))
        and (has_extent(joined, junction_extent(connective, extents))
          or not have_extents(parts, extents))
    }
  }

  splicing(connective, parts)
  prove parts.map(part => matrix_extent(part)) == extents
  if have_extents(parts, extents) { sizing.joining(connective, parts, extents) }
}

// The same for two, which is how an arrow is written.
pub proof fn pairing(connective: Connective, a: Formula, b: Formula) {
  spec (first, second) = (matrix_extent(a), matrix_extent(b))
  claim every joined: Formula {
    if is_join(joined, connective, [a, b]) {
      matrix_extent(joined) == first.joined(connective, second)
        and variable_count(joined) == variable_count(a) + variable_count(b)
        and (has_extent(joined, first.joined(connective, second))
          or not (has_extent(a, first) and has_extent(b, second)))
    }
  }

  joining(connective, [a, b], [first, second])
}
