// The laws by which an extent follows a formula as it's built.

import ../logic/extent { Extent }
import ../logic/meaning { size_of, term_size }
import ../logic/scope { Scope }
import ../logic/syntax { Connective, Formula, Term }
import ./filling { is_filled_in, is_term_filled_in }
import ./instances { image }

pub spec fn capped(size: Int) -> Int { max(0, min(size, Int.max_value())) }

pub spec fn extent_of(formula: Formula) -> Extent {
  if formula is :junction(connective, []) {
    :truth(connective)
  } else {
    :other(capped(size_of(formula)))
  }
}

// A junction of one part has no extent, since that part could be a truth value in disguise.
pub spec fn has_extent(formula: Formula, extent: Extent) -> Bool {
  formula is not :junction(_, [_]) and extent_of(formula) == extent
}

pub spec fn junction_extent(connective: Connective, extents: [Extent]) -> Extent {
  last = extents.last() else return :truth(connective)
  junction_extent(connective, extents[..extents.size - 1]).joined(connective, last)
}

pub proof fn of_two(connective: Connective, first: Extent, second: Extent) {
  claim junction_extent(connective, [first, second]) == first.joined(connective, second)
}

// Lists the members of a junction, once its parts of the same kind are spliced in.
pub spec fn spliced(connective: Connective, parts: [Formula]) -> [Formula] {
  last = parts.last() else return []
  earlier = spliced(connective, parts[..parts.size - 1])
  if last is :junction(inner, members) and inner == connective {
    earlier + members
  } else {
    earlier + [last]
  }
}

pub spec fn is_join(joined: Formula, connective: Connective, parts: [Formula]) -> Bool {
  flat = spliced(connective, parts)
  if flat is [only] {
    joined == only
  } else {
    joined is :junction(kind, members) and kind == connective and members == flat
  }
}

pub spec fn have_extents(parts: [Formula], extents: [Extent]) -> Bool {
  parts.size == extents.size and every at in 0..parts.size { has_extent(parts[at], extents[at]) }
}

proof fn at_least_one_each(parts: [Formula]) {
  claim parts.sum(part => size_of(part)) >= parts.size
}

proof fn splicing(connective: Connective, parts: [Formula], extents: [Extent]) {
  require have_extents(parts, extents)

  spec (flat, extent) = (spliced(connective, parts), junction_extent(connective, extents))
  claim if flat.is_empty() { extent == :truth(connective) }
  claim if flat.size == 1 { has_extent(flat[0], extent) and extent != :truth(connective) }
  claim if flat.size > 1 { extent == :other(capped(flat.sum(part => size_of(part)))) }

  if parts.last() is some(last) {
    splicing(connective, parts[..parts.size - 1], extents[..parts.size - 1])
    at_least_one_each(spliced(connective, parts[..parts.size - 1]))
  }
}

pub proof fn joining(connective: Connective, parts: [Formula], extents: [Extent]) {
  require have_extents(parts, extents)
  claim every joined: Formula {
    if is_join(joined, connective, parts) {
      has_extent(joined, junction_extent(connective, extents))
    }
  }

  splicing(connective, parts, extents)
}

proof fn all_alike(connective: Connective, extents: [Extent], extent: Extent) {
  require extents.size <= Size.max_items(),
    extent.size() >= 1,
    every each in extents { each == extent }
  claim junction_extent(connective, extents) == extent.repeated(connective, extents.size)

  if not extents.is_empty() { all_alike(connective, extents[..extents.size - 1], extent) }
}

pub proof fn repeating(connective: Connective, parts: [Formula], extent: Extent) {
  require 1 <= parts.size <= Size.max_items(), every part in parts { has_extent(part, extent) }
  claim every joined: Formula {
    if is_join(joined, connective, parts) {
      has_extent(joined, extent.repeated(connective, parts.size))
    }
  }

  joining(connective, parts, parts.map(_ => extent))
  all_alike(connective, parts.map(_ => extent), extent)
}

// Says that no variable becomes anything but a name.
pub spec fn has_only_names(scope: Scope) -> Bool {
  every name: Text { image(name, scope).arguments.is_empty() }
}

proof fn same_term_sizes(filled: [Term], terms: [Term], scope: Scope) {
  require has_only_names(scope), filled.size == terms.size
  require every at in 0..terms.size { is_term_filled_in(filled[at], terms[at], scope) }
  claim filled.sum(term => term_size(term)) == terms.sum(term => term_size(term))

  if terms.last() is some(last) {
    end = terms.size - 1
    same_term_sizes(filled[..end], terms[..end], scope)
    if not last.arguments.is_empty() {
      same_term_sizes(filled[end].arguments, last.arguments, scope)
    }
  }
}

pub proof fn filling_in(filled: Formula, formula: Formula, scope: Scope) {
  require has_only_names(scope), is_filled_in(filled, formula, scope)
  claim size_of(filled) == size_of(formula)

  if formula is :atom(_, terms) and filled is :atom(_, new) { same_term_sizes(new, terms, scope) }
  if formula is :negation(inner) and filled is :negation(new) { filling_in(new, inner, scope) }
  if formula is :junction(_, parts) and filled is :junction(_, new) {
    prove every at in 0..parts.size { size_of(new[at]) == size_of(parts[at]) } by {
      filling_in(new[at], parts[at], scope)
    }
  }

  if formula is :implies(left, right) | :iff(left, right)
      and filled is :implies(a, b) | :iff(a, b) {
    filling_in(a, left, scope)
    filling_in(b, right, scope)
  }

  if formula is :quantified(_, body) { filling_in(filled, body, scope) }
}
