// What a formula means. The claims are stated in these terms, and none of this is ever run.

import ./syntax { Binder, Connective, Domains, Formula, Term }

// Any choice of domains, functions and predicates, over elements that are numbered by an Int. The
// lists can be of any size. A sort that isn't in `domains` has `other_domain`.
pub spec data World {
  domains: SpecMap<Text, List<Int>>,
  other_domain: List<Int>,
  results: List<Result>,
  facts: List<Call>,
}

pub spec data Call { name: Text, arguments: List<Int> }
pub spec data Result { call: Call, element: Int }

pub spec fn World.domain(self, sort: Text) -> [Int] { @domains.get(sort) else @other_domain }

pub spec fn World.is_member(self, sort: Text, element: Int) -> Bool {
  opaque
  @domain(sort).has(element)
}

pub spec fn World.function(self, name: Text, arguments: [Int]) -> Int {
  opaque
  @results.first_where(row => row.call == Call { name, arguments })?.element else 0
}

pub spec fn World.predicate(self, name: Text, arguments: [Int]) -> Bool {
  opaque
  @facts.has(Call { name, arguments })
}

// The element that each constant, and each variable in scope, stands for.
pub type Values = SpecMap<Text, Int>

pub spec fn value_of(name: Text, values: Values) -> Int { values.get(name) else 0 }

pub spec fn evaluate(term: Term, world: World, values: Values) -> Int {
  if term.arguments.is_empty() { return value_of(term.name, values) }
  world.function(term.name, term.arguments.map(each => evaluate(each, world, values)))
}

pub spec fn holds(formula: Formula, world: World, values: Values) -> Bool {
  match formula {
    :atom(name, arguments) =>
      world.predicate(name, arguments.map(each => evaluate(each, world, values)))
    :negation(inner) => not holds(inner, world, values)
    :junction(:all, parts) => every part in parts { holds(part, world, values) }
    :junction(:any, parts) => any part in parts { holds(part, world, values) }
    :implies(left, right) => not holds(left, world, values) or holds(right, world, values)
    :iff(left, right) => holds(left, world, values) == holds(right, world, values)
    :quantified(prefix, body) => holds_under(prefix, body, world, values)
  }
}

pub spec fn holds_under(prefix: [Binder], body: Formula, world: World, values: Values) -> Bool {
  first = prefix.first() else return holds(body, world, values)
  match first.quantifier {
    :for_all => every element: Int {
      if world.is_member(first.sort, element) {
        holds_under(prefix[1..], body, world, values.with_entry(first.name, element))
      }
    }
    :exists => any element: Int {
      world.is_member(first.sort, element)
        and holds_under(prefix[1..], body, world, values.with_entry(first.name, element))
    }
  }
}

// True in just the same cases, even where a domain is empty.
pub spec fn always_agree(a: Formula, b: Formula) -> Bool {
  every world: World { agree_in(world, a, b) }
}

pub spec fn agree_in(world: World, a: Formula, b: Formula) -> Bool {
  every values: Values { holds(a, world, values) == holds(b, world, values) }
}

pub spec fn has_no_empty_domain(world: World) -> Bool {
  every sort: Text {
    any element: Int { world.is_member(sort, element) }
  }
}

// True in just the same cases, as long as no domain is empty.
pub spec fn are_equivalent(a: Formula, b: Formula) -> Bool {
  every world: World {
    if has_no_empty_domain(world) { agree_in(world, a, b) }
  }
}

pub spec fn is_in_term(name: Text, term: Term) -> Bool {
  if term.arguments.is_empty() { return term.name == name }
  any argument in term.arguments { is_in_term(name, argument) }
}

pub spec fn binds(prefix: [Binder], name: Text) -> Bool {
  any binder in prefix { binder.name == name }
}

pub spec fn is_free_in(name: Text, formula: Formula) -> Bool {
  match formula {
    :atom(_, arguments) => any argument in arguments { is_in_term(name, argument) }
    :negation(inner) => is_free_in(name, inner)
    :junction(_, parts) => any part in parts { is_free_in(name, part) }
    :implies(left, right) | :iff(left, right) => is_free_in(name, left) or is_free_in(name, right)
    :quantified(prefix, body) => not binds(prefix, name) and is_free_in(name, body)
  }
}

pub spec fn term_mentions(term: Term, name: Text) -> Bool {
  term.name == name or any argument in term.arguments { term_mentions(argument, name) }
}

pub spec fn prefix_mentions(prefix: [Binder], name: Text) -> Bool {
  any binder in prefix {
    binder.name == name or (binder.sort == name and not name.is_empty())
  }
}

// Says whether a formula has a predicate, a function, a constant, a variable or a sort of this
// name.
pub spec fn mentions(formula: Formula, name: Text) -> Bool {
  match formula {
    :atom(predicate, arguments) => predicate == name
      or any argument in arguments { term_mentions(argument, name) }
    :negation(inner) => mentions(inner, name)
    :junction(_, parts) => any part in parts { mentions(part, name) }
    :implies(left, right) | :iff(left, right) => mentions(left, name) or mentions(right, name)
    :quantified(prefix, body) => prefix_mentions(prefix, name) or mentions(body, name)
  }
}

pub spec fn term_applies(term: Term, name: Text) -> Bool {
  (term.name == name and not term.arguments.is_empty())
    or any argument in term.arguments { term_applies(argument, name) }
}

// Says whether a formula has a predicate or a function of this name.
pub spec fn applies(formula: Formula, name: Text) -> Bool {
  match formula {
    :atom(predicate, arguments) => predicate == name
      or any argument in arguments { term_applies(argument, name) }
    :negation(inner) | :quantified(_, inner) => applies(inner, name)
    :junction(_, parts) => any part in parts { applies(part, name) }
    :implies(left, right) | :iff(left, right) => applies(left, name) or applies(right, name)
  }
}

// A formula's symbols are the names of its predicates, functions and constants.
pub spec fn has_symbol(formula: Formula, name: Text) -> Bool {
  applies(formula, name) or is_free_in(name, formula)
}

// Says that a rewritten formula has no name that the original lacks.
pub spec fn adds_no_name(rewritten: Formula, formula: Formula) -> Bool {
  every name: Text {
    if mentions(rewritten, name) { mentions(formula, name) }
  }
}

pub spec fn is_subterm(part: Term, term: Term) -> Bool {
  claim if result { term_mentions(term, part.name) }

  part == term or any argument in term.arguments { is_subterm(part, argument) }
}

pub spec fn has_term(formula: Formula, term: Term) -> Bool {
  claim if result { mentions(formula, term.name) }

  match formula {
    :atom(_, arguments) => any argument in arguments { is_subterm(term, argument) }
    :negation(inner) | :quantified(_, inner) => has_term(inner, term)
    :junction(_, parts) => any part in parts { has_term(part, term) }
    :implies(left, right) | :iff(left, right) => has_term(left, term) or has_term(right, term)
  }
}

// Says whether a name is in some term that `binder` doesn't enclose.
pub spec fn is_outside(name: Text, formula: Formula, binder: Binder) -> Bool {
  claim if result { mentions(formula, name) }

  match formula {
    :atom(_, arguments) => any argument in arguments { term_mentions(argument, name) }
    :negation(inner) => is_outside(name, inner, binder)
    :junction(_, parts) => any part in parts { is_outside(name, part, binder) }
    :implies(left, right) | :iff(left, right) =>
      is_outside(name, left, binder) or is_outside(name, right, binder)
    :quantified(prefix, body) => not prefix.has(binder) and is_outside(name, body, binder)
  }
}

// Says that `a` has no term that `b` lacks, and none that has left a quantifier.
pub spec fn has_terms_of(a: Formula, b: Formula) -> Bool {
  (every term: Term {
    if has_term(a, term) { has_term(b, term) }
  })
    and every name: Text {
      every binder: Binder {
        if is_outside(name, a, binder) { is_outside(name, b, binder) }
      }
    }
}

pub spec fn has_binder(formula: Formula, binder: Binder) -> Bool {
  claim if result {
    mentions(formula, binder.name) and (binder.sort.is_empty() or mentions(formula, binder.sort))
  }

  match formula {
    :atom(_, _) => false
    :negation(inner) => has_binder(inner, binder)
    :junction(_, parts) => any part in parts { has_binder(part, binder) }
    :implies(left, right) | :iff(left, right) =>
      has_binder(left, binder) or has_binder(right, binder)
    :quantified(prefix, body) => prefix.has(binder) or has_binder(body, binder)
  }
}

pub spec fn is_quantifier_free(formula: Formula) -> Bool {
  claim result == every binder: Binder { not has_binder(formula, binder) }

  match formula {
    :atom(_, _) => true
    :negation(inner) => is_quantifier_free(inner)
    :junction(_, parts) => every part in parts { is_quantifier_free(part) }
    :implies(left, right) | :iff(left, right) =>
      is_quantifier_free(left) and is_quantifier_free(right)
    :quantified(prefix, body) => prefix.is_empty() and is_quantifier_free(body)
  }
}

pub spec fn term_size(term: Term) -> Int {
  claim result >= 1

  1 + term.arguments.sum(argument => term_size(argument))
}

// Counts each use of a predicate, a function, a constant or a variable, each variable of a
// quantifier, and each `not`, `true` and `false`.
pub spec fn size_of(formula: Formula) -> Int {
  claim result >= 1

  match formula {
    :atom(_, arguments) => 1 + arguments.sum(argument => term_size(argument))
    :negation(inner) => 1 + size_of(inner)
    :junction(_, parts) => if parts.is_empty() { 1 } else { parts.sum(part => size_of(part)) }
    :implies(left, right) | :iff(left, right) => size_of(left) + size_of(right)
    :quantified(prefix, body) => prefix.size + size_of(body)
  }
}

pub spec fn is_prenex(formula: Formula) -> Bool {
  is_quantifier_free(if formula is :quantified(_, matrix) { matrix } else { formula })
}

// Says that no quantifier is under a negation, an implication or an iff, so each means what it
// says.
pub spec fn has_plain_quantifiers(formula: Formula) -> Bool {
  match formula {
    :junction(_, parts) => every part in parts { has_plain_quantifiers(part) }
    :quantified(_, body) => has_plain_quantifiers(body)
    :atom(_, _) | :negation(_) | :implies(_, _) | :iff(_, _) => is_quantifier_free(formula)
  }
}

pub spec fn is_universal(formula: Formula) -> Bool {
  has_plain_quantifiers(formula) and every binder: Binder {
    if has_binder(formula, binder) { binder.quantifier == :for_all }
  }
}

// Says that a formula has no implications, and negates only atoms.
pub spec fn is_normal(formula: Formula) -> Bool {
  match formula {
    :atom(_, _) => true
    :negation(inner) => inner is :atom(_, _)
    :junction(_, parts) => every part in parts { is_normal(part) }
    :implies(_, _) => false
    :iff(left, right) => is_normal(left) and is_normal(right)
    :quantified(_, body) => is_normal(body)
  }
}

pub spec fn is_junction(formula: Formula, connective: Connective) -> Bool {
  formula is :junction(kind, _) and kind == connective
}

// Says whether a binder could be dropped, or could pass the rest of its prefix and then either
// split over the body or leave a part of it behind.
pub spec fn can_move(binder: Binder, rest: [Binder], body: Formula) -> Bool {
  if binds(rest, binder.name) or not is_free_in(binder.name, body) { return true }
  if any inner in rest { inner.quantifier != binder.quantifier } { return false }

  :junction(connective, parts) = body else return false
  (connective == :all) == (binder.quantifier == :for_all)
    or any part in parts { not is_free_in(binder.name, part) }
}

// Says that no quantifier could go further in, short of entering an iff. Nor is a move hidden by
// the formula's shape: it's normal, and its junctions and prefixes are merged where they touch.
pub spec fn is_narrow(formula: Formula) -> Bool {
  claim if result { is_normal(formula) }

  match formula {
    :atom(_, _) | :negation(_) | :implies(_, _) => is_normal(formula)
    :junction(connective, parts) => parts.size != 1
      and every part in parts { is_narrow(part) and not is_junction(part, connective) }
    :iff(left, right) => is_narrow(left) and is_narrow(right)
    :quantified(prefix, body) => not prefix.is_empty()
      and body is not :quantified(_, _)
      and is_narrow(body)
      and every at, binder in prefix { not can_move(binder, prefix[at + 1..], body) }
  }
}

// Says that the constants which are listed for a sort stand for all its members, and nothing else.
pub spec fn are_complete(domains: Domains, world: World, values: Values) -> Bool {
  every sort, listed in domains {
    every element: Int {
      world.is_member(sort, element) == any name in listed { value_of(name, values) == element }
    }
  }
}

// True in just the same cases, as long as the lists are complete.
pub spec fn agree_over(domains: Domains, a: Formula, b: Formula) -> Bool {
  every world: World {
    every values: Values {
      if are_complete(domains, world, values) { holds(a, world, values) == holds(b, world, values) }
    }
  }
}

pub spec fn is_value(name: Text, domains: Domains) -> Bool {
  any _, listed in domains { listed.has(name) }
}

// Says whether each quantifier's sort has a list.
pub spec fn is_all_listed(formula: Formula, domains: Domains) -> Bool {
  every binder: Binder {
    if has_binder(formula, binder) { domains.has(binder.sort) }
  }
}

// Says whether no quantifier's sort has a list.
pub spec fn is_none_listed(formula: Formula, domains: Domains) -> Bool {
  every binder: Binder {
    if has_binder(formula, binder) { not domains.has(binder.sort) }
  }
}
