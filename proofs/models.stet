// A formula's truth depends only on the functions that it mentions.

import ../logic/meaning {
  Call, Values, evaluate, has_no_empty_domain, holds, holds_under, is_free_in, mentions,
  term_mentions, value_of,
}
import ../logic/names { Introduced }
import ../logic/syntax { Binder, Formula, Term }
import ../logic/witness_meaning { Model, is_witness }
import ./free_names { free_is_mentioned, same_truth }

pub proof fn same_members(a: Model, b: Model) {
  require a.has_ground_of(b)
  claim every sort: Text {
    every element: Int {
      a.world.is_member(sort, element) == b.world.is_member(sort, element)
    }
  }

  claim has_no_empty_domain(a.world) == has_no_empty_domain(b.world)
}

pub proof fn same_answer(name: Text, arguments: [Int], table: [Introduced], a: Model, b: Model) {
  require a.differs_only_in(table, b), not is_witness(name, table)
  claim value_of(name, a.values) == value_of(name, b.values)
  claim arguments.is_empty()
    or a.world.function(name, arguments) == b.world.function(name, arguments)

  prove a.answer(Call { name, arguments: [] }) == b.answer(Call { name, arguments: [] })
}

pub proof fn same_element(term: Term, values: Values, table: [Introduced], a: Model, b: Model) {
  require a.differs_only_in(table, b)
  require every name: Text {
    if term_mentions(term, name) { not is_witness(name, table) }
  }

  claim evaluate(term, a.world, values) == evaluate(term, b.world, values)

  prove every each in term.arguments {
    evaluate(each, a.world, values) == evaluate(each, b.world, values)
  } by {
    same_element(each, values, table, a, b)
  }
}

pub spec fn has_no_witness(formula: Formula, table: [Introduced]) -> Bool {
  every name: Text {
    if mentions(formula, name) { not is_witness(name, table) }
  }
}

pub proof fn same_truth_at(
  formula: Formula,
  values: Values,
  table: [Introduced],
  a: Model,
  b: Model,
) {
  require a.differs_only_in(table, b), has_no_witness(formula, table)
  claim holds(formula, a.world, values) == holds(formula, b.world, values)

  if formula is :atom(_, arguments) {
    prove every each in arguments {
      evaluate(each, a.world, values) == evaluate(each, b.world, values)
    } by {
      same_element(each, values, table, a, b)
    }
  }

  if formula is :negation(inner) { same_truth_at(inner, values, table, a, b) }
  if formula is :junction(_, parts) {
    prove every part in parts { holds(part, a.world, values) == holds(part, b.world, values) } by {
      same_truth_at(part, values, table, a, b)
    }
  }

  if formula is :implies(left, right) | :iff(left, right) {
    same_truth_at(left, values, table, a, b)
    same_truth_at(right, values, table, a, b)
  }

  if formula is :quantified(prefix, body) { same_truth_under(prefix, body, values, table, a, b) }
}

proof fn same_truth_under(
  prefix: [Binder],
  body: Formula,
  values: Values,
  table: [Introduced],
  a: Model,
  b: Model,
) {
  require a.differs_only_in(table, b), has_no_witness(body, table)
  claim holds_under(prefix, body, a.world, values) == holds_under(prefix, body, b.world, values)

  if prefix.first() is some(first) {
    prove every element: Int {
      next = values.with_entry(first.name, element)
      holds_under(prefix[1..], body, a.world, next) == holds_under(prefix[1..], body, b.world, next)
    } by {
      same_truth_under(prefix[1..], body, values.with_entry(first.name, element), table, a, b)
    }
  } else {
    same_truth_at(body, values, table, a, b)
  }
}

// Changing witnesses that a formula doesn't mention changes nothing.
pub proof fn ignores_witnesses(formula: Formula, table: [Introduced], a: Model, b: Model) {
  require a.differs_only_in(table, b), has_no_witness(formula, table)
  claim a.satisfies(formula) == b.satisfies(formula)

  same_truth_at(formula, a.values, table, a, b)
  prove every name: Text {
    if is_free_in(name, formula) { value_of(name, a.values) == value_of(name, b.values) }
  } by {
    free_is_mentioned(name, formula)
    same_answer(name, [], table, a, b)
  }

  same_truth(formula, b.world, a.values, b.values)
}
