// What a table of witnesses means. The claims of `skolemize` are stated in these terms, and none of
// this is ever run.

import ./meaning { Call, Values, World, has_no_empty_domain, has_term, holds, is_outside, value_of }
import ./names { Introduced, Parameter }
import ./syntax { Binder, Formula, Term }

pub spec fn parameters_of(row: Introduced) -> [Parameter] {
  if row.role is :witness(parameters) { parameters } else { [] }
}

// Says that a term is a row's name, applied to just the variables that the row lists.
pub spec fn is_term_of(term: Term, row: Introduced) -> Bool {
  term.name == row.name
    and term.arguments.size == parameters_of(row).size
    and every at, parameter in parameters_of(row) {
      term.arguments[at].name == parameter.name and term.arguments[at].arguments.is_empty()
    }
}

pub spec fn for_all_of(parameter: Parameter) -> Binder {
  Binder { quantifier: :for_all, name: parameter.name, sort: parameter.sort }
}

// Says that wherever a witness stands, its arguments are the variables that its row lists, and it's
// inside a for-all of each, with the sort that's listed.
pub spec fn takes_only_enclosing(formula: Formula, table: [Introduced]) -> Bool {
  every row in table {
    (every term: Term {
      if has_term(formula, term) and term.name == row.name { is_term_of(term, row) }
    })
      and every parameter in parameters_of(row) {
        not is_outside(row.name, formula, for_all_of(parameter))
      }
  }
}

// A meaning for every name. A witness that takes no arguments is a constant, so it's in `values`.
pub spec data Model { world: World, values: Values }

pub spec fn Model.satisfies(self, formula: Formula) -> Bool { holds(formula, @world, @values) }

pub spec fn Model.answer(self, call: Call) -> Int {
  if call.arguments.is_empty() { return value_of(call.name, @values) }
  @world.function(call.name, call.arguments)
}

// Says that a quantifier over the sort reaches an element. It reaches those that fit in an Int.
pub spec fn is_element(element: Int, sort: Text, world: World) -> Bool {
  Int.min_value() <= element <= Int.max_value() and world.is_member(sort, element)
}

// Says that a call is of a row's witness, and each of its arguments is of the sort that's listed.
pub spec fn is_call_of(call: Call, row: Introduced, world: World) -> Bool {
  row.role is :witness(_)
    and call.name == row.name
    and call.arguments.size == parameters_of(row).size
    and every at, parameter in parameters_of(row) {
      is_element(call.arguments[at], parameter.sort, world)
    }
}

// Says that each witness gives an element of the sort in its row.
pub spec fn Model.keeps_sorts(self, table: [Introduced]) -> Bool {
  every row in table {
    every call: Call {
      if is_call_of(call, row, @world) { is_element(@answer(call), row.sort, @world) }
    }
  }
}

pub spec fn is_witness(name: Text, table: [Introduced]) -> Bool {
  any row in table { row.name == name and row.role is :witness(_) }
}

// Says that two models have the same domains and predicates.
pub spec fn Model.has_ground_of(self, other: Model) -> Bool {
  identical(@world.domains, other.world.domains)
    and @world.other_domain == other.world.other_domain
    and @world.facts == other.world.facts
}

// Says that two models give everything the same meaning, but for a table's witnesses.
pub spec fn Model.differs_only_in(self, table: [Introduced], other: Model) -> Bool {
  @has_ground_of(other) and every call: Call {
    is_witness(call.name, table) or @answer(call) == other.answer(call)
  }
}

// Says that the formula is true wherever its Skolem form is, whatever elements of their sorts the
// witnesses give, as long as no domain is empty.
pub spec fn implies_with(table: [Introduced], skolemized: Formula, formula: Formula) -> Bool {
  every model: Model {
    if has_no_empty_domain(model.world)
        and model.keeps_sorts(table)
        and model.satisfies(skolemized) {
      model.satisfies(formula)
    }
  }
}

// Says that a model is `original` with witnesses that make a Skolem form true.
pub spec fn Model.is_witnessing(
  self,
  table: [Introduced],
  skolemized: Formula,
  original: Model,
) -> Bool {
  @differs_only_in(table, original) and @keeps_sorts(table) and @satisfies(skolemized)
}

// Says that wherever the formula is true and no domain is empty, its Skolem form can be made true
// by choosing the witnesses, and changing nothing else.
pub spec fn can_be_witnessed(table: [Introduced], skolemized: Formula, formula: Formula) -> Bool {
  every model: Model {
    if has_no_empty_domain(model.world) and model.satisfies(formula) {
      any other: Model { other.is_witnessing(table, skolemized, model) }
    }
  }
}

// Together, those say that either both can be satisfied or neither can.
pub spec fn is_skolem_form(skolemized: Formula, table: [Introduced], formula: Formula) -> Bool {
  implies_with(table, skolemized, formula) and can_be_witnessed(table, skolemized, formula)
}
