// Any model can be given witnesses that make each there-exists true wherever it can be.

import ../logic/meaning {
  Call, Result, Values, World, evaluate, has_no_empty_domain, holds, is_free_in, value_of,
}
import ../logic/names { Introduced, Parameter, has_parameter }
import ../logic/scope { Scope }
import ../logic/syntax { Binder, Formula }
import ../logic/witness_meaning { Model, is_call_of, is_element, parameters_of }
import ./accounting { is_at_hand, used_is_at_hand }
import ./free_names { free_is_mentioned, same_term, same_truth }
import ./instances { avoids, correspond, image }
import ./models { same_answer, same_element, same_truth_at }

// A there-exists that got a witness: its row, its body, and how the names around it were filled in.
pub spec data Choice { row: Introduced, body: Formula, scope: Scope }

pub spec fn Choice.binder(self) -> Binder {
  Binder { quantifier: :exists, name: @row.variable, sort: @row.sort }
}

pub spec fn Choice.formula(self) -> Formula { :quantified([@binder()], @body) }

// Says that the witness is being asked about `arguments`, and that whatever else the there-exists
// uses is one of the model's constants.
pub spec fn Choice.is_asked(
  self,
  arguments: [Int],
  model: Model,
  before: Values,
  after: Values,
) -> Bool {
  correspond(@formula(), @scope, model.world, before, after)
    and arguments.size == parameters_of(@row).size
    and (every at, parameter in parameters_of(@row) {
      value_of(parameter.name, after) == arguments[at]
    })
    and every name: Text {
      avoids(name, @formula(), @scope)
        or has_parameter(parameters_of(@row), name)
        or value_of(name, after) == value_of(name, model.values)
    }
}

// Says that an element makes the body true for these arguments, if any does.
pub spec fn Choice.is_met_by(self, element: Int, arguments: [Int], model: Model) -> Bool {
  opaque
  every before: Values {
    every after: Values {
      if @is_asked(arguments, model, before, after) and holds(@formula(), model.world, before) {
        holds(@body, model.world, before.with_entry(@row.variable, element))
      }
    }
  }
}

pub spec fn Choice.is_good_answer(self, element: Int, arguments: [Int], model: Model) -> Bool {
  is_element(element, @row.sort, model.world) and @is_met_by(element, arguments, model)
}

pub spec fn Choice.is_made_well(self, model: Model) -> Bool {
  every call: Call {
    if is_call_of(call, @row, model.world) {
      @is_good_answer(model.answer(call), call.arguments, model)
    }
  }
}

// This is why a witness needs each variable that its there-exists uses: its arguments then settle
// all that the body depends on, so an element that works once works whenever they're the same.
proof fn once_is_enough(
  choice: Choice,
  element: Int,
  arguments: [Int],
  model: Model,
  first: Values,
  first_after: Values,
) {
  require choice.is_asked(arguments, model, first, first_after)
  require holds(choice.body, model.world, first.with_entry(choice.row.variable, element))
  claim choice.is_met_by(element, arguments, model)

  variable = choice.row.variable
  prove every before: Values {
    every after: Values {
      if choice.is_asked(arguments, model, before, after) {
        holds(choice.body, model.world, before.with_entry(variable, element))
      }
    }
  } by {
    prove every free: Text {
      if is_free_in(free, choice.formula()) { value_of(free, before) == value_of(free, first) }
    } by {
      same_term(image(free, choice.scope), model.world, after, first_after)
    }

    same_truth(
      choice.body,
      model.world,
      before.with_entry(variable, element),
      first.with_entry(variable, element),
    )
  }
}

spec fn Choice.pick(self, arguments: [Int], model: Model) -> Int {
  opaque
  model.world.domain(@row.sort).first_where(each => @is_good_answer(each, arguments, model)) else 0
}

proof fn picking(choice: Choice, arguments: [Int], model: Model) {
  require has_no_empty_domain(model.world)
  claim choice.is_good_answer(choice.pick(arguments, model), arguments, model)

  is_possible = any element: Int { choice.is_good_answer(element, arguments, model) }
  prove every before: Values {
    every after: Values {
      if choice.is_asked(arguments, model, before, after)
          and holds(choice.formula(), model.world, before) {
        is_possible
      }
    }
  } by {
    prove every element: Int {
      if holds(choice.body, model.world, before.with_entry(choice.row.variable, element)) {
        choice.is_met_by(element, arguments, model)
      }
    } by {
      once_is_enough(choice, element, arguments, model, before, after)
    }
  }

  // Where the there-exists is false, any element will do.
  prove is_possible
}

// Lists each call of a function whose arguments are of the parameters' sorts.
spec fn all_calls(name: Text, parameters: [Parameter], world: World) -> [Call] {
  claim every call in result { call.name == name }

  last = parameters.last() else return [Call { name, arguments: [] }]
  all_calls(name, parameters[..parameters.size - 1], world).flat_map(call => {
    world.domain(last.sort).map(element => Call { name, arguments: call.arguments + [element] })
  })
}

proof fn has_each_call(call: Call, parameters: [Parameter], world: World) {
  require call.arguments.size == parameters.size
  require every at, parameter in parameters { world.is_member(parameter.sort, call.arguments[at]) }
  decreases parameters.size
  claim all_calls(call.name, parameters, world).has(call)

  if not parameters.is_empty() {
    end = parameters.size - 1
    shorter = Call { name: call.name, arguments: call.arguments[..end] }
    has_each_call(shorter, parameters[..end], world)
    prove world.domain(parameters[end].sort).has(call.arguments[end])
    prove call.arguments == shorter.arguments + [call.arguments[end]]
  }
}

// Gives a witness its picks, in front of whatever meaning its name had.
spec fn Choice.made_in(self, model: Model) -> Model {
  opaque
  picks = all_calls(@row.name, parameters_of(@row), model.world)
    .map(call => Result { call, element: @pick(call.arguments, model) })
  Model {
    world: World { ..model.world, results: picks + model.world.results },
    values: model.values.with_entry(@row.name, @pick([], model)),
  }
}

proof fn changes_only_its_witness(choice: Choice, model: Model) {
  require choice.row.role is :witness(_)
  claim choice.made_in(model).differs_only_in([choice.row], model)
}

proof fn answers_with_its_pick(choice: Choice, call: Call, model: Model) {
  require is_call_of(call, choice.row, model.world)
  claim choice.made_in(model).answer(call) == choice.pick(call.arguments, model)

  has_each_call(call, parameters_of(choice.row), model.world)
}

pub spec fn Choice.uses(self, name: Text) -> Bool { is_at_hand(name, @formula(), @scope) }

// An answer stays good when a witness that the there-exists doesn't use is changed.
proof fn stays_good(
  choice: Choice,
  element: Int,
  arguments: [Int],
  row: Introduced,
  changed: Model,
  model: Model,
) {
  require changed.differs_only_in([row], model), not choice.uses(row.name)
  require choice.is_good_answer(element, arguments, model)
  claim choice.is_good_answer(element, arguments, changed)

  prove every before: Values {
    every after: Values {
      if choice.is_asked(arguments, changed, before, after)
          and holds(choice.formula(), changed.world, before) {
        holds(choice.body, changed.world, before.with_entry(choice.row.variable, element))
      }
    }
  } by {
    prove every free: Text {
      if is_free_in(free, choice.formula()) {
        evaluate(image(free, choice.scope), changed.world, after)
          == evaluate(image(free, choice.scope), model.world, after)
      }
    } by {
      free_is_mentioned(free, choice.formula())
      same_element(image(free, choice.scope), after, [row], changed, model)
    }

    prove every name: Text {
      if not avoids(name, choice.formula(), choice.scope) {
        value_of(name, changed.values) == value_of(name, model.values)
      }
    } by {
      used_is_at_hand(name, choice.formula(), choice.scope)
      same_answer(name, [], [row], changed, model)
    }

    same_truth_at(choice.formula(), before, [row], changed, model)

    // The body doesn't mention the witness that changed either.
    same_truth_at(
      choice.body,
      before.with_entry(choice.row.variable, element),
      [row],
      changed,
      model,
    )
  }
}

proof fn making_one(choice: Choice, model: Model) {
  require has_no_empty_domain(model.world), choice.row.role is :witness(_)
  require not choice.uses(choice.row.name)
  claim choice.is_made_well(choice.made_in(model))

  made = choice.made_in(model)
  changes_only_its_witness(choice, model)
  prove every call: Call {
    if is_call_of(call, choice.row, made.world) {
      choice.is_good_answer(made.answer(call), call.arguments, made)
    }
  } by {
    answers_with_its_pick(choice, call, model)
    picking(choice, call.arguments, model)
    stays_good(choice, made.answer(call), call.arguments, choice.row, made, model)
  }
}

proof fn stays_made(choice: Choice, row: Introduced, changed: Model, model: Model) {
  require changed.differs_only_in([row], model), choice.is_made_well(model)
  require not choice.uses(row.name), choice.row.name != row.name
  claim choice.is_made_well(changed)

  prove every call: Call {
    if is_call_of(call, choice.row, changed.world) {
      choice.is_good_answer(changed.answer(call), call.arguments, changed)
    }
  } by {
    stays_good(choice, model.answer(call), call.arguments, row, changed, model)
  }
}

// Says that the witnesses are all different, and no there-exists uses its own or a later one.
pub spec fn are_in_order(choices: [Choice]) -> Bool {
  every later, choice in choices {
    choice.row.role is :witness(_) and not choice.uses(choice.row.name) and every at in 0..later {
      choices[at].row.name != choice.row.name and not choices[at].uses(choice.row.name)
    }
  }
}

pub spec fn all_made_in(choices: [Choice], model: Model) -> Model {
  last = choices.last() else return model
  last.made_in(all_made_in(choices[..choices.size - 1], model))
}

pub proof fn making_all(choices: [Choice], table: [Introduced], model: Model) {
  require has_no_empty_domain(model.world), are_in_order(choices)
  require every choice in choices { table.has(choice.row) }
  claim all_made_in(choices, model).differs_only_in(table, model)
  claim every choice in choices { choice.is_made_well(all_made_in(choices, model)) }

  if choices.last() is some(last) {
    earlier = choices[..choices.size - 1]
    so_far = all_made_in(earlier, model)
    making_all(earlier, table, model)
    changes_only_its_witness(last, so_far)
    making_one(last, so_far)
    prove every choice in earlier { choice.is_made_well(last.made_in(so_far)) } by {
      stays_made(choice, last.row, last.made_in(so_far), so_far)
    }
  }
}
