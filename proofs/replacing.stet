// The laws by which a there-exists gives way to its witness.

import ../logic/meaning {
  Call, Values, always_agree, are_equivalent, evaluate, has_no_empty_domain, holds, is_free_in,
  value_of,
}
import ../logic/names { Introduced, Parameter, Supply, has_parameter }
import ../logic/scope { Scope }
import ../logic/syntax { Binder, Connective, Formula }
import ../logic/witness_meaning { Model, is_call_of, is_element, is_term_of, parameters_of }
import ./choosing { Choice }
import ./filling { gives_an_instance, is_filled_in }
import ./instances { avoids, correspond, entering, image, is_rebound }
import ./narrowing { one_binder }

// The two halves of the proof go together. With any witnesses of the right sorts, a result implies
// its formula, and with witnesses that are chosen well, the formula implies the result too.
pub spec data Setting { model: Model, is_chosen_well: Bool }

pub spec fn Setting.relates(self, result_holds: Bool, formula_holds: Bool) -> Bool {
  if @is_chosen_well { result_holds == formula_holds } else { formula_holds or not result_holds }
}

pub spec fn Setting.obeys(self, choice: Choice) -> Bool {
  opaque
  every call: Call {
    if is_call_of(call, choice.row, @model.world) {
      is_element(@model.answer(call), choice.row.sort, @model.world)
        and (not @is_chosen_well or choice.is_met_by(@model.answer(call), call.arguments, @model))
    }
  }
}

pub spec fn Setting.obeys_all(self, choices: [Choice]) -> Bool {
  has_no_empty_domain(@model.world) and every choice in choices { @obeys(choice) }
}

// A formula as the walk reaches it.
pub spec data Place { formula: Formula, enclosing: List<Parameter>, scope: Scope, supply: Supply }

pub spec fn place_of(
  formula: Formula,
  enclosing: [Parameter],
  scope: Scope,
  supply: Supply,
) -> Place {
  Place { formula, enclosing, scope, supply }
}

// Says that each enclosing variable is of its sort, and that any other name which the place uses,
// or which may yet be given to a witness, means what it does in the model.
pub spec fn Place.admits(self, after: Values, model: Model) -> Bool {
  (every each in @enclosing {
    is_element(value_of(each.name, after), each.sort, model.world)
  })
    and every name: Text {
      is_constant = not avoids(name, @formula, @scope) and not has_parameter(@enclosing, name)
      if is_constant or not (@supply.avoided.has(name) or @supply.issued.has(name)) {
        value_of(name, after) == value_of(name, model.values)
      }
    }
}

pub spec fn Setting.accepts(self, replaced: Formula, place: Place) -> Bool {
  opaque
  every before: Values {
    every after: Values {
      if correspond(place.formula, place.scope, @model.world, before, after)
          and place.admits(after, @model) {
        @relates(holds(replaced, @model.world, after), holds(place.formula, @model.world, before))
      }
    }
  }
}

pub spec fn stands_for(replaced: Formula, place: Place, choices: [Choice]) -> Bool {
  every setting: Setting {
    if setting.obeys_all(choices) { setting.accepts(replaced, place) }
  }
}

pub proof fn nothing_to_replace(filled: Formula, place: Place) {
  require is_filled_in(filled, place.formula, place.scope)
  claim every setting: Setting { setting.accepts(filled, place) }

  gives_an_instance(filled, place.formula, place.scope)
}

pub proof fn same_meaning(a: Formula, b: Formula, place: Place) {
  require always_agree(a, b)
  claim every setting: Setting { setting.accepts(a, place) == setting.accepts(b, place) }
}

// Says that `inner` is a part of `outer`, which is reached no sooner, and that it keeps each
// enclosing variable that it uses.
pub spec fn is_within(inner: Place, outer: Place) -> Bool {
  identical(inner.scope, outer.scope)
    and inner.supply.follows(outer.supply)
    and (every name: Text {
      if is_free_in(name, inner.formula) { is_free_in(name, outer.formula) }
    })
    and (every each in inner.enclosing { outer.enclosing.has(each) })
    and every each in outer.enclosing {
      inner.enclosing.has(each) or avoids(each.name, inner.formula, inner.scope)
    }
}

// Says that a setting accepts a replacement for a part, wherever the whole may stand.
pub spec fn Setting.accepts_part(self, replaced: Formula, part: Formula, whole: Place) -> Bool {
  opaque
  every before: Values {
    every after: Values {
      if correspond(whole.formula, whole.scope, @model.world, before, after)
          and whole.admits(after, @model) {
        @relates(holds(replaced, @model.world, after), holds(part, @model.world, before))
      }
    }
  }
}

pub proof fn one_part(replaced: Formula, inner: Place, outer: Place) {
  require is_within(inner, outer)
  claim every setting: Setting {
    if setting.accepts(replaced, inner) { setting.accepts_part(replaced, inner.formula, outer) }
  }

  prove every model: Model {
    every after: Values {
      if outer.admits(after, model) { inner.admits(after, model) }
    }
  }
}

pub spec fn stands_for_part(
  replaced: Formula,
  part: Formula,
  whole: Place,
  choices: [Choice],
) -> Bool {
  every setting: Setting {
    if setting.obeys_all(choices) { setting.accepts_part(replaced, part, whole) }
  }
}

pub proof fn joining(
  joined: Formula,
  connective: Connective,
  replaced: List<Formula>,
  parts: List<Formula>,
  whole: Place,
  choices: [Choice],
) {
  require whole.formula == :junction(connective, parts), replaced.size == parts.size
  require every at in 0..parts.size { stands_for_part(replaced[at], parts[at], whole, choices) }
  require always_agree(joined, :junction(connective, replaced))
  claim stands_for(joined, whole, choices)

  prove every setting: Setting {
    if setting.obeys_all(choices) { setting.accepts(:junction(connective, replaced), whole) }
  }
}

// Unused binders can be dropped, and so can the enclosing variables that aren't used.
pub proof fn trimming(replaced: Formula, inner: Place, outer: Place, choices: [Choice]) {
  require is_within(inner, outer), are_equivalent(inner.formula, outer.formula)
  require stands_for(replaced, inner, choices)
  claim stands_for(replaced, outer, choices)

  one_part(replaced, inner, outer)
}

// Says that `inner` is the body of `outer`, whose variable stays a for-all under a name that
// captures nothing.
pub spec fn keeps_for_all(binder: Binder, kept: Binder, inner: Place, outer: Place) -> Bool {
  outer.formula == :quantified([binder], inner.formula)
    and binder.quantifier == :for_all
    and kept.quantifier == :for_all
    and kept.sort == binder.sort
    and is_rebound(inner.scope, outer.scope, binder.name, kept.name)
    and avoids(kept.name, outer.formula, outer.scope)
    and not has_parameter(outer.enclosing, kept.name)
    and inner.enclosing == outer.enclosing + [Parameter { name: kept.name, sort: kept.sort }]
    and inner.supply.follows(outer.supply)
    and (inner.supply.avoided.has(kept.name) or inner.supply.issued.has(kept.name))
}

pub proof fn for_all(
  binder: Binder,
  kept: Binder,
  replaced: Formula,
  inner: Place,
  outer: Place,
  setting: Setting,
) {
  require keeps_for_all(binder, kept, inner, outer), setting.accepts(replaced, inner)
  claim setting.accepts(:quantified([kept], replaced), outer)

  world = setting.model.world
  prove every name: Text {
    if name != kept.name and avoids(name, outer.formula, outer.scope) {
      avoids(name, inner.formula, inner.scope)
    }
  }

  prove every before: Values {
    every after: Values {
      if correspond(outer.formula, outer.scope, world, before, after)
          and outer.admits(after, setting.model) {
        setting.relates(
          holds(:quantified([kept], replaced), world, after),
          holds(outer.formula, world, before),
        )
      }
    }
  } by {
    entering(binder, kept.name, inner.formula, outer.scope, inner.scope, world, before, after)
    prove every element: Int {
      if world.is_member(kept.sort, element) {
        inner.admits(after.with_entry(kept.name, element), setting.model)
      }
    }

    one_binder(binder, inner.formula, world, before)
  }
}

// Says that a row is a binder's witness, and that `inner` is `outer` with it for that variable.
pub spec fn is_witness_for(
  binder: Binder,
  row: Introduced,
  parameters: [Parameter],
  inner: Scope,
  outer: Scope,
) -> Bool {
  row.variable == binder.name
    and row.sort == binder.sort
    and row.role is :witness(_)
    and parameters_of(row) == parameters
    and is_term_of(image(binder.name, inner), row)
    and every other: Text {
      other == binder.name or image(other, inner) == image(other, outer)
    }
}

// Says that `inner` is the body of `outer`, whose variable became a new witness of all the
// enclosing variables.
pub spec fn gives_witness(choice: Choice, inner: Place, outer: Place) -> Bool {
  row = choice.row
  outer.formula == choice.formula()
    and inner.formula == choice.body
    and identical(choice.scope, outer.scope)
    and inner.enclosing == outer.enclosing
    and is_witness_for(choice.binder(), row, outer.enclosing, inner.scope, outer.scope)
    and inner.supply.follows(outer.supply)
    and not (outer.supply.avoided.has(row.name) or outer.supply.issued.has(row.name))
}

// A witness brings in no name but its own and its arguments'.
pub proof fn names_with_witness(choice: Choice, inner: Place, outer: Place) {
  require gives_witness(choice, inner, outer)
  claim every name: Text {
    if avoids(name, outer.formula, outer.scope) {
      avoids(name, inner.formula, inner.scope)
        or name == choice.row.name
        or has_parameter(outer.enclosing, name)
    }
  }
}

pub proof fn exists(
  choice: Choice,
  replaced: Formula,
  inner: Place,
  outer: Place,
  setting: Setting,
) {
  require gives_witness(choice, inner, outer),
    setting.obeys(choice),
    setting.accepts(replaced, inner)
  claim setting.accepts(replaced, outer)

  (model, world, row) = (setting.model, setting.model.world, choice.row)
  names_with_witness(choice, inner, outer)
  prove every before: Values {
    every after: Values {
      if correspond(outer.formula, outer.scope, world, before, after)
          and outer.admits(after, model) {
        setting.relates(holds(replaced, world, after), holds(outer.formula, world, before))
      }
    }
  } by {
    witness = image(row.variable, inner.scope)
    arguments = witness.arguments.map(each => evaluate(each, world, after))
    call = Call { name: row.name, arguments }
    element = model.answer(call)

    prove is_call_of(call, row, world) and evaluate(witness, world, after) == element
    prove choice.is_asked(arguments, model, before, after)
    prove inner.admits(after, model)

    chosen = before.with_entry(row.variable, element)
    prove correspond(inner.formula, inner.scope, world, chosen, after)

    // The witness is one of the elements that the there-exists tries, and the right one if it's
    // chosen well.
    prove if setting.is_chosen_well { choice.is_met_by(element, arguments, model) }
    one_binder(choice.binder(), inner.formula, world, before)
  }
}
