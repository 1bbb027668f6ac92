// Follows the walk in logic/witnesses.stet, and applies the laws of replacing at each of its steps.

import ../logic/meaning {
  Values, World, are_equivalent, has_no_empty_domain, has_plain_quantifiers, holds, is_universal,
}
import ../logic/names { Introduced, Supply, has_parameter }
import ../logic/syntax { Binder, Formula }
import ../logic/witness_meaning { Model, is_skolem_form }
import ./accounting { is_accounted_for }
import ./arguments { are_proper, has_proper_terms, is_enclosed, is_ready }
import ./choosing { Choice, all_made_in, are_in_order, making_all }
import ./instances { avoids, peeling }
import ./models { has_no_witness, ignores_witnesses, same_members }
import ./prefixes { merging }
import ./replacing { Place, Setting, gives_witness, keeps_for_all, stands_for }

// The there-exists that have been replaced since the supply was `opening`, in order.
pub spec data Ledger { opening: Supply, choices: List<Choice> = [] }

// Says that there's a choice for each new witness, and none uses a name that's yet to be issued.
pub spec fn Ledger.is_current(self, supply: Supply) -> Bool {
  supply.follows(@opening)
    and are_in_order(@choices)
    and (every row in supply.introduced {
      row.role is :renamed
        or @opening.issued.has(row.name)
        or any choice in @choices { choice.row == row }
    })
    and every choice in @choices {
      supply.introduced.has(choice.row)
        and not @opening.issued.has(choice.row.name)
        and every name: Text {
          if choice.uses(name) { supply.avoided.has(name) or supply.issued.has(name) }
        }
    }
}

pub spec fn Ledger.follows(self, earlier: Ledger) -> Bool {
  identical(@opening, earlier.opening) and every setting: Setting {
    if setting.obeys_all(@choices) { setting.obeys_all(earlier.choices) }
  }
}

pub spec fn Ledger.and_then(self, choice: Choice) -> Ledger {
  Ledger { opening: @opening, choices: @choices + [choice] }
}

pub proof fn recording(ledger: Ledger, choice: Choice, earlier: Supply, supply: Supply) {
  require ledger.is_current(earlier), supply.follows(earlier)
  require supply.introduced == earlier.introduced + [choice.row], choice.row.role is :witness(_)
  require not earlier.issued.has(choice.row.name)
  require every name: Text {
    if choice.uses(name) { earlier.avoided.has(name) or earlier.issued.has(name) }
  }

  claim ledger.and_then(choice).is_current(supply) and ledger.and_then(choice).follows(ledger)
}

// Says that a for-all can't capture anything at a place, if its name is neither seen nor issued.
pub spec fn is_covered(place: Place, seen: Set<Text>) -> Bool {
  (every each in place.enclosing { seen.has(each.name) }) and every name: Text {
    avoids(name, place.formula, place.scope) or seen.has(name) or place.supply.issued.has(name)
  }
}

// What each call of the walk needs.
pub spec fn can_begin(place: Place, seen: Set<Text>, ledger: Ledger) -> Bool {
  has_plain_quantifiers(place.formula)
    and is_ready(place.formula, place.scope, place.supply)
    and are_proper(place.enclosing, place.supply)
    and is_covered(place, seen)
    and ledger.is_current(place.supply)
}

// What each call of the walk gives: a formula with no there-exists, whose new names are in the
// table, whose witnesses take just enclosing variables, and which stands for the one at `start`.
pub spec fn is_outcome(replaced: Formula, start: Place, supply: Supply, ledger: Ledger) -> Bool {
  supply.follows(start.supply)
    and ledger.is_current(supply)
    and is_universal(replaced)
    and is_accounted_for(replaced, start.formula, start.scope, start.supply, supply)
    and has_proper_terms(replaced, supply)
    and is_enclosed(replaced, start.enclosing, start.supply, supply)
    and stands_for(replaced, start, ledger.choices)
}

// Says that putting `kept` in front turns what stands for `rest` into what stands for `whole`.
pub spec fn completes(kept: List<Binder>, rest: Place, whole: Place, choices: [Choice]) -> Bool {
  opaque
  every setting: Setting {
    every replaced: Formula {
      if setting.obeys_all(choices) and setting.accepts(replaced, rest) {
        setting.accepts(:quantified(kept, replaced), whole)
      }
    }
  }
}

pub proof fn starting(kept: List<Binder>, whole: Place, choices: [Choice]) {
  require kept.is_empty()
  claim completes(kept, whole, whole, choices)
}

// The same place, with the first binder set apart from the rest of its prefix.
pub spec fn peeled(place: Place) -> Place {
  :quantified(prefix, body) = place.formula else return place
  first = prefix.first() else return place
  Place { ..place, formula: :quantified([first], :quantified(prefix[1..], body)) }
}

proof fn peeling_a_place(place: Place) {
  claim every name: Text {
    avoids(name, peeled(place).formula, place.scope) == avoids(name, place.formula, place.scope)
  }

  claim every setting: Setting {
    every replaced: Formula {
      if setting.accepts(replaced, peeled(place)) { setting.accepts(replaced, place) }
    }
  }

  if place.formula is :quantified(prefix, body) and not prefix.is_empty() { peeling(prefix, body) }
}

pub proof fn one_more_for_all(
  kept: List<Binder>,
  more: List<Binder>,
  binder: Binder,
  renamed: Binder,
  next: Place,
  rest: Place,
  whole: Place,
  choices: [Choice],
) {
  require more.size <= Size.max_items()
  require more == kept + [renamed], keeps_for_all(binder, renamed, next, peeled(rest))
  require completes(kept, rest, whole, choices)
  claim completes(more, next, whole, choices)

  peeling_a_place(rest)
  prove every setting: Setting {
    every replaced: Formula {
      if setting.obeys_all(choices) and setting.accepts(replaced, next) {
        setting.accepts(:quantified(more, replaced), whole)
      }
    }
  } by {
    replacing.for_all(binder, renamed, replaced, next, peeled(rest), setting)
    prove setting.accepts(:quantified(kept, :quantified([renamed], replaced)), whole)
    merging(kept, [renamed], replaced)
  }
}

pub proof fn one_more_witness(
  kept: List<Binder>,
  choice: Choice,
  next: Place,
  rest: Place,
  whole: Place,
  choices: [Choice],
) {
  require kept.size <= Size.max_items()
  require gives_witness(choice, next, peeled(rest)), completes(kept, rest, whole, choices)
  claim completes(kept, next, whole, choices + [choice])
  claim every name: Text {
    if avoids(name, rest.formula, rest.scope) {
      avoids(name, next.formula, next.scope)
        or name == choice.row.name
        or has_parameter(rest.enclosing, name)
    }
  }

  peeling_a_place(rest)
  prove every setting: Setting {
    every replaced: Formula {
      if setting.obeys_all(choices + [choice]) and setting.accepts(replaced, next) {
        setting.accepts(:quantified(kept, replaced), whole)
      }
    }
  } by {
    replacing.exists(choice, replaced, next, peeled(rest), setting)
  }
}

pub proof fn finishing(
  kept: List<Binder>,
  replaced: Formula,
  body: Formula,
  rest: Place,
  whole: Place,
  earlier: Ledger,
  ledger: Ledger,
) {
  require kept.size <= Size.max_items()
  require rest.formula is :quantified(prefix, inner) and prefix.is_empty() and inner == body
  require completes(kept, rest, whole, earlier.choices), ledger.follows(earlier)
  require stands_for(replaced, Place { ..rest, formula: body }, ledger.choices)
  claim stands_for(:quantified(kept, replaced), whole, ledger.choices)

  replacing.trimming(replaced, Place { ..rest, formula: body }, rest, ledger.choices)
}

// Says that a walk over a whole formula is over, and made `table`.
pub spec fn is_finished(
  replaced: Formula,
  table: [Introduced],
  top: Place,
  ledger: Ledger,
) -> Bool {
  top.enclosing.is_empty()
    and top.scope.is_empty()
    and stands_for(replaced, top, ledger.choices)
    and are_in_order(ledger.choices)
    and (every choice in ledger.choices { table.has(choice.row) })
    and (every row in table {
      row.role is :renamed or any choice in ledger.choices { choice.row == row }
    })
    and has_no_witness(top.formula, table)
}

proof fn relating(
  replaced: Formula,
  table: [Introduced],
  top: Place,
  ledger: Ledger,
  setting: Setting,
) {
  require is_finished(replaced, table, top, ledger), setting.obeys_all(ledger.choices)
  claim setting.relates(setting.model.satisfies(replaced), setting.model.satisfies(top.formula))
}

pub proof fn at_the_top(replaced: Formula, table: [Introduced], top: Place, ledger: Ledger) {
  require is_finished(replaced, table, top, ledger)
  claim is_skolem_form(replaced, table, top.formula)
  claim if every row in table { row.role is :renamed } { are_equivalent(replaced, top.formula) }

  // With any witnesses of the right sorts, the result implies the formula.
  prove every model: Model {
    if has_no_empty_domain(model.world) and model.keeps_sorts(table) and model.satisfies(replaced) {
      model.satisfies(top.formula)
    }
  } by {
    relating(replaced, table, top, ledger, Setting { model, is_chosen_well: false })
  }

  // A model of the formula becomes one of the result, once its witnesses are chosen well.
  prove every model: Model {
    if has_no_empty_domain(model.world) and model.satisfies(top.formula) {
      any other: Model { other.is_witnessing(table, replaced, model) }
    }
  } by {
    made = all_made_in(ledger.choices, model)
    making_all(ledger.choices, table, model)
    same_members(made, model)
    ignores_witnesses(top.formula, table, made, model)
    relating(replaced, table, top, ledger, Setting { model: made, is_chosen_well: true })
    prove made.keeps_sorts(table) and made.satisfies(replaced)
  }

  // With no witness, there's nothing to choose.
  if every row in table { row.role is :renamed } {
    prove every world: World {
      every values: Values {
        if has_no_empty_domain(world) {
          holds(replaced, world, values) == holds(top.formula, world, values)
        }
      }
    } by {
      relating(replaced, table, top, ledger, Setting {
        model: Model { world, values },
        is_chosen_well: true,
      })
    }
  }
}
