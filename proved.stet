// Shows that the definitions in logic/meaning.stet and logic/witness_meaning.stet aren't empty. If
// no world met their conditions, any two formulas would count as equivalent, and the package's
// claims would say nothing. It also shows that logic/sort_meaning.stet rules out a mix-up of sorts.

import ./logic/meaning { Values, World, agree_over, are_complete, are_equivalent, holds }
import ./logic/names { Introduced }
import ./logic/sort_meaning { Typing }
import ./logic/syntax { Binder, Domains, Formula, Term }
import ./logic/witness_meaning { Model, can_be_witnessed, implies_with }

// A world whose every domain is just the element 0.
spec fn one_point() -> World {
  World { domains: SpecMap(), other_domain: [0], results: [], facts: [] }
}

pub proof fn nothing_is_equivalent_to_its_negation(formula: Formula) {
  claim not are_equivalent(formula, :negation(formula))

  prove holds(formula, one_point(), Values()) != holds(:negation(formula), one_point(), Values())
}

pub proof fn nor_does_it_agree_with_it_over_lists(formula: Formula, domains: Domains) {
  require every _, listed in domains { not listed.is_empty() }
  claim not agree_over(domains, formula, :negation(formula))

  prove are_complete(domains, one_point(), Values())
}

pub proof fn no_table_makes_true_a_skolem_form_of_false(table: [Introduced]) {
  claim not implies_with(table, :junction(:all, []), :junction(:any, []))

  prove Model { world: one_point(), values: Values() }.keeps_sorts(table)
}

pub proof fn nor_false_of_true(table: [Introduced]) {
  claim not can_be_witnessed(table, :junction(:any, []), :junction(:all, []))

  prove Model { world: one_point(), values: Values() }.satisfies(:junction(:all, []))
}

pub proof fn no_typing_lets_arguments_be_swapped(typing: Typing, name: Text, a: Binder, b: Binder) {
  require a.name != b.name and a.sort != b.sort and name != "="

  spec (first, second) = (Term { name: a.name }, Term { name: b.name })

  claim not (typing.fits(:atom(name, [first, second]), [a, b])
    and typing.fits(:atom(name, [second, first]), [a, b]))
  claim not typing.fits(:atom("=", [first, second]), [a, b])
}
