// A formula's truth depends only on the values of its free names.

import ../logic/meaning {
  Values, World, binds, evaluate, holds, holds_under, is_free_in, is_in_term, mentions,
  term_mentions, value_of,
}
import ../logic/syntax { Binder, Formula, Term }

pub proof fn same_term(term: Term, world: World, a: Values, b: Values) {
  require every name: Text {
    if is_in_term(name, term) { value_of(name, a) == value_of(name, b) }
  }

  claim evaluate(term, world, a) == evaluate(term, world, b)

  prove every each in term.arguments { evaluate(each, world, a) == evaluate(each, world, b) } by {
    same_term(each, world, a, b)
  }
}

pub proof fn same_truth(formula: Formula, world: World, a: Values, b: Values) {
  require every name: Text {
    if is_free_in(name, formula) { value_of(name, a) == value_of(name, b) }
  }

  claim holds(formula, world, a) == holds(formula, world, b)

  if formula is :atom(_, arguments) {
    prove every each in arguments { evaluate(each, world, a) == evaluate(each, world, b) } by {
      same_term(each, world, a, b)
    }
  }

  if formula is :negation(inner) { same_truth(inner, world, a, b) }
  if formula is :junction(_, parts) {
    prove every part in parts { holds(part, world, a) == holds(part, world, b) } by {
      same_truth(part, world, a, b)
    }
  }

  if formula is :implies(left, right) | :iff(left, right) {
    same_truth(left, world, a, b)
    same_truth(right, world, a, b)
  }

  if formula is :quantified(prefix, body) { same_truth_under(prefix, body, world, a, b) }
}

pub proof fn same_truth_under(prefix: [Binder], body: Formula, world: World, a: Values, b: Values) {
  require every name: Text {
    if is_free_in(name, body) and not binds(prefix, name) { value_of(name, a) == value_of(name, b) }
  }

  claim holds_under(prefix, body, world, a) == holds_under(prefix, body, world, b)

  if prefix.first() is some(first) {
    prove every element: Int {
      holds_under(prefix[1..], body, world, a.with_entry(first.name, element))
        == holds_under(prefix[1..], body, world, b.with_entry(first.name, element))
    } by {
      same_truth_under(
        prefix[1..],
        body,
        world,
        a.with_entry(first.name, element),
        b.with_entry(first.name, element),
      )
    }
  } else {
    same_truth(body, world, a, b)
  }
}

// Changing a name that isn't free changes nothing.
pub proof fn ignores(formula: Formula, name: Text, world: World, values: Values) {
  require name.size <= Size.max_items()
  require not is_free_in(name, formula)
  claim every element: Int {
    holds(formula, world, values.with_entry(name, element)) == holds(formula, world, values)
  } by {
    same_truth(formula, world, values.with_entry(name, element), values)
  }
}

pub proof fn leaf_is_mentioned(name: Text, term: Term) {
  claim if is_in_term(name, term) { term_mentions(term, name) }

  prove every each in term.arguments {
    if is_in_term(name, each) { term_mentions(each, name) }
  } by {
    leaf_is_mentioned(name, each)
  }
}

pub proof fn free_is_mentioned(name: Text, formula: Formula) {
  claim if is_free_in(name, formula) { mentions(formula, name) }

  if formula is :atom(_, terms) {
    prove every each in terms {
      if is_in_term(name, each) { term_mentions(each, name) }
    } by {
      leaf_is_mentioned(name, each)
    }
  }

  if formula is :negation(inner) | :quantified(_, inner) { free_is_mentioned(name, inner) }
  if formula is :junction(_, parts) {
    prove every part in parts {
      if is_free_in(name, part) { mentions(part, name) }
    } by {
      free_is_mentioned(name, part)
    }
  }

  if formula is :implies(left, right) | :iff(left, right) {
    free_is_mentioned(name, left)
    free_is_mentioned(name, right)
  }
}
