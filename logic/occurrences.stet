// Finds the names in a formula. A name is free where it stands alone as a term, and no quantifier
// inside the formula binds it. So constants are free too.

import ./meaning {
  applies, binds, has_binder, has_symbol, is_free_in, is_in_term, mentions, prefix_mentions,
  term_applies, term_mentions,
}
import ./sort_meaning { has_variable_of }
import ./syntax { Binder, Formula, Term }

// Adds every name of a predicate, a function, a constant, a variable or a sort.
pub fn add_names(edit names: Set<Text>, formula: Formula) {
  claim every name: Text {
    names.has(name) == ((old names).has(name) or mentions(formula, name))
  }

  match formula {
    :atom(predicate, arguments) => {
      names.add(predicate)
      for argument in arguments { add_term_names(edit names, argument) }
    }
    :negation(inner) => add_names(edit names, inner)
    :junction(_, parts) => {
      for part in parts { add_names(edit names, part) }
    }
    :implies(left, right) | :iff(left, right) => {
      add_names(edit names, left)
      add_names(edit names, right)
    }
    :quantified(prefix, body) => {
      for done, binder in prefix {
        invariant every name: Text {
          names.has(name) == ((old names).has(name) or prefix_mentions(prefix[..done], name))
        }

        names.add(binder.name)
        if not binder.sort.is_empty() { names.add(binder.sort) }
      }

      add_names(edit names, body)
    }
  }
}

fn add_term_names(edit names: Set<Text>, term: Term) {
  claim every name: Text {
    names.has(name) == ((old names).has(name) or term_mentions(term, name))
  }

  names.add(term.name)
  for argument in term.arguments { add_term_names(edit names, argument) }
}

// Adds every name of a predicate, a function or a constant.
pub fn add_symbols(edit names: Set<Text>, formula: Formula) {
  claim every name: Text {
    names.has(name) == ((old names).has(name) or has_symbol(formula, name))
  }

  add_applied(edit names, formula)
  add_free_names(edit names, formula)
}

fn add_applied(edit names: Set<Text>, formula: Formula) {
  claim every name: Text {
    names.has(name) == ((old names).has(name) or applies(formula, name))
  }

  match formula {
    :atom(predicate, arguments) => {
      names.add(predicate)
      for argument in arguments { add_functions(edit names, argument) }
    }
    :negation(inner) | :quantified(_, inner) => add_applied(edit names, inner)
    :junction(_, parts) => {
      for part in parts { add_applied(edit names, part) }
    }
    :implies(left, right) | :iff(left, right) => {
      add_applied(edit names, left)
      add_applied(edit names, right)
    }
  }
}

fn add_functions(edit names: Set<Text>, term: Term) {
  claim every name: Text {
    names.has(name) == ((old names).has(name) or term_applies(term, name))
  }

  if not term.arguments.is_empty() { names.add(term.name) }
  for argument in term.arguments { add_functions(edit names, argument) }
}

// Adds the sort of every variable, which is "" for one that has none.
pub fn add_sorts(edit sorts: Set<Text>, formula: Formula) {
  claim every sort: Text {
    sorts.has(sort) == ((old sorts).has(sort) or has_variable_of(formula, sort))
  }

  match formula {
    :atom(_, _) => {}
    :negation(inner) => add_sorts(edit sorts, inner)
    :junction(_, parts) => {
      for part in parts { add_sorts(edit sorts, part) }
    }
    :implies(left, right) | :iff(left, right) => {
      add_sorts(edit sorts, left)
      add_sorts(edit sorts, right)
    }
    :quantified(prefix, body) => {
      for done, binder in prefix {
        invariant every sort: Text {
          sorts.has(sort)
            == ((old sorts).has(sort) or any each in prefix[..done] { each.sort == sort })
        }

        sorts.add(binder.sort)
      }

      add_sorts(edit sorts, body)
    }
  }
}

pub fn free_names(formula: Formula) -> Set<Text> {
  claim every name: Text { result.has(name) == is_free_in(name, formula) }

  var names = Set<Text>()
  add_free_names(edit names, formula)
  names
}

fn add_free_names(edit names: Set<Text>, formula: Formula) {
  claim every name: Text {
    names.has(name) == ((old names).has(name) or is_free_in(name, formula))
  }

  match formula {
    :atom(_, arguments) => {
      for argument in arguments { add_leaves(edit names, argument) }
    }
    :negation(inner) => add_free_names(edit names, inner)
    :junction(_, parts) => {
      for part in parts { add_free_names(edit names, part) }
    }
    :implies(left, right) | :iff(left, right) => {
      add_free_names(edit names, left)
      add_free_names(edit names, right)
    }
    :quantified(prefix, body) => {
      // One set serves for every level, since merging one for each would copy the names each time.
      local = prefix.filter(binder => not names.has(binder.name))
      add_free_names(edit names, body)
      for done, binder in local {
        invariant every name: Text {
          names.has(name)
            == (((old names).has(name) or is_free_in(name, body))
              and not binds(local[..done], name))
        }

        _ = names.swap_remove(binder.name)
      }
    }
  }
}

// Adds the variables and constants of a term.
pub fn add_leaves(edit names: Set<Text>, term: Term) {
  claim every name: Text {
    names.has(name) == ((old names).has(name) or is_in_term(name, term))
  }

  if term.arguments.is_empty() { names.add(term.name) }
  for argument in term.arguments { add_leaves(edit names, argument) }
}

// Adds one to a name's count for each place where it's free. Names that have no count are skipped.
pub fn count_uses(edit counts: Map<Text, Int>, formula: Formula) {
  match formula {
    :atom(_, arguments) => {
      for argument in arguments { count_leaves(edit counts, argument) }
    }
    :negation(inner) => count_uses(edit counts, inner)
    :junction(_, parts) => {
      for part in parts { count_uses(edit counts, part) }
    }
    :implies(left, right) | :iff(left, right) => {
      count_uses(edit counts, left)
      count_uses(edit counts, right)
    }
    :quantified(prefix, body) => {
      var shadowed = List<(Text, Int)>()
      for binder in prefix {
        if counts.swap_remove(binder.name) is some(count) { shadowed.push((binder.name, count)) }
      }

      if not counts.is_empty() { count_uses(edit counts, body) }
      for (name, count) in shadowed { counts[name] = count }
    }
  }
}

fn count_leaves(edit counts: Map<Text, Int>, term: Term) {
  if term.arguments.is_empty() and edit counts.get(term.name) is some(count) { count += 1 }
  for argument in term.arguments { count_leaves(edit counts, argument) }
}

// Returns the first quantifier that passes a test.
pub fn first_binder(formula: Formula, matches: pure fn(Binder) -> Bool) -> Binder? {
  claim if result is some(found) { has_binder(formula, found) and matches(found) }
  claim if result is none {
    every binder: Binder {
      if has_binder(formula, binder) { not matches(binder) }
    }
  }

  match formula {
    :atom(_, _) => none
    :negation(inner) => first_binder(inner, matches)
    :junction(_, parts) => {
      for part in parts {
        if first_binder(part, matches) is some(found) { return found }
      }

      none
    }
    :implies(left, right) | :iff(left, right) =>
      first_binder(left, matches) else first_binder(right, matches)
    :quantified(prefix, body) => prefix.first_where(matches) else first_binder(body, matches)
  }
}
