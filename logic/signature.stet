// Checks the sorts of some rules, and lists what their script has to declare.

import ./declarations { Declaration, ScriptError }
import ./inference { infer }
import ./meaning { is_value }
import ./names { Introduced }
import ./occurrences
import ./sort_meaning {
  Typing, are_declarations_for, declaration_in, declarations_in, given_for, has_no_other_fault,
  is_justified, is_listed, is_used, needs_sort, witness_count,
}
import ./syntax { Domains, Formula }

// Both lists are in the byte order of their names.
pub data Signature { sorts: List<Text>, declarations: List<Declaration> }

pub fn signature_of(
  rules: [Formula],
  rows: [Introduced],
  domains: Domains,
  own: [Declaration],
) -> Signature fails ScriptError {
  claim if succeeds {
    are_declarations_for(result.declarations, given_for(rules, rows, domains, own), rules, domains)
  }

  claim if succeeds {
    has_no_other_fault(result.declarations, rules, rows, domains)
  }

  claim if fails error { is_justified(error, rules, rows, domains, own) }

  used = names_used(rules)
  values = sorts_of_values(domains)
  prove every name: Text { values.has(name) == is_value(name, domains) } by {
    prove if values.get(name) is some(sort) { is_listed(name, sort, domains) }
    prove every sort, listed in domains {
      if listed.has(name) { is_listed(name, sort, domains) }
    }
  }

  (constants, witnesses) = (of_values(values, used), of_witnesses(rows, used))
  if witnesses.first_where(each => values.has(each.name)) is some(witness) {
    fail ScriptError { name: witness.name, reason: :listed_witness }
  }

  prove every row in rows {
    if row.role is :witness(_) and used.has(row.name) { witnesses.has(declaration_in(row)) }
  }

  spec meant = given_for(rules, rows, domains, own)
  prove every each in constants { declarations_in(domains).has(each) } by {
    prove each.kind is :function(sort)
      and is_listed(each.name, sort, domains)
      and each == Declaration { name: each.name, kind: :function(sort) }
  }

  prove every each in constants { meant.has(each) }
  prove every each in witnesses { meant.has(each) }

  given = constants + witnesses + own.filter(each => used.has(each.name))
  prove every each: Declaration { given.has(each) == meant.has(each) }
  proof meeting_alike(given, meant)

  var declarations = infer(rules, used, given)
  spec typing = Typing { declarations }
  prove every each in declarations { typing.has(each) }
  declarations.retain(each => not values.has(each.name))
  declarations.sort_by(each => each.name[..])
  prove typing.meets(meant, rules) and every each in declarations { typing.has(each) }
  prove are_declarations_for(declarations, meant, rules, domains)

  var sorts = sorts_in(rules, declarations)
  for sort, listed in domains {
    if listed.is_empty() and sorts.has(sort) {
      fail ScriptError { name: sort, reason: :empty_list }
    }
  }

  for sort, listed in domains {
    if not listed.is_empty() { sorts.add(sort) }
  }

  Signature { sorts: sorts.keys().sorted(), declarations }
}

proof fn meeting_alike(a: [Declaration], b: [Declaration]) {
  require every each: Declaration { a.has(each) == b.has(each) }
  claim every typing: Typing {
    (every each in a { typing.has(each) }) == every each in b { typing.has(each) }
  }
}

fn names_used(rules: [Formula]) -> Set<Text> {
  claim every name: Text { result.has(name) == is_used(name, rules) }

  var used = Set<Text>()
  for rule in rules { occurrences.add_symbols(edit used, rule) }
  used
}

// Returns the sort of each listed value.
fn sorts_of_values(domains: Domains) -> Map<Text, Text> fails ScriptError {
  claim if succeeds {
    every name: Text {
      every sort: Text { (result.get(name) == sort) == is_listed(name, sort, domains) }
    }
  }

  claim if fails error {
    error.reason is :two_lists(first, second)
      and first != second
      and is_listed(error.name, first, domains)
      and is_listed(error.name, second, domains)
  }

  var sorts = Map<Text, Text>()
  for sort, listed in domains {
    invariant every other, names in domains {
      _rest.has(other) or every name in names { sorts.get(name) == other }
    }

    spec before = sorts
    for done, name in listed {
      invariant every each, other in sorts { is_listed(each, other, domains) }
      invariant every each, other in before { sorts.get(each) == other }
      invariant every each in listed[..done] { sorts.get(each) == sort }

      if sorts.get(name) is some(other) and other != sort {
        fail ScriptError { name, reason: :two_lists(other, sort) }
      }

      sorts[name] = sort
    }
  }

  sorts
}

// Returns what the lists say of each value that's used.
fn of_values(sorts: Map<Text, Text>, used: Set<Text>) -> List<Declaration> {
  claim every each: Declaration {
    result.has(each)
      == (used.has(each.name)
        and each.arguments.is_empty()
        and each.kind is :function(sort)
        and sorts.get(each.name) == sort)
  }

  var declarations = List<Declaration>()
  for name, sort in sorts {
    invariant every each: Declaration {
      declarations.has(each)
        == (not _rest.has(each.name)
          and used.has(each.name)
          and each.arguments.is_empty()
          and each.kind is :function(other)
          and sorts.get(each.name) == other)
    }

    if used.has(name) {
      declarations.push(Declaration { name, kind: :function(sort) })
    }
  }

  declarations
}

// Returns what the rows say of each witness that's used.
fn of_witnesses(rows: [Introduced], used: Set<Text>) -> List<Declaration> fails ScriptError {
  claim if succeeds {
    every each: Declaration {
      result.has(each)
        == (used.has(each.name)
          and any row in rows { row.role is :witness(_) and each == declaration_in(row) })
    }
  }

  claim if succeeds {
    every name in used { witness_count(name, rows) <= 1 }
  }

  claim if fails error {
    error.reason is :two_rows and used.has(error.name) and witness_count(error.name, rows) > 1
  }

  var declarations = List<Declaration>(), seen = Set<Text>()
  for done, row in rows {
    invariant every name in used {
      witness_count(name, rows[..done]) == if seen.has(name) { 1 } else { 0 }
    }

    :witness(parameters) = row.role else continue
    if not used.has(row.name) { continue }
    if seen.has(row.name) { fail ScriptError { name: row.name, reason: :two_rows } }

    seen.add(row.name)
    arguments = parameters.map(parameter => parameter.sort)
    declarations.push(Declaration { name: row.name, arguments, kind: :function(row.sort) })
  }

  declarations
}

// Collects each sort that a variable or a declaration has.
fn sorts_in(rules: [Formula], declarations: [Declaration]) -> Set<Text> {
  claim every sort: Text { result.has(sort) == needs_sort(sort, rules, declarations) }

  var sorts = Set<Text>()
  for rule in rules { occurrences.add_sorts(edit sorts, rule) }
  for declaration in declarations {
    sorts.extend(declaration.arguments)
    if declaration.kind is :function(sort) { sorts.add(sort) }
  }

  sorts
}
