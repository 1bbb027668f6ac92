// Collects what the lists, the witnesses' rows and the caller's own declarations say of the names
// that some rules use, and refuses lists and rows that clash.

import ./declarations { Declaration, ScriptError }
import ./meaning { is_value }
import ./names { Introduced }
import ./occurrences
import ./sort_meaning {
  declaration_in, declarations_in, given_for, has_no_listed_witness, has_no_value_in_two_lists,
  has_no_witness_in_two_rows, is_justified, is_listed, is_used, witness_count,
}
import ./syntax { Domains, Formula }
import ./witness_meaning { is_witness }

// `used` has the rules' predicates, functions and constants, and `values` has each listed value's
// sort.
pub data Given { used: Set<Text>, values: Map<Text, Text>, declarations: List<Declaration> }

pub spec fn Given.has_names_of(self, rules: [Formula], domains: Domains) -> Bool {
  (every each in @declarations { @used.has(each.name) }) and every name: Text {
    @used.has(name) == is_used(name, rules) and @values.has(name) == is_value(name, domains)
  }
}

pub fn collect_given(
  rules: [Formula],
  rows: [Introduced],
  domains: Domains,
  own: [Declaration],
) -> Given fails ScriptError {
  spec meant = given_for(rules, rows, domains, own)

  claim if succeeds { result.has_names_of(rules, domains) }
  claim if succeeds {
    every each: Declaration { result.declarations.has(each) == meant.has(each) }
  }

  claim if succeeds {
    has_no_value_in_two_lists(domains)
      and has_no_witness_in_two_rows(rules, rows)
      and has_no_listed_witness(rules, rows, domains)
  }

  claim if fails error { is_justified(error, rules, rows, domains, own) }

  (used, values) = (names_used(rules), sorts_of_values(domains))
  (constants, witnesses) = (of_values(values, used), of_witnesses(rows, used, values))
  proof declaring_values(constants, domains)
  prove every each in constants { meant.has(each) }
  prove every each in witnesses { meant.has(each) }
  declarations = constants + witnesses + own.filter(each => used.has(each.name))
  Given { used, values, declarations }
}

proof fn declaring_values(constants: [Declaration], domains: Domains) {
  require every each in constants {
    each.arguments.is_empty()
      and each.kind is :function(sort)
      and is_listed(each.name, sort, domains)
  }

  claim every each in constants { declarations_in(domains).has(each) }
}

fn names_used(rules: [Formula]) -> Set<Text> {
  claim every name: Text { result.has(name) == is_used(name, rules) }

  var used = Set<Text>()
  for rule in rules { occurrences.add_symbols(edit used, rule) }
  used
}

// Returns the sort of each listed value.
fn sorts_of_values(domains: Domains) -> Map<Text, Text> fails ScriptError {
  claim if succeeds {
    every name: Text {
      every sort: Text { (result.get(name) == sort) == is_listed(name, sort, domains) }
    }
  }

  claim if succeeds {
    every name: Text { result.has(name) == is_value(name, domains) }
  }

  claim if fails error {
    error.reason is :two_lists(first, second)
      and first != second
      and is_listed(error.name, first, domains)
      and is_listed(error.name, second, domains)
  }

  var sorts = Map<Text, Text>()
  for sort, listed in domains {
    invariant every other, names in domains {
      _rest.has(other) or every name in names { sorts.get(name) == other }
    }

    spec before = sorts
    for done, name in listed {
      invariant every each, other in sorts { is_listed(each, other, domains) }
      invariant every each, other in before { sorts.get(each) == other }
      invariant every each in listed[..done] { sorts.get(each) == sort }

      if sorts.get(name) is some(other) and other != sort {
        fail ScriptError { name, reason: :two_lists(other, sort) }
      }

      sorts[name] = sort
    }
  }

  sorts
}

// Returns what the lists say of each value that's used.
fn of_values(sorts: Map<Text, Text>, used: Set<Text>) -> List<Declaration> {
  claim every each: Declaration {
    result.has(each)
      == (used.has(each.name)
        and each.arguments.is_empty()
        and each.kind is :function(sort)
        and sorts.get(each.name) == sort)
  }

  var declarations = List<Declaration>()
  for name, sort in sorts {
    invariant every each: Declaration {
      declarations.has(each)
        == (not _rest.has(each.name)
          and used.has(each.name)
          and each.arguments.is_empty()
          and each.kind is :function(other)
          and sorts.get(each.name) == other)
    }

    if used.has(name) {
      declarations.push(Declaration { name, kind: :function(sort) })
    }
  }

  declarations
}

// Returns what the rows say of each witness that's used. None may have two rows, or be in `values`.
fn of_witnesses(rows: [Introduced], used: Set<Text>, values: Map<Text, Text>) -> List<Declaration>
    fails ScriptError {
  claim if succeeds {
    every each: Declaration {
      result.has(each)
        == (used.has(each.name)
          and any row in rows { row.role is :witness(_) and each == declaration_in(row) })
    }
  }

  claim if succeeds {
    every name in used { witness_count(name, rows) <= 1 }
  }

  claim if succeeds {
    every row in rows {
      if row.role is :witness(_) and used.has(row.name) { not values.has(row.name) }
    }
  }

  claim if fails error {
    used.has(error.name) and match error.reason {
      :two_rows => witness_count(error.name, rows) > 1
      :listed_witness => is_witness(error.name, rows) and values.has(error.name)
      else => false
    }
  }

  var declarations = List<Declaration>(), seen = Set<Text>()
  for done, row in rows {
    invariant every name in used {
      witness_count(name, rows[..done]) == if seen.has(name) { 1 } else { 0 }
    }

    :witness(parameters) = row.role else continue
    if not used.has(row.name) { continue }
    if seen.has(row.name) { fail ScriptError { name: row.name, reason: :two_rows } }

    seen.add(row.name)
    arguments = parameters.map(parameter => parameter.sort)
    declarations.push(Declaration { name: row.name, arguments, kind: :function(row.sort) })
  }

  if declarations.first_where(each => values.has(each.name)) is some(witness) {
    fail ScriptError { name: witness.name, reason: :listed_witness }
  }

  prove every row in rows {
    if row.role is :witness(_) and used.has(row.name) { declarations.has(declaration_in(row)) }
  }

  declarations
}
