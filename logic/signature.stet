// Checks the sorts of some rules, and lists what their script has to declare.

import ./declarations { Declaration, ScriptError }
import ./expansion { Domains }
import ./inference { infer }
import ./names { Introduced }
import ./occurrences
import ./syntax { Formula }

// Both lists are in the byte order of their names.
pub data Signature { sorts: List<Text>, declarations: List<Declaration> }

pub fn signature_of(
  rules: [Formula],
  rows: [Introduced],
  domains: Domains,
  own: [Declaration],
) -> Signature fails ScriptError {
  var used = Set<Text>()
  for rule in rules { occurrences.add_symbols(edit used, rule) }

  values = sorts_of_values(domains)
  given =
    of_values(values, used) + of_witnesses(rows, used) + own.filter(each => used.has(each.name))
  var declarations = infer(rules, used, given)
  declarations.retain(each => not values.has(each.name))
  declarations.sort_by(each => each.name[..])

  var sorts = sorts_in(rules, declarations)
  for sort, listed in domains {
    if not listed.is_empty() {
      sorts.add(sort)
    } else if sorts.has(sort) {
      fail ScriptError { name: sort, reason: :empty_list }
    }
  }

  Signature { sorts: sorts.keys().sorted(), declarations }
}

// Returns the sort of each listed value.
fn sorts_of_values(domains: Domains) -> Map<Text, Text> fails ScriptError {
  var sorts = Map<Text, Text>()
  for sort, listed in domains {
    for name in listed {
      if sorts.get(name) is some(other) and other != sort {
        fail ScriptError { name, reason: :two_lists(other, sort) }
      }

      sorts[name] = sort
    }
  }

  sorts
}

// Returns what the lists say of each value that's used.
fn of_values(sorts: Map<Text, Text>, used: Set<Text>) -> List<Declaration> {
  var declarations = List<Declaration>()
  for name, sort in sorts {
    if used.has(name) {
      declarations.push(Declaration { name, kind: :function(sort) })
    }
  }

  declarations
}

// Returns what the rows say of each witness that's used.
fn of_witnesses(rows: [Introduced], used: Set<Text>) -> List<Declaration> fails ScriptError {
  var declarations = List<Declaration>(), seen = Set<Text>()
  for row in rows {
    :witness(parameters) = row.role else continue
    if not used.has(row.name) { continue }
    if seen.has(row.name) { fail ScriptError { name: row.name, reason: :two_rows } }

    seen.add(row.name)
    arguments = parameters.map(parameter => parameter.sort)
    declarations.push(Declaration { name: row.name, arguments, kind: :function(row.sort) })
  }

  declarations
}

// Collects each sort that a variable or a declaration has.
fn sorts_in(rules: [Formula], declarations: [Declaration]) -> Set<Text> {
  var sorts = Set<Text>()
  for rule in rules { occurrences.add_sorts(edit sorts, rule) }
  for declaration in declarations {
    sorts.extend(declaration.arguments)
    if declaration.kind is :function(sort) { sorts.add(sort) }
  }

  sorts
}
