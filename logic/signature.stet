// Checks the sorts of some rules, and lists what their script has to declare.

import ./declarations { Declaration, ScriptError }
import ./inference { infer }
import ./names { Introduced }
import ./occurrences
import ./syntax { Formula }

// Both lists are in the byte order of their names.
pub data Signature { sorts: List<Text>, declarations: List<Declaration> }

pub fn signature_of(rules: [Formula], rows: [Introduced], own: [Declaration]) -> Signature
    fails ScriptError {
  var used = Set<Text>()
  for rule in rules { occurrences.add_symbols(edit used, rule) }

  given = of_witnesses(rows, used) + own.filter(each => used.has(each.name))
  var declarations = infer(rules, used, given)
  declarations.sort_by(each => each.name[..])
  Signature { sorts: sorts_in(rules, declarations).keys().sorted(), declarations }
}

// Returns what the rows say of each witness that's used.
fn of_witnesses(rows: [Introduced], used: Set<Text>) -> List<Declaration> fails ScriptError {
  var declarations = List<Declaration>(), seen = Set<Text>()
  for row in rows {
    :witness(parameters) = row.role else continue
    if not used.has(row.name) { continue }
    if seen.has(row.name) { fail ScriptError { name: row.name, reason: :two_rows } }

    seen.add(row.name)
    arguments = parameters.map(parameter => parameter.sort)
    declarations.push(Declaration { name: row.name, arguments, kind: :function(row.sort) })
  }

  declarations
}

// Collects each sort that a variable or a declaration has.
fn sorts_in(rules: [Formula], declarations: [Declaration]) -> Set<Text> {
  var sorts = Set<Text>()
  for rule in rules { occurrences.add_sorts(edit sorts, rule) }
  for declaration in declarations {
    sorts.extend(declaration.arguments)
    if declaration.kind is :function(sort) { sorts.add(sort) }
  }

  sorts
}
