// Checks the sorts of some rules, and lists what their script has to declare.

import ./declarations { Declaration, ScriptError }
import ./inference { infer }
import ./occurrences
import ./syntax { Formula }

// Both lists are in the byte order of their names.
pub data Signature { sorts: List<Text>, declarations: List<Declaration> }

pub fn signature_of(rules: [Formula]) -> Signature fails ScriptError {
  var used = Set<Text>()
  for rule in rules { occurrences.add_symbols(edit used, rule) }

  var declarations = infer(rules, used)
  declarations.sort_by(each => each.name[..])
  Signature { sorts: sorts_in(rules, declarations).keys().sorted(), declarations }
}

// Collects each sort that a variable or a declaration has.
fn sorts_in(rules: [Formula], declarations: [Declaration]) -> Set<Text> {
  var sorts = Set<Text>()
  for rule in rules { occurrences.add_sorts(edit sorts, rule) }
  for declaration in declarations {
    sorts.extend(declaration.arguments)
    if declaration.kind is :function(sort) { sorts.add(sort) }
  }

  sorts
}
