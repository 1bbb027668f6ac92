// Checks the sorts of some rules, and lists what their script has to declare.

import ./declarations { Declaration, ScriptError }
import ./given { Given, collect_given }
import ./inference { infer }
import ./names { Introduced }
import ./occurrences
import ./sort_meaning {
  Typing, are_declarations_for, given_for, has_no_other_fault, is_justified, is_to_blame,
  needs_no_empty_list, needs_sort,
}
import ./syntax { Domains, Formula }

// Both lists are in the byte order of their names.
pub data Signature { sorts: List<Text>, declarations: List<Declaration> }

pub fn signature_of(
  rules: [Formula],
  rows: [Introduced],
  domains: Domains,
  own: [Declaration],
) -> Signature fails ScriptError {
  claim if succeeds {
    are_declarations_for(result.declarations, given_for(rules, rows, domains, own), rules, domains)
  }

  claim if succeeds {
    has_no_other_fault(result.declarations, rules, rows, domains)
  }

  claim if fails error { is_justified(error, rules, rows, domains, own) }

  given = collect_given(rules, rows, domains, own)
  proof meeting_alike(given.declarations, given_for(rules, rows, domains, own))
  declarations = declarations_for(rules, given)
  Signature { sorts: sorts_to_declare(rules, declarations, domains), declarations }
}

// Infers a declaration for each name, and leaves out the values, which their lists declare.
fn declarations_for(rules: [Formula], given: Given) -> List<Declaration> fails ScriptError {
  claim if succeeds {
    every domains: Domains {
      if given.has_names_of(rules, domains) {
        are_declarations_for(result, given.declarations, rules, domains)
      }
    }
  }

  claim if fails error {
    error.reason is :two_declarations(_, _) and is_to_blame(error.rule, given.declarations, rules)
  }

  var declarations = infer(rules, given.used, given.declarations)
  spec typing = Typing { declarations }
  prove every each in declarations { typing.has(each) }
  declarations.retain(each => not given.values.has(each.name))
  declarations.sort_by(each => each.name[..])
  declarations
}

proof fn meeting_alike(a: [Declaration], b: [Declaration]) {
  require every each: Declaration { a.has(each) == b.has(each) }
  claim every typing: Typing {
    (every each in a { typing.has(each) }) == every each in b { typing.has(each) }
  }
}

// Lists the sorts that are needed, and those that have values listed.
fn sorts_to_declare(rules: [Formula], declarations: [Declaration], domains: Domains) -> List<Text>
    fails ScriptError {
  claim if succeeds { needs_no_empty_list(declarations, rules, domains) }
  claim if fails error {
    error.reason is :empty_list
      and domains.get(error.name) is some([])
      and needs_sort(error.name, rules, declarations)
  }

  var sorts = sorts_in(rules, declarations)
  for sort, listed in domains {
    if listed.is_empty() and sorts.has(sort) {
      fail ScriptError { name: sort, reason: :empty_list }
    }
  }

  for sort, listed in domains {
    if not listed.is_empty() { sorts.add(sort) }
  }

  sorts.keys().sorted()
}

// Collects each sort that a variable or a declaration has.
fn sorts_in(rules: [Formula], declarations: [Declaration]) -> Set<Text> {
  claim every sort: Text { result.has(sort) == needs_sort(sort, rules, declarations) }

  var sorts = Set<Text>()
  for rule in rules { occurrences.add_sorts(edit sorts, rule) }
  for declaration in declarations {
    sorts.extend(declaration.arguments)
    if declaration.kind is :function(sort) { sorts.add(sort) }
  }

  sorts
}
