// Writes rules as an SMT-LIB script. Each of the user's names gets a `$` or a `?` in front, so that
// none is one of the solver's own, and no variable hides a function.

import ./declarations { Declaration }
import ./labels { AssertionName }
import ./printer { name_bytes }
import ./signature { Signature }
import ./syntax { Binder, Domains, Formula, Term, equality }
import ./variables { Variables }

// `names` has an entry for each rule.
pub fn write_script(
  rules: [Formula],
  names: [AssertionName?],
  signature: Signature,
  domains: Domains,
) -> Text {
  wants_core = names.any(name => name is not none)
  var out = "", variables = Variables()
  if wants_core { out.add("(set-option :produce-unsat-cores true)\n") }
  out.add("(set-logic ALL)\n")
  for sort in signature.sorts { write_sort(edit out, sort, domains) }
  for declaration in signature.declarations { write_declaration(edit out, declaration) }
  for at, rule in rules {
    out.add(if names[at] is none { "(assert " } else { "(assert (! " })
    write_formula(edit out, rule, edit variables)
    if names[at] is some(name) { out.add(" :named {assertion_symbol(name)})") }
    out.add(")\n")
  }

  out.add("(check-sat)\n")
  if wants_core { out.add("(get-unsat-core)\n") }
  out
}

fn symbol(name: Str) -> Text { "${name.percent_encode(name_bytes)}" }

fn variable(name: Str) -> Text { "?{name.percent_encode(name_bytes)}" }

// Any `.` in a name or a label is escaped, so a symbol with a number is like no other.
fn assertion_symbol(name: AssertionName) -> Text {
  if name.number is some(number) { "{symbol(name.label)}.{number}" } else { symbol(name.label) }
}

// A datatype has just the values of its constructors, and they all differ.
fn write_sort(edit out: Text, sort: Str, domains: Domains) {
  listed = domains.get(sort) else return out.add("(declare-sort {symbol(sort)} 0)\n")
  constructors = Set.of(listed).keys().map(value => "({symbol(value)})").join(" ")
  out.add("(declare-datatype {symbol(sort)} ({constructors}))\n")
}

fn write_declaration(edit out: Text, declaration: Declaration) {
  arguments = declaration.arguments.map(sort => symbol(sort)).join(" ")
  result: Text = match declaration.kind {
    :predicate => "Bool"
    :function(sort) => symbol(sort)
  }

  out.add("(declare-fun {symbol(declaration.name)} ({arguments}) {result})\n")
}

fn write_formula(edit out: Text, formula: Formula, edit variables: Variables) {
  claim terminates
  claim variables.around == old variables.around

  // allow(deep-input): It goes as deep as the formula. Nothing limits the depth of one that's built
  // or pushed in, so README.md warns of the stack.
  match formula {
    :atom(name, arguments) if name == equality => write_call(edit out, "=", arguments, variables)
    :atom(name, arguments) => write_call(edit out, symbol(name), arguments, variables)
    :negation(inner) => {
      out.add("(not ")
      write_formula(edit out, inner, edit variables)
      out.add(")")
    }
    :junction(:all, []) => out.add("true")
    :junction(:any, []) => out.add("false")
    :junction(_, [only]) => write_formula(edit out, only, edit variables)
    :junction(connective, parts) => {
      out.add(if connective == :all { "(and" } else { "(or" })
      for part in parts {
        out.add(" ")
        write_formula(edit out, part, edit variables)
      }

      out.add(")")
    }
    :implies(left, right) | :iff(left, right) => {
      out.add(if formula is :iff(_, _) { "(= " } else { "(=> " })
      write_formula(edit out, left, edit variables)
      out.add(" ")
      write_formula(edit out, right, edit variables)
      out.add(")")
    }
    :quantified(prefix, body) => write_quantified(edit out, body, prefix, edit variables)
  }
}

// Adds the quantifiers that touch `prefix` to it, and then writes them all with their body.
fn write_quantified(
  edit out: Text,
  formula: Formula,
  take prefix: List<Binder>,
  edit variables: Variables,
) {
  claim variables.around == old variables.around

  match formula {
    :quantified(inner, body) => {
      prefix.extend(inner)
      write_quantified(edit out, body, prefix, edit variables)
    }
    :junction(_, [only]) => write_quantified(edit out, only, prefix, edit variables)
    else => {
      lists = shared_lists(prefix)
      for list in lists {
        declared = list.map(binder => "({variable(binder.name)} {symbol(binder.sort)})").join(" ")
        out.add("({list[0].quantifier.keyword} ({declared}) ")
      }

      hidden = variables.enter(prefix)
      write_formula(edit out, formula, edit variables)
      variables.leave(hidden)
      out.add(")".repeat(lists.size))
    }
  }
}

// Splits a prefix wherever its kind of quantifier changes, or a list would have a name twice.
fn shared_lists(prefix: [Binder]) -> List<[Binder]> {
  var lists = List<[Binder]>(), start = 0, names = Set<Str>()
  for at, binder in prefix {
    if binder.quantifier != prefix[start].quantifier or names.has(binder.name) {
      lists.push(prefix[start..at])
      (start, names) = (at, Set())
    }

    names.add(binder.name)
  }

  if not prefix.is_empty() { lists.push(prefix[start..]) }
  lists
}

fn write_call(edit out: Text, head: Str, arguments: [Term], variables: Variables) {
  if arguments.is_empty() { return out.add(head) }

  out.add("(")
  out.add(head)
  for argument in arguments {
    out.add(" ")
    if argument.arguments.is_empty() and variables.sort_of(argument.name) is not none {
      out.add(variable(argument.name))
    } else {
      write_call(edit out, symbol(argument.name), argument.arguments, variables)
    }
  }

  out.add(")")
}
