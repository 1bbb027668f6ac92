// Writes formulas as text. It has parentheses wherever a reader might hesitate, such as around an
// `and` inside an `or`, and not only where the grammar needs them.

import ./syntax { Binder, Formula, Term, equality }

pub fn is_keyword(word: Str) -> Bool {
  word is "forall" | "exists" | "not" | "and" | "or" | "true" | "false"
}

pub const name_bytes = ascii_set_where(c => c is 'a'..='z' | 'A'..='Z' | '0'..='9' | '_')

pub fn write_name(edit out: Text, name: Str) {
  if not name.is_empty() and name.bytes.all(b => name_bytes.has(b)) and not is_keyword(name) {
    out.add(name)
  } else {
    escaped = name.replace(`\`, `\\`).replace(`"`, `\"`)
    out.add("\"{escaped}\"")
  }
}

pub fn write_term(edit out: Text, term: Term) { write_call(edit out, term.name, term.arguments) }

fn write_call(edit out: Text, name: Str, arguments: [Term]) {
  write_name(edit out, name)
  if arguments.is_empty() { return }

  for at, argument in arguments {
    out.add(if at == 0 { "(" } else { ", " })
    write_call(edit out, argument.name, argument.arguments)
  }

  out.add(")")
}

pub fn write_formula(edit out: Text, formula: Formula) {
  claim terminates

  // allow(deep-input): It goes as deep as the formula. Nothing limits the depth of one that's built
  // or pushed in, so README.md warns of the stack.
  match formula {
    :atom(name, [left, right]) if name == equality => write_infix(edit out, left, " = ", right)
    :atom(name, arguments) => write_call(edit out, name, arguments)
    :negation(:atom(name, [left, right])) if name == equality => {
      write_infix(edit out, left, " != ", right)
    }
    :negation(inner) => {
      out.add("not ")
      write_grouped(edit out, inner, not is_simple(inner))
    }
    :junction(:all, []) => out.add("true")
    :junction(:any, []) => out.add("false")
    :junction(_, [only]) => write_formula(edit out, only)
    :junction(connective, parts) => {
      for at, part in parts {
        if at > 0 {
          out.add(if connective == :all { " and " } else { " or " })
        }

        write_grouped(edit out, part, not is_simple(part))
      }
    }
    :implies(left, right) => write_arrow(edit out, left, " -> ", right)
    :iff(left, right) => write_arrow(edit out, left, " <-> ", right)
    :quantified(prefix, body) => {
      write_prefix(edit out, prefix)
      write_formula(edit out, body)
    }
  }
}

fn write_infix(edit out: Text, left: Term, operator: Str, right: Term) {
  write_term(edit out, left)
  out.add(operator)
  write_term(edit out, right)
}

fn write_arrow(edit out: Text, left: Formula, arrow: Str, right: Formula) {
  write_grouped(edit out, left, not can_flank_arrow(left))
  out.add(arrow)
  write_grouped(edit out, right, not can_flank_arrow(right))
}

fn write_grouped(edit out: Text, formula: Formula, has_parentheses: Bool) {
  if has_parentheses { out.add("(") }
  write_formula(edit out, formula)
  if has_parentheses { out.add(")") }
}

fn is_simple(formula: Formula) -> Bool { formula is :atom(_, _) | :negation(_) | :junction(_, []) }

fn can_flank_arrow(formula: Formula) -> Bool {
  is_simple(formula) or (formula is :junction(_, parts) and parts.size > 1)
}

fn write_prefix(edit out: Text, prefix: [Binder]) {
  for at, binder in prefix {
    if at == 0 or not share_keyword(prefix[at - 1], binder) {
      out.add("{if at == 0 { "" } else { ". " }}{binder.quantifier.keyword} ")
    } else {
      out.add(", ")
    }

    write_name(edit out, binder.name)
    if not binder.sort.is_empty() {
      out.add(": ")
      write_name(edit out, binder.sort)
    }
  }

  if not prefix.is_empty() { out.add(". ") }
}

// In "forall x, y: Person" both variables have the sort, so one without a sort can't lead one with.
fn share_keyword(first: Binder, second: Binder) -> Bool {
  first.quantifier == second.quantifier and (second.sort.is_empty() or not first.sort.is_empty())
}
