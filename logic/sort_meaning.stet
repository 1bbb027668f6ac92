// What it means for rules to fit some declarations. The claims of `smt_script` are stated in these
// terms, and none of this is ever run.

import ./declarations { Declaration, ScriptError }
import ./meaning { has_symbol, is_value }
import ./names { Introduced }
import ./syntax { Binder, Domains, Formula, Term, equality }
import ./witness_meaning { is_witness, parameters_of }

// Any choice of at most one declaration for each name. Of several in the list, the first counts.
pub spec data Typing { declarations: List<Declaration> }

// `=` has no declaration, so all that fits it is an equation between two terms of one sort.
pub spec fn Typing.get(self, name: Text) -> Declaration? {
  opaque
  if name == equality { none } else { @declarations.first_where(each => each.name == name) }
}

pub spec fn Typing.has(self, declaration: Declaration) -> Bool {
  @get(declaration.name) == declaration
}

// The sort that the nearest of the enclosing quantifiers gives a name, if any binds it.
pub spec fn bound_sort(name: Text, around: [Binder]) -> Text? {
  nearest = around.last() else return none
  if nearest.name == name { nearest.sort } else { bound_sort(name, around[..around.size - 1]) }
}

// This is none if the term, or any inside it, uses a name other than as declared.
pub spec fn Typing.sort_of(self, term: Term, around: [Binder]) -> Text? {
  if term.arguments.is_empty() and bound_sort(term.name, around) is some(sort) { return sort }

  declaration = @get(term.name) else return none
  :function(sort) = declaration.kind else return none
  if @have_sorts(term.arguments, declaration.arguments, around) { sort } else { none }
}

pub spec fn Typing.have_sorts(self, terms: [Term], sorts: [Text], around: [Binder]) -> Bool {
  terms.size == sorts.size and every at, term in terms { @sort_of(term, around) == sorts[at] }
}

// Says that a formula uses each name only as declared.
pub spec fn Typing.fits(self, formula: Formula, around: [Binder]) -> Bool {
  match formula {
    :atom(name, terms) => if name == equality {
      terms.size == 2
        and @sort_of(terms[0], around) is some(sort)
        and @sort_of(terms[1], around) == sort
    } else {
      @get(name) is some(declaration)
        and declaration.kind == :predicate
        and @have_sorts(terms, declaration.arguments, around)
    }
    :negation(inner) => @fits(inner, around)
    :junction(_, parts) => every part in parts { @fits(part, around) }
    :implies(left, right) | :iff(left, right) => @fits(left, around) and @fits(right, around)
    :quantified(prefix, body) => @fits(body, around + prefix)
  }
}

pub spec fn Typing.meets(self, given: [Declaration], rules: [Formula]) -> Bool {
  (every declaration in given { @has(declaration) }) and every rule in rules { @fits(rule, []) }
}

pub spec fn can_be_met(given: [Declaration], rules: [Formula]) -> Bool {
  any typing: Typing { typing.meets(given, rules) }
}

// Says that a rule is the first that can't fit the earlier ones and what's given. If no rule is
// named, what's given can't be met by itself.
pub spec fn is_to_blame(rule: Int?, given: [Declaration], rules: [Formula]) -> Bool {
  number = rule else return not can_be_met(given, [])
  1 <= number <= rules.size
    and can_be_met(given, rules[..number - 1])
    and not can_be_met(given, rules[..number])
}

// Says that a typing agrees with a declaration, except perhaps where that has no sort.
pub spec fn Typing.confirms(self, declaration: Declaration) -> Bool {
  other = @get(declaration.name) else return false
  other.arguments.size == declaration.arguments.size
    and (other.kind == declaration.kind
      or (declaration.kind == :function("") and other.kind != :predicate))
    and every at, sort in declaration.arguments { sort.is_empty() or sort == other.arguments[at] }
}

pub spec fn declares(declarations: [Declaration], name: Text) -> Bool {
  any declaration in declarations { declaration.name == name }
}

pub spec fn declares_each_once(declarations: [Declaration]) -> Bool {
  every later in 0..declarations.size {
    every earlier in 0..later { declarations[earlier].name != declarations[later].name }
  }
}

pub spec fn is_used(name: Text, rules: [Formula]) -> Bool {
  any rule in rules { has_symbol(rule, name) }
}

pub spec fn declaration_in(row: Introduced) -> Declaration {
  Declaration {
    name: row.name,
    arguments: parameters_of(row).map(parameter => parameter.sort),
    kind: :function(row.sort),
  }
}

// All that the lists, the witnesses' rows and the caller's own declarations say of the names that
// the rules use.
pub spec fn given_for(
  rules: [Formula],
  rows: [Introduced],
  domains: Domains,
  own: [Declaration],
) -> [Declaration] {
  witnesses = rows.filter(row => row.role is :witness(_)).map(row => declaration_in(row))
  (declarations_in(domains) + witnesses + own).filter(each => is_used(each.name, rules))
}

// Makes each listed value a constant of its list's sort.
pub spec fn declarations_in(domains: Domains) -> [Declaration] {
  opaque

  claim every each in result {
    each.arguments.is_empty()
      and each.kind is :function(sort)
      and is_listed(each.name, sort, domains)
  }

  claim every sort, listed in domains {
    every name in listed { result.has(Declaration { name, kind: :function(sort) }) }
  }

  domains.entry_list()
    .flat_map(list => list.value.map(name => Declaration { name, kind: :function(list.key) }))
}

pub spec fn is_listed(name: Text, sort: Text, domains: Domains) -> Bool {
  domains.get(sort) is some(listed) and listed.has(name)
}

// Says that these are the declarations to return. There's one for each name that's used, but for
// `=` and the values, in order. The rules fit them, and they have a sort only where it's forced.
pub spec fn are_declarations_for(
  declarations: [Declaration],
  given: [Declaration],
  rules: [Formula],
  domains: Domains,
) -> Bool {
  (every at in 1..declarations.size { declarations[at - 1].name < declarations[at].name })
    and (every name: Text {
      declares(declarations, name)
        == (is_used(name, rules) and name != equality and not is_value(name, domains))
    })
    and (any typing: Typing {
      typing.meets(given, rules) and every each in declarations { typing.has(each) }
    })
    and every typing: Typing {
      if typing.meets(given, rules) {
        every each in declarations { typing.confirms(each) }
      }
    }
}

// Says that a variable or a declaration has a sort.
pub spec fn needs_sort(sort: Text, rules: [Formula], declarations: [Declaration]) -> Bool {
  (any rule in rules { has_variable_of(rule, sort) })
    or any each in declarations { each.arguments.has(sort) or each.kind == :function(sort) }
}

pub spec fn has_variable_of(formula: Formula, sort: Text) -> Bool {
  match formula {
    :atom(_, _) => false
    :negation(inner) => has_variable_of(inner, sort)
    :junction(_, parts) => any part in parts { has_variable_of(part, sort) }
    :implies(left, right) | :iff(left, right) =>
      has_variable_of(left, sort) or has_variable_of(right, sort)
    :quantified(prefix, body) =>
      (any binder in prefix { binder.sort == sort }) or has_variable_of(body, sort)
  }
}

pub spec fn witness_count(name: Text, rows: [Introduced]) -> Int {
  rows.count(row => row.name == name and row.role is :witness(_))
}

// Says that the reason in a refusal is true.
pub spec fn is_justified(
  error: ScriptError,
  rules: [Formula],
  rows: [Introduced],
  domains: Domains,
  own: [Declaration],
) -> Bool {
  (name, given) = (error.name, given_for(rules, rows, domains, own))
  match error.reason {
    :two_declarations(_, _) => is_to_blame(error.rule, given, rules)
    :two_lists(first, second) =>
      first != second and is_listed(name, first, domains) and is_listed(name, second, domains)
    :two_rows => is_used(name, rules) and witness_count(name, rows) > 1
    :empty_list => domains.get(name) is some([]) and any declarations: List<Declaration> {
      are_declarations_for(declarations, given, rules, domains)
        and needs_sort(name, rules, declarations)
    }
    :listed_witness => is_used(name, rules) and is_witness(name, rows) and is_value(name, domains)
  }
}

// Says that there's no reason to refuse rules that have these declarations. That they have any
// rules out `:two_declarations`, and each of the other four reasons has a line here.
pub spec fn has_no_other_fault(
  declarations: [Declaration],
  rules: [Formula],
  rows: [Introduced],
  domains: Domains,
) -> Bool {
  has_no_value_in_two_lists(domains)
    and has_no_witness_in_two_rows(rules, rows)
    and needs_no_empty_list(declarations, rules, domains)
    and has_no_listed_witness(rules, rows, domains)
}

pub spec fn has_no_value_in_two_lists(domains: Domains) -> Bool {
  every first, listed in domains {
    every second, others in domains {
      first == second or every name in listed { not others.has(name) }
    }
  }
}

pub spec fn has_no_witness_in_two_rows(rules: [Formula], rows: [Introduced]) -> Bool {
  every name: Text {
    if is_used(name, rules) { witness_count(name, rows) <= 1 }
  }
}

pub spec fn needs_no_empty_list(
  declarations: [Declaration],
  rules: [Formula],
  domains: Domains,
) -> Bool {
  every sort, listed in domains {
    if needs_sort(sort, rules, declarations) { not listed.is_empty() }
  }
}

// A witness may stand for any member of its sort, so it mustn't be pinned to a listed one.
pub spec fn has_no_listed_witness(rules: [Formula], rows: [Introduced], domains: Domains) -> Bool {
  every row in rows {
    if row.role is :witness(_) and is_used(row.name, rules) { not is_value(row.name, domains) }
  }
}
