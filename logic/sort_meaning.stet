// What it means for rules to fit some declarations. The claims of `smt_script` are stated in these
// terms, and none of this is ever run.

import ./declarations { Declaration }
import ./meaning { has_symbol }
import ./syntax { Binder, Formula, Term, equality }

// Any choice of at most one declaration for each name. Of several in the list, the first counts.
pub spec data Typing { declarations: List<Declaration> }

// `=` has no declaration, so all that fits it is an equation between two terms of one sort.
pub spec fn Typing.get(self, name: Text) -> Declaration? {
  opaque
  if name == equality { none } else { @declarations.first_where(each => each.name == name) }
}

pub spec fn Typing.has(self, declaration: Declaration) -> Bool {
  @get(declaration.name) == declaration
}

// The sort that the nearest of the enclosing quantifiers gives a name, if any binds it.
pub spec fn bound_sort(name: Text, around: [Binder]) -> Text? {
  nearest = around.last() else return none
  if nearest.name == name { nearest.sort } else { bound_sort(name, around[..around.size - 1]) }
}

// This is none if the term, or any inside it, uses a name other than as declared.
pub spec fn Typing.sort_of(self, term: Term, around: [Binder]) -> Text? {
  if term.arguments.is_empty() and bound_sort(term.name, around) is some(sort) { return sort }

  declaration = @get(term.name) else return none
  :function(sort) = declaration.kind else return none
  if @have_sorts(term.arguments, declaration.arguments, around) { sort } else { none }
}

pub spec fn Typing.have_sorts(self, terms: [Term], sorts: [Text], around: [Binder]) -> Bool {
  terms.size == sorts.size and every at, term in terms { @sort_of(term, around) == sorts[at] }
}

// Says that a formula uses each name only as declared.
pub spec fn Typing.fits(self, formula: Formula, around: [Binder]) -> Bool {
  match formula {
    :atom(name, terms) => if name == equality {
      terms.size == 2
        and @sort_of(terms[0], around) is some(sort)
        and @sort_of(terms[1], around) == sort
    } else {
      @get(name) is some(declaration)
        and declaration.kind == :predicate
        and @have_sorts(terms, declaration.arguments, around)
    }
    :negation(inner) => @fits(inner, around)
    :junction(_, parts) => every part in parts { @fits(part, around) }
    :implies(left, right) | :iff(left, right) => @fits(left, around) and @fits(right, around)
    :quantified(prefix, body) => @fits(body, around + prefix)
  }
}

pub spec fn Typing.meets(self, given: [Declaration], rules: [Formula]) -> Bool {
  (every declaration in given { @has(declaration) }) and every rule in rules { @fits(rule, []) }
}

pub spec fn can_be_met(given: [Declaration], rules: [Formula]) -> Bool {
  any typing: Typing { typing.meets(given, rules) }
}

// Says that a typing agrees with a declaration, except perhaps where that has no sort.
pub spec fn Typing.confirms(self, declaration: Declaration) -> Bool {
  other = @get(declaration.name) else return false
  other.arguments.size == declaration.arguments.size
    and (other.kind == declaration.kind
      or (declaration.kind == :function("") and other.kind != :predicate))
    and every at, sort in declaration.arguments { sort.is_empty() or sort == other.arguments[at] }
}

pub spec fn declares(declarations: [Declaration], name: Text) -> Bool {
  any declaration in declarations { declaration.name == name }
}

pub spec fn declares_each_once(declarations: [Declaration]) -> Bool {
  every later in 0..declarations.size {
    every earlier in 0..later { declarations[earlier].name != declarations[later].name }
  }
}

pub spec fn is_used(name: Text, rules: [Formula]) -> Bool {
  any rule in rules { has_symbol(rule, name) }
}
