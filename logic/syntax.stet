// Formulas of first-order logic, over the user's own predicates, functions and sorts.

import ./meaning {
  adds_no_name, always_agree, has_binder, has_plain_quantifiers, has_terms_of, is_free_in,
  is_junction, is_narrow, is_normal, is_prenex, is_quantifier_free, size_of,
}
import ./printer
import ../proofs/forecasting { matrix_extent, variable_count }
import ../proofs/prefixes
import ../proofs/sizing { is_join, spliced }

// With arguments, a term applies a function. Without, it's a variable if an enclosing quantifier
// binds its name, and otherwise a constant.
pub data Term { name: Text, arguments: List<Term> = [] }

// A quantifier is a junction over its domain, and distributes over junctions of that kind.
pub table Quantifier | keyword: Str | connective: Connective {
  for_all            | "forall"     | :all
  exists             | "exists"     | :any
}

pub type Connective = all | any

// One quantifier with its variable. The sort names the domain that the variable ranges over, and
// variables that are given no sort share the one whose name is empty.
pub data Binder { quantifier: Quantifier, name: Text, sort: Text = "" }

// A junction of no parts is a truth value: all of nothing is true, and any of nothing is false.
// Junctions and prefixes are lists so that thousands of rules or values don't make a deep tree.
pub type Formula =
  | atom(Text, List<Term>)
  | negation(Formula)
  | junction(Connective, List<Formula>)
  | implies(Formula, Formula)
  | iff(Formula, Formula)
  | quantified(List<Binder>, Formula)

// The names of the constants that make up each sort.
pub type Domains = Map<Text, List<Text>>

pub Term is Shown {
  fn text(self) -> Text {
    var out = ""
    printer.write_term(edit out, self)
    out
  }
}

pub Formula is Shown {
  fn text(self) -> Text {
    var out = ""
    printer.write_formula(edit out, self)
    out
  }
}

// Equality is the predicate with this name. No rewrite treats it specially.
pub const equality = "="

// Puts a prefix in front of a formula, and merges it with the one that the formula may have.
pub fn quantify(take prefix: List<Binder>, take body: Formula) -> Formula {
  claim always_agree(result, :quantified(old prefix, old body))
  claim every binder: Binder {
    has_binder(result, binder) == has_binder(:quantified(old prefix, old body), binder)
  }

  claim adds_no_name(result, :quantified(old prefix, old body))
  claim has_terms_of(result, :quantified(old prefix, old body))
  claim if is_normal(old body) { is_normal(result) }
  claim if has_plain_quantifiers(old body) { has_plain_quantifiers(result) }
  claim if is_quantifier_free(old body) { is_prenex(result) }
  claim if (old prefix).is_empty() { result == old body } else { result is :quantified(_, _) }
  claim size_of(result) == (old prefix).size + size_of(old body)
  claim matrix_extent(result) == matrix_extent(old body)
  claim variable_count(result) == (old prefix).size + variable_count(old body)

  if prefix.is_empty() { return body }

  proof if body is :quantified(inner, rest) { prefixes.merging(prefix, inner, rest) }
  match take body {
    :quantified(inner, rest) => :quantified(prefix + inner, rest)
    other => :quantified(prefix, other)
  }
}

// Joins parts, and splices in those that are junctions of the same kind. One part stands alone.
pub fn join(connective: Connective, take parts: List<Formula>) -> Formula {
  claim always_agree(result, :junction(connective, old parts))
  claim is_join(result, connective, old parts)
  claim every name: Text {
    is_free_in(name, result) == is_free_in(name, :junction(connective, old parts))
  }

  claim adds_no_name(result, :junction(connective, old parts))
  claim has_terms_of(result, :junction(connective, old parts))
  claim if every part in old parts { is_normal(part) } { is_normal(result) }
  claim if every part in old parts { is_narrow(part) } { is_narrow(result) }
  claim if every part in old parts { not is_junction(part, connective) } {
    result == if (old parts).size == 1 { (old parts)[0] } else { :junction(connective, old parts) }
  }

  claim if every part in old parts { has_plain_quantifiers(part) } { has_plain_quantifiers(result) }
  claim if every part in old parts { is_quantifier_free(part) } { is_quantifier_free(result) }
  claim every binder: Binder {
    if has_binder(result, binder) {
      any part in old parts { has_binder(part, binder) }
    }
  }

  var flat = List<Formula>()
  for done, part in take parts {
    // `flat` has the members of the parts so far.
    invariant flat == spliced(connective, (old parts)[..done])

    // Splicing doesn't change what the parts so far mean together.
    invariant always_agree(:junction(connective, flat), :junction(connective, (old parts)[..done]))
    invariant if every each in old parts { not is_junction(each, connective) } {
      flat == (old parts)[..done]
    }

    invariant if every each in old parts { is_narrow(each) } {
      every each in flat { is_narrow(each) and not is_junction(each, connective) }
    }

    match take part {
      :junction(inner, members) if inner == connective => flat.append(members)
      other => flat.push(other)
    }
  }

  if flat.size == 1 { flat.remove(0) } else { :junction(connective, flat) }
}

pub fn Formula.has_quantifier(self) -> Bool {
  claim result == not is_quantifier_free(self)

  match self {
    :atom(_, _) => false
    :negation(inner) => inner.has_quantifier()
    :junction(_, parts) => parts.any(part => part.has_quantifier())
    :implies(left, right) | :iff(left, right) => left.has_quantifier() or right.has_quantifier()
    :quantified(prefix, body) => not prefix.is_empty() or body.has_quantifier()
  }
}

pub fn Formula.has_quantifier_in_iff(self) -> Bool {
  match self {
    :atom(_, _) => false
    :negation(inner) | :quantified(_, inner) => inner.has_quantifier_in_iff()
    :junction(_, parts) => parts.any(part => part.has_quantifier_in_iff())
    :implies(left, right) => left.has_quantifier_in_iff() or right.has_quantifier_in_iff()
    :iff(_, _) => @has_quantifier()
  }
}
