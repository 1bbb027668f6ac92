// Moves the quantifiers of a logical formula outward or inward, replaces them with witness
// functions, or expands them over listed values.

pub module

import scan
import ./logic/parser
import ./logic/syntax

pub type Formula = syntax.Formula
pub type Term = syntax.Term
pub type Binder = syntax.Binder
pub type Quantifier = syntax.Quantifier
pub type Connective = syntax.Connective
pub type ParseError = scan.ParseError

// Reads a formula such as "forall o: Order. exists a: Person. approves(a, o)". A name that no
// quantifier binds is a constant.
pub fn parse(text: Str) -> Formula fails ParseError { parser.parse(text) }

// Builds a variable, a constant, or with arguments the application of a function.
pub fn term(name: Str, take arguments: List<Term> = []) -> Term { Term { name, arguments } }

pub fn atom(predicate: Str, take arguments: List<Term> = []) -> Formula {
  :atom(predicate, arguments)
}

pub fn equal(take left: Term, take right: Term) -> Formula { :atom(syntax.equality, [left, right]) }

pub fn all_of(take parts: List<Formula>) -> Formula { :junction(:all, parts) }

pub fn any_of(take parts: List<Formula>) -> Formula { :junction(:any, parts) }

// Pass "" as the sort of a variable that has none.
pub fn for_all(name: Str, sort: Str, take body: Formula) -> Formula {
  syntax.quantify([Binder { quantifier: :for_all, name, sort }], body)
}

// Pass "" as the sort of a variable that has none.
pub fn exists(name: Str, sort: Str, take body: Formula) -> Formula {
  syntax.quantify([Binder { quantifier: :exists, name, sort }], body)
}
