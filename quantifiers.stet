// Moves the quantifiers of a logical formula outward or inward, replaces them with witness
// functions, or expands them over listed values. It also writes formulas as a script for a solver.
//
// `parse` comes first, and then the rewrites, `smt_script` and the calls that build a formula.

pub module

part logic/promises

import scan
import ./logic/declarations as declaring
import ./logic/expansion
import ./logic/inward
import ./logic/labels { assertion_names, has_right_label, with_label }
import ./logic/meaning {
  adds_no_name, agree_over, are_equivalent, has_binder, has_symbol, is_all_listed, is_narrow,
  is_none_listed, is_prenex, is_quantifier_free, is_universal, is_value, mentions, size_of,
}
import ./logic/names { has_no_repeats, lists }
import ./logic/normal { forecast }
import ./logic/occurrences
import ./logic/outward
import ./logic/parser
import ./logic/signature { signature_of }
import ./logic/sizes { check_size, measure }
import ./logic/smt_lib
import ./logic/sort_meaning { are_declarations_for, given_for, has_no_other_fault, is_justified }
import ./logic/supplies { barred_by, supply_for }
import ./logic/syntax
import ./logic/witness_meaning { is_skolem_form, takes_only_enclosing }
import ./logic/witnesses { Skolemizer }
import ./proofs/accounting { binds_nothing_barred }
import ./proofs/expanding { expanded_extent }
import ./proofs/forecasting { signed_extent, variable_count }
import ./proofs/together

pub type Formula = syntax.Formula
pub type Term = syntax.Term
pub type Binder = syntax.Binder
pub type Quantifier = syntax.Quantifier
pub type Connective = syntax.Connective
pub type ParseError = scan.ParseError
pub type Introduced = names.Introduced
pub type Role = names.Role
pub type Parameter = names.Parameter
pub type Domains = syntax.Domains
pub type TooBig = sizes.TooBig
pub type Declaration = declaring.Declaration
pub type Kind = declaring.Kind
pub type ScriptError = declaring.ScriptError
pub type Reason = declaring.Reason

// Reads a formula such as "forall o: Order. exists a: Person. approves(a, o)". A name that no
// quantifier binds is a constant.
//
// `max_nesting` keeps hostile text from overflowing the stack. A rewrite's result may be nested
// deeper than its input was, so to read back text that you printed, pass that text's size.
pub fn parse(text: Str, max_nesting: Size = 1000) -> Formula fails ParseError {
  parser.parse(text, max_nesting)
}

// A rewrite fails with `TooBig` if its result would be larger than `max_size`. A formula's size
// counts each use of a predicate, a function, a constant or a variable, each variable of a
// quantifier, and each `not`, `true` and `false`.
pub const default_max_size = 10_000_000

// How a result relates to its input.
pub type Guarantee =
  // They're true in just the same cases, as long as no domain is empty.
  | equivalent
  // Either both can be satisfied or neither can, as long as no domain is empty. The result implies
  // the input, but not the reverse, so it mustn't be negated or used as a query.
  | equisatisfiable
  // They're true in just the same cases, as long as the values that were listed for each sort are
  // exactly its members.
  | equivalent_over_listed_values

pub data Rewrite { formula: Formula, guarantee: Guarantee, introduced: List<Introduced> }

// Pulls every quantifier to the front, and renames variables until no two are alike, and none has
// the name of a predicate, a function or a constant, or one in `reserved`. The prefix begins with
// the there-exists that can come first, and then alternates as seldom as it can.
// No name that's introduced is in the formula or in `reserved`.
pub fn prenex(formula: Formula, reserved: [Text] = [], max_size: Size = default_max_size) -> Rewrite
    fails TooBig {
  claim if succeeds {
    are_equivalent(result.formula, formula) and is_prenex(result.formula)
  }

  claim if succeeds { result.guarantee == :equivalent }
  claim if succeeds {
    are_fresh(result.introduced, [formula], reserved) and is_table_complete(result, formula)
  }

  claim if succeeds { are_variables_apart(result.formula, [formula], reserved) }
  claim if succeeds { size_of(result.formula) == prenex_size(formula) <= max_size }
  claim if fails { prenex_size(formula) > max_size }

  expected = forecast(formula)
  check_size(expected.matrix.plus(expected.variables).size(), max_size)

  var supply = supply_for([formula], reserved, barred_by([formula], reserved))
  pulled = outward.pull_out(formula, edit supply)
  Rewrite { formula: pulled, guarantee: :equivalent, introduced: supply.introduced }
}

// Pushes every quantifier as far in as it goes, and drops those that bind nothing. None enters an
// iff, which would mean copying both its sides. No name is ever introduced.
pub fn miniscope(formula: Formula) -> Rewrite {
  claim are_equivalent(result.formula, formula) and is_narrow(result.formula)
  claim result.guarantee == :equivalent
  claim result.introduced.is_empty() and adds_no_name(result.formula, formula)

  Rewrite { formula: inward.push_in(formula), guarantee: :equivalent, introduced: [] }
}

// Replaces each there-exists with a fresh function of the enclosing for-all variables that it
// depends on. A for-all is renamed as in `prenex`. No name that's introduced is in the formula or
// in `reserved`.
//
// Two calls may pick the same name, so for rules that will be used together, call `skolemize_all`.
pub fn skolemize(
  formula: Formula,
  reserved: [Text] = [],
  max_size: Size = default_max_size,
) -> Rewrite fails TooBig {
  claim if succeeds {
    is_skolem_form(result.formula, result.introduced, formula)
      and has_skolem_guarantee(result, formula)
  }

  claim if succeeds {
    is_universal(result.formula) and takes_only_enclosing(result.formula, result.introduced)
  }

  claim if succeeds {
    are_fresh(result.introduced, [formula], reserved) and is_table_complete(result, formula)
  }

  claim if succeeds { are_variables_apart(result.formula, [formula], reserved) }
  claim if succeeds { size_of(result.formula) <= max_size }

  var skolemizer = Skolemizer([formula], reserved, max_size)
  skolemize_with(formula, edit skolemizer)
}

// Returns a result for each formula. No two share a witness, and no witness has a name that any of
// the formulas uses, so the results can be satisfied together exactly when the formulas can. No
// variable has the name of any formula's predicate, function or constant.
pub fn skolemize_all(
  formulas: [Formula],
  reserved: [Text] = [],
  max_size: Size = default_max_size,
) -> List<Rewrite> fails TooBig {
  claim if succeeds {
    is_skolem_form(
      :junction(:all, result.map(rewrite => rewrite.formula)),
      result.flat_map(rewrite => rewrite.introduced),
      :junction(:all, formulas),
    )
  }

  claim if succeeds {
    result.size == formulas.size and every rewrite in result { is_universal(rewrite.formula) }
  }

  claim if succeeds {
    are_fresh(result.flat_map(rewrite => rewrite.introduced), formulas, reserved)
  }

  claim if succeeds {
    every rewrite in result { takes_only_enclosing(rewrite.formula, rewrite.introduced) }
  }

  claim if succeeds {
    every at, rewrite in result { has_skolem_guarantee(rewrite, formulas[at]) }
  }

  claim if succeeds {
    every at, rewrite in result { is_table_complete(rewrite, formulas[at]) }
  }

  claim if succeeds {
    every rewrite in result { are_variables_apart(rewrite.formula, formulas, reserved) }
  }

  claim if succeeds { result.sum(rewrite => size_of(rewrite.formula)) <= max_size }

  var skolemizer = Skolemizer(formulas, reserved, max_size)
  var rewrites = List<Rewrite>()
  proof together.none_yet([], [], [])
  for done, formula in formulas {
    spec forms = rewrites.map(rewrite => rewrite.formula)

    invariant rewrites.size == done
    invariant rewrites.flat_map(rewrite => rewrite.introduced) == skolemizer.supply.introduced
    invariant is_skolem_form(
      :junction(:all, forms),
      skolemizer.supply.introduced,
      :junction(:all, formulas[..done]),
    )
    invariant every name: Text {
      if mentions(:junction(:all, forms), name) {
        skolemizer.supply.avoided.has(name) or skolemizer.supply.issued.has(name)
      }
    }

    spec (earlier, table) = (forms, skolemizer.supply.introduced)
    rewrite = skolemize_with(formula, edit skolemizer)
    proof together.one_more(
      earlier,
      table,
      formulas[..done],
      rewrite.formula,
      rewrite.introduced,
      formula,
    )
    rewrites.push(rewrite)
    prove rewrites.map(each => each.formula) == earlier + [rewrites[done].formula]
    prove formulas[..done + 1] == formulas[..done] + [formula]
  }

  rewrites
}

// `expand` was given no values for a sort that the formula quantifies over.
pub data UnlistedSort { sort: Text }

UnlistedSort is Shown {
  fn text(self) -> Text {
    if @sort.is_empty() {
      return `no values are listed under "", for the variables with no sort`
    }

    "no values are listed for the sort {@sort}"
  }
}

// Removes every quantifier, by spelling it out over the values of its sort. Variables that have no
// sort take the values under "". An empty list makes a for-all true, and a there-exists false.
pub fn expand(formula: Formula, domains: Domains, max_size: Size = default_max_size) -> Rewrite
    fails UnlistedSort | TooBig {
  claim (fails UnlistedSort) == not is_all_listed(formula, domains)
  claim if succeeds {
    agree_over(domains, result.formula, formula) and is_quantifier_free(result.formula)
  }

  claim if succeeds {
    result.introduced.is_empty() and is_table_complete_but_for_values(result, formula, domains)
  }

  claim if succeeds { has_expansion_guarantee(result, formula, domains) }
  claim if succeeds {
    size_of(result.formula) == expansion_size(formula, domains) <= max_size
  }

  claim if fails and is_all_listed(formula, domains) { expansion_size(formula, domains) > max_size }

  if occurrences.first_binder(formula, binder => not domains.has(binder.sort)) is some(unlisted) {
    fail UnlistedSort { sort: unlisted.sort }
  }

  expand_listed(formula, domains, max_size: max_size)
}

// Expands the quantifiers whose sort is listed, and keeps the others. One that's kept is renamed
// if a value has its name, to one that isn't in the formula, `domains` or `reserved`.
pub fn expand_listed(
  formula: Formula,
  domains: Domains,
  reserved: [Text] = [],
  max_size: Size = default_max_size,
) -> Rewrite fails TooBig {
  claim if succeeds {
    agree_over(domains, result.formula, formula) and is_none_listed(result.formula, domains)
  }

  claim if succeeds {
    if is_all_listed(formula, domains) {
      is_quantifier_free(result.formula) and result.introduced.is_empty()
    }
  }

  claim if succeeds { has_expansion_guarantee(result, formula, domains) }
  claim if succeeds {
    size_of(result.formula) == expansion_size(formula, domains) <= max_size
  }

  claim if fails { expansion_size(formula, domains) > max_size }
  claim if succeeds { are_fresh(result.introduced, [formula], reserved) }
  claim if succeeds { is_table_complete_but_for_values(result, formula, domains) }
  claim if succeeds {
    every row in result.introduced {
      every _, values in domains { not values.has(row.name) }
    }
  }

  if occurrences.first_binder(formula, binder => domains.has(binder.sort)) is none {
    check_size(measure(formula), max_size)
    return Rewrite { formula, guarantee: :equivalent, introduced: [] }
  }

  listing = expansion.Listing(domains)
  check_size(listing.extent(formula).size(), max_size)

  var supply = supply_for([formula], reserved + listing.values.keys())
  expanded = listing.expand(formula, edit supply)
  Rewrite {
    formula: expanded,
    guarantee: :equivalent_over_listed_values,
    introduced: supply.introduced,
  }
}

// `declarations` has one for each predicate, function and constant that the rules use, apart from
// `=` and listed values, in the byte order of their names.
pub data Script { text: Text, declarations: List<Declaration> }

// Checks the rules' sorts, and writes an SMT-LIB script that can be satisfied exactly when they
// can.
//
// A witness has the sorts in its row of `introduced`, and `declarations` hold as given. A sort in
// `domains` has just its values, which all differ. The other sorts follow from the uses, and any
// that nothing settles is that of the variables that have none.
//
// The first of `labels` is for the first rule, and so on. An empty one leaves its rule unlabeled.
// If any rule has one, the script asks the solver which labeled rules conflict. A label whose name
// the script already has gets a `.` and its rule's number, as in `$open.1`.
pub fn smt_script(
  rules: [Formula],
  introduced: [Introduced] = [],
  domains: Domains = Map(),
  declarations: [Declaration] = [],
  labels: [Text] = [],
) -> Script fails ScriptError {
  claim if succeeds {
    are_declarations_for(
      result.declarations,
      given_for(rules, introduced, domains, declarations),
      rules,
      domains,
    )
  }

  claim if succeeds {
    has_no_other_fault(result.declarations, rules, introduced, domains)
  }

  claim if fails error {
    is_justified(error, rules, introduced, domains, declarations)
  }

  claim if fails error { has_right_label(error, labels) }

  checked = signature_of(rules, introduced, domains, declarations) catch error {
    fail with_label(error, labels)
  }

  named = assertion_names(rules.size, labels, checked.declarations, domains)
  text = smt_lib.write_script(rules, named, checked, domains)
  Script { text, declarations: checked.declarations }
}

// Lists each name of a predicate, a function, a constant, a variable or a sort in a formula. Pass
// these as `reserved` when you rewrite another formula that will be used beside it.
pub fn names_in(formula: Formula) -> List<Text> {
  claim every name: Text { result.has(name) == mentions(formula, name) }

  var found = Set<Text>()
  occurrences.add_names(edit found, formula)
  found.keys()
}

// Builds a variable, a constant, or with arguments the application of a function.
pub fn term(name: Str, take arguments: List<Term> = []) -> Term { Term { name, arguments } }

pub fn atom(predicate: Str, take arguments: List<Term> = []) -> Formula {
  :atom(predicate, arguments)
}

pub fn equal(take left: Term, take right: Term) -> Formula { :atom(syntax.equality, [left, right]) }

pub fn all_of(take parts: List<Formula>) -> Formula { :junction(:all, parts) }

pub fn any_of(take parts: List<Formula>) -> Formula { :junction(:any, parts) }

// Pass "" as the sort of a variable that has none.
pub fn for_all(name: Str, sort: Str, take body: Formula) -> Formula {
  syntax.quantify([Binder { quantifier: :for_all, name, sort }], body)
}

// Pass "" as the sort of a variable that has none.
pub fn exists(name: Str, sort: Str, take body: Formula) -> Formula {
  syntax.quantify([Binder { quantifier: :exists, name, sort }], body)
}

fn skolemize_with(formula: Formula, edit skolemizer: Skolemizer) -> Rewrite {
  proved require every name: Text {
    if mentions(formula, name) { skolemizer.supply.avoided.has(name) }
  }

  claim if succeeds {
    is_universal(result.formula) and is_table_complete(result, formula)
  }

  claim if succeeds { binds_nothing_barred(result.formula, skolemizer.supply) }
  claim if succeeds { takes_only_enclosing(result.formula, result.introduced) }
  claim if succeeds {
    is_skolem_form(result.formula, result.introduced, formula)
      and has_skolem_guarantee(result, formula)
  }

  claim if succeeds {
    skolemizer.supply.follows(old skolemizer.supply)
      and skolemizer.supply.introduced == old skolemizer.supply.introduced + result.introduced
  }

  claim if succeeds {
    skolemizer.allowance.max_size == old skolemizer.allowance.max_size
      and skolemizer.allowance.measured
        == old skolemizer.allowance.measured + size_of(result.formula)
  }

  start = skolemizer.supply.introduced.size
  replaced = skolemizer.replace_exists(formula)
  introduced = copy skolemizer.supply.introduced[start..]
  has_witness = introduced.any(row => row.role is :witness(_))
  Rewrite {
    formula: replaced,
    guarantee: if has_witness { :equisatisfiable } else { :equivalent },
    introduced,
  }
}
