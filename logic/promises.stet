// The terms in which quantifiers.stet states its claims. A caller's own claims can use them too,
// and none of this is ever run.

part of quantifiers

// Says that the names in a table are all different, and none is reserved or in any of the formulas.
pub spec fn are_fresh(table: [Introduced], formulas: [Formula], reserved: [Text]) -> Bool {
  has_no_repeats(table) and every row in table {
    not reserved.has(row.name) and every formula in formulas { not mentions(formula, row.name) }
  }
}

// Says that no variable of a result is reserved, or has the name of a predicate, a function or a
// constant of any of the formulas.
pub spec fn are_variables_apart(rewritten: Formula, formulas: [Formula], reserved: [Text]) -> Bool {
  every binder: Binder {
    if has_binder(rewritten, binder) {
      not reserved.has(binder.name)
        and every formula in formulas { not has_symbol(formula, binder.name) }
    }
  }
}

// Says that each name in a result is either in the formula that it came from, or in its table.
pub spec fn is_table_complete(rewrite: Rewrite, formula: Formula) -> Bool {
  every name: Text {
    if mentions(rewrite.formula, name) {
      mentions(formula, name) or lists(rewrite.introduced, name)
    }
  }
}

// The same for an expansion, whose names may also be listed values.
pub spec fn is_table_complete_but_for_values(
  rewrite: Rewrite,
  formula: Formula,
  domains: Domains,
) -> Bool {
  every name: Text {
    if mentions(rewrite.formula, name) {
      mentions(formula, name) or lists(rewrite.introduced, name) or is_value(name, domains)
    }
  }
}

// Says that a Skolem form is called equisatisfiable if it has a witness, and that otherwise it's
// called equivalent, and is.
pub spec fn has_skolem_guarantee(rewrite: Rewrite, formula: Formula) -> Bool {
  if any row in rewrite.introduced { row.role is :witness(_) } {
    rewrite.guarantee == :equisatisfiable
  } else {
    rewrite.guarantee == :equivalent and are_equivalent(rewrite.formula, formula)
  }
}

// Says that a formula with nothing to expand comes back as it was, and is called equivalent, and
// that any other expansion says that it depends on the lists.
pub spec fn has_expansion_guarantee(rewrite: Rewrite, formula: Formula, domains: Domains) -> Bool {
  if is_none_listed(formula, domains) {
    rewrite.guarantee == :equivalent and rewrite.formula == formula
  } else {
    rewrite.guarantee == :equivalent_over_listed_values
  }
}

// The size of a prenex form, if that fits in an Int. `pull_out` takes no limit, and is proved to
// build a formula of this size, so a call that's refused for it wouldn't have fit.
pub spec fn prenex_size(formula: Formula) -> Int {
  signed_extent(formula, true).size() + variable_count(formula)
}

// The same for an expansion, which `Listing.expand` builds.
pub spec fn expansion_size(formula: Formula, domains: Domains) -> Int {
  if is_none_listed(formula, domains) {
    size_of(formula)
  } else {
    expanded_extent(formula, domains).size()
  }
}
