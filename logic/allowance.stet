// The limit on the size of one call's Skolem forms, all together.
//
// A Skolem form is its formula's matrix, with the for-alls and the witnesses' arguments added. Each
// of those is paid for before it's built, so that a refusal is cheap.

import ./meaning { size_of }
import ./normal { forecast }
import ./occurrences { count_uses }
import ./sizes { TooBig, check_size, measure }
import ./syntax { Binder, Formula }

// `spent` is what's been paid for, and `measured` is the size of the forms that are finished.
pub type Allowance {
  pub readonly max_size: Size,
  pub readonly spent: Int = 0,
  pub readonly measured: Int = 0,
}
  claim @measured <= @max_size

// Pays for every formula's matrix at once, so that rules which can't fit together are refused
// before any is begun.
pub fn Allowance.new(formulas: [Formula], max_size: Size) -> Allowance fails TooBig {
  claim if succeeds { result.max_size == max_size and result.measured == 0 }

  var allowance = Allowance { max_size }
  for formula in formulas { allowance.spend(forecast(formula).matrix.size()) }
  allowance
}

// Pays for a prefix that has no idle quantifier. Its witnesses take `enclosing` variables from
// outside.
pub fn Allowance.pay_for_prefix(edit self, prefix: [Binder], body: Formula, enclosing: Size)
    fails TooBig {
  @spend(added_size(prefix, body, enclosing))
}

// Measures a finished form. That refuses nothing more if the payments were exact, but they're only
// tested to be. The proof that no result is over the limit rests on this check alone.
pub fn Allowance.confirm(edit self, form: Formula) fails TooBig {
  claim if succeeds { @measured == old @measured + size_of(form) }

  total = @measured + measure(form)
  check_size(total, @max_size)
  @measured = total
}

fn Allowance.spend(edit self, size: Int) fails TooBig {
  @spent = @spent.saturating_add(size)
  check_size(@spent, @max_size)
}

// Counts what a prefix adds to the matrix: its for-alls, and its witnesses' arguments at each use.
// Each of its variables is used, so no two have one name.
fn added_size(prefix: [Binder], body: Formula, enclosing: Size) -> Int {
  var uses = Map<Text, Int>()
  for binder in prefix {
    if binder.quantifier == :exists { uses[binder.name] = 0 }
  }

  if not uses.is_empty() { count_uses(edit uses, body) }

  var for_alls = 0, arguments = 0
  for binder in prefix {
    match binder.quantifier {
      :for_all => for_alls += 1
      :exists => arguments += uses[binder.name] * (enclosing + for_alls)
    }
  }

  for_alls + arguments
}
