// Replaces each there-exists with a fresh function, which is called Skolemization.

import ../proofs/accounting {
  binds_nothing_barred, is_accounted_for, is_at_hand, is_in_scope, is_new, is_scope_accounted_for,
}
import ../proofs/arguments {
  are_proper, has_proper_terms, is_enclosed, is_proper, is_ready, is_term_in_scope,
}
import ../proofs/choosing { Choice }
import ../proofs/instances { avoids }
import ../proofs/replacing { is_witness_for, place_of, stands_for_part }
import ../proofs/witnessing { Ledger, can_begin, completes, is_covered, is_outcome }
import ./allowance { Allowance }
import ./idle { split_without_doubling_idle, used_binders }
import ./meaning { are_equivalent, is_free_in, is_universal, mentions, size_of }
import ./names { Parameter, Supply, has_parameter }
import ./occurrences { add_leaves, free_names }
import ./scope { Scope }
import ./substitution { rename_apart, substitute, substitute_term }
import ./supplies { barred_by, supply_for }
import ./syntax { Binder, Connective, Formula, Term, join, quantify }
import ./witness_meaning { for_all_of, is_skolem_form, parameters_of, takes_only_enclosing }

// What one call of `skolemize` or `skolemize_all` keeps track of. Its formulas share the supply and
// the allowance, while the other fields start again with each.
pub type Skolemizer {
  pub readonly supply: Supply,
  pub readonly allowance: Allowance,

  // The formula's constants and its for-alls so far, whose names no later for-all may have.
  seen: Set<Text> = Set(),

  // What each of the formula's witnesses stands for.
  ledger: ProofOnly<Ledger>,
}

pub fn Skolemizer.new(formulas: [Formula], reserved: [Text], max_size: Size) -> Skolemizer {
  allowance = Allowance(formulas, max_size)
  supply = supply_for(formulas, reserved, barred_by(formulas, reserved))
  Skolemizer { ledger: proof_only(Ledger { opening: supply }), supply, allowance }
}

// The formula has to be one of those that `new` was given, and paid for.
pub fn Skolemizer.replace_exists(edit self, formula: Formula) -> Formula {
  proved require every name: Text {
    if mentions(formula, name) { @supply.avoided.has(name) }
  }

  claim if succeeds { is_universal(result) and @supply.follows(old @supply) }
  claim if succeeds {
    is_accounted_for(result, formula, Scope(), old @supply, @supply)
  }

  claim if succeeds { binds_nothing_barred(result, @supply) }
  claim if succeeds {
    takes_only_enclosing(result, @supply.rows_since(old @supply))
  }

  claim if succeeds {
    is_skolem_form(result, @supply.rows_since(old @supply), formula)
  }

  claim if succeeds {
    if every row in @supply.rows_since(old @supply) { row.role is :renamed } {
      are_equivalent(result, formula)
    }
  }

  claim if succeeds {
    @allowance.max_size == old @allowance.max_size
      and @allowance.measured == old @allowance.measured + size_of(result)
  }

  normal = split_without_doubling_idle(formula)
  scope = Scope()
  @seen = free_names(normal)
  @ledger = proof_only(Ledger { opening: @supply })
  replaced = @replace_within(normal, [], scope)
  @allowance.confirm(replaced)

  spec table = @supply.rows_since(old @supply)
  proof arguments.at_the_top(replaced, table, old @supply, @supply)
  proof witnessing.at_the_top(replaced, table, place_of(normal, [], scope, old @supply), @ledger)
  replaced
}

// Says that a walk over one formula has only gone forward since it was `earlier`.
spec fn Skolemizer.follows(self, earlier: Skolemizer) -> Bool {
  @ledger.follows(earlier.ledger)
    and @seen.has_all(earlier.seen)
    and @allowance.max_size == earlier.allowance.max_size
    and @allowance.measured == earlier.allowance.measured
}

// `enclosing` has the for-all variables that a witness here may take, outermost first. They're
// renamed apart, so that no inner for-all can capture a witness's argument.
fn Skolemizer.replace_within(
  edit self,
  formula: Formula,
  enclosing: [Parameter],
  scope: Scope,
) -> Formula {
  spec start = place_of(formula, enclosing, scope, old @supply)
  proved require can_begin(start, @seen, @ledger)
  claim if succeeds {
    is_outcome(result, start, @supply, @ledger) and binds_nothing_barred(result, @supply)
  }

  claim if succeeds { @follows(old self) }

  match formula {
    :junction(connective, parts) => @replace_parts(connective, parts, enclosing, scope)
    :quantified(prefix, body) => {
      var free = free_names(body)
      used = used_binders(prefix, body, edit free)
      parameters = depended_on(formula, free, enclosing, scope)
      prove every each in parameters { is_at_hand(each.name, formula, scope) } by {
        accounting.used_is_at_hand(each.name, formula, scope)
      }

      @allowance.pay_for_prefix(used, body, parameters.size)
      replaced = @replace_prefix(used, body, parameters, scope)
      proof replacing.trimming(
        replaced,
        place_of(:quantified(used, body), parameters, scope, old @supply),
        start,
        @ledger.choices,
      )
      replaced
    }
    :atom(_, _) | :negation(_) | :implies(_, _) | :iff(_, _) => {
      filled = substitute(formula, scope)
      proof replacing.nothing_to_replace(filled, start)
      filled
    }
  }
}

fn Skolemizer.replace_parts(
  edit self,
  connective: Connective,
  parts: [Formula],
  enclosing: [Parameter],
  scope: Scope,
) -> Formula {
  spec whole = Formula.junction(connective, parts)
  spec start = place_of(whole, enclosing, scope, old @supply)
  proved require can_begin(start, @seen, @ledger)
  claim if succeeds {
    is_outcome(result, start, @supply, @ledger) and binds_nothing_barred(result, @supply)
  }

  claim if succeeds { @follows(old self) }

  var replaced = List<Formula>()
  for done, part in parts {
    invariant @supply.follows(old @supply) and every each in replaced { is_universal(each) }
    invariant every each in replaced { is_accounted_for(each, whole, scope, old @supply, @supply) }
    invariant every each in replaced { binds_nothing_barred(each, @supply) }
    invariant every each in replaced { has_proper_terms(each, @supply) }
    invariant every each in replaced { is_enclosed(each, enclosing, old @supply, @supply) }
    invariant @follows(old self) and @ledger.is_current(@supply)

    // The witnesses of later parts don't disturb what the earlier parts stand for.
    invariant replaced.size == done and every at in 0..done {
      stands_for_part(replaced[at], parts[at], start, @ledger.choices)
    }

    spec earlier = @supply
    replaced.push(@replace_within(part, enclosing, scope))
    proof arguments.old_rows(earlier, @supply)
    proof replacing.one_part(replaced[done], place_of(part, enclosing, scope, earlier), start)
  }

  spec all = replaced
  joined = join(connective, replaced)
  proof replacing.joining(joined, connective, all, parts, start, @ledger.choices)
  joined
}

fn Skolemizer.replace_prefix(
  edit self,
  prefix: [Binder],
  body: Formula,
  enclosing: [Parameter],
  scope: Scope,
) -> Formula {
  spec whole = Formula.quantified(prefix, body)
  spec start = place_of(whole, enclosing, scope, old @supply)
  proved require can_begin(start, @seen, @ledger)
  proved require every each in enclosing { is_at_hand(each.name, whole, scope) }
  claim if succeeds {
    is_outcome(result, start, @supply, @ledger) and binds_nothing_barred(result, @supply)
  }

  claim if succeeds { @follows(old self) }

  var parameters = copy enclosing, inner_scope = copy scope, kept = List<Binder>()
  proof witnessing.starting(kept, start, @ledger.choices)
  for done, binder in prefix {
    spec rest = place_of(:quantified(prefix[done..], body), parameters, inner_scope, @supply)

    invariant completes(kept, rest, start, @ledger.choices) and is_covered(rest, @seen)
    invariant @follows(old self) and @ledger.is_current(@supply)
    invariant @supply.follows(old @supply) and every each in kept { each.quantifier == :for_all }
    invariant every each in kept { not @supply.barred.has(each.name) }
    invariant is_accounted_for(:quantified(kept, body), whole, scope, old @supply, @supply)
    invariant is_scope_accounted_for(inner_scope, whole, scope, old @supply, @supply)
    invariant every each in parameters {
      is_at_hand(each.name, whole, scope) or is_new(each.name, old @supply, @supply)
    }

    invariant is_ready(whole, inner_scope, @supply) and are_proper(parameters, @supply)
    invariant every each in parameters { enclosing.has(each) or kept.has(for_all_of(each)) }
    invariant every row in @supply.introduced {
      (old @supply).issued.has(row.name)
        or every each in parameters_of(row) { parameters.has(each) }
    }

    spec (here, was_kept, tail) = (rest, kept, Formula.quantified(prefix[done + 1..], body))
    match binder.quantifier {
      :for_all => {
        renamed = rename_apart(binder, edit inner_scope, edit @seen, edit @supply)
        parameters.push(Parameter { name: renamed.name, sort: renamed.sort })
        kept.push(renamed)

        spec next = place_of(tail, parameters, inner_scope, @supply)
        proof witnessing.one_more_for_all(
          was_kept,
          kept,
          binder,
          kept[was_kept.size],
          next,
          here,
          start,
          @ledger.choices,
        )
      }
      :exists => {
        give_witness(binder, parameters, edit inner_scope, edit @supply)

        spec row = @supply.introduced[here.supply.introduced.size]
        spec choice = Choice { row, body: tail, scope: here.scope }
        spec next = place_of(tail, parameters, inner_scope, @supply)
        proof witnessing.one_more_witness(kept, choice, next, here, start, @ledger.choices)
        proof witnessing.recording(@ledger, choice, here.supply, @supply)
        @ledger = proof_only(@ledger.and_then(choice))
      }
    }
  }

  spec (last, last_ledger) =
    (place_of(:quantified(prefix[prefix.size..], body), parameters, inner_scope, @supply), @ledger)
  inner = @replace_within(body, parameters, inner_scope)
  proof arguments.old_rows(last.supply, @supply)
  proof witnessing.finishing(kept, inner, body, last, start, last_ledger, @ledger)
  spec unmerged = Formula.quantified(kept, inner)
  merged = quantify(kept, inner)
  proof replacing.same_meaning(merged, unmerged, start)
  merged
}

// Picks the enclosing variables that a formula uses, itself or through an outer witness.
fn depended_on(
  formula: Formula,
  free: Set<Text>,
  enclosing: [Parameter],
  scope: Scope,
) -> List<Parameter> {
  proved require every name: Text { free.has(name) == is_free_in(name, formula) }
  claim every each: Parameter {
    result.has(each) == (enclosing.has(each) and not avoids(each.name, formula, scope))
  }

  var used = Set<Text>()
  for name in free { add_leaves(edit used, substitute_term(Term { name }, scope)) }
  enclosing.filter(parameter => used.has(parameter.name))
}

fn give_witness(binder: Binder, parameters: [Parameter], edit scope: Scope, edit supply: Supply) {
  proved require are_proper(parameters, supply)
  claim supply.follows(old supply) and supply.introduced.size == (old supply).introduced.size + 1
  claim is_witness_for(
    binder,
    supply.introduced[supply.introduced.size - 1],
    parameters,
    scope,
    old scope,
  )

  claim every term: Term {
    if is_term_in_scope(term, scope) {
      is_term_in_scope(term, old scope) or is_proper(term, supply)
    }
  }

  claim every name: Text {
    if is_in_scope(name, scope) {
      is_in_scope(name, old scope)
        or is_new(name, old supply, supply)
        or has_parameter(parameters, name)
    }
  }

  scope.put(binder.name, Term {
    name: supply.introduce(binder.name, binder.sort, :witness(copy parameters)),
    arguments: parameters.map(parameter => Term { name: parameter.name }),
  })
}
