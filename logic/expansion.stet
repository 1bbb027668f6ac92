// Replaces quantifiers with junctions over listed values. The rest of a formula keeps its shape.

import ../proofs/accounting { is_at_hand, is_in_scope, is_new }
import ../proofs/expanding {
  completes, expanded_extent, extent_under, is_case, is_expansion, is_ready, is_settled,
}
import ../proofs/filling
import ../proofs/instances { is_rebound }
import ../proofs/sizing { has_extent, junction_extent }
import ./extent { Extent }
import ./meaning {
  agree_over, is_all_listed, is_none_listed, is_quantifier_free, is_value, mentions,
}
import ./names { Supply }
import ./scope { Scope }
import ./sizes { measure }
import ./substitution { rebind, substitute }
import ./syntax { Binder, Connective, Domains, Formula, Term, join, quantify }

pub type Listing { pub readonly domains: read Domains, pub readonly values: Set<Text> }
  claim every _, listed in @domains {
    every value in listed { @values.has(value) }
  }

pub fn Listing.new(domains: Domains) -> Listing {
  var values = Set<Text>()
  for _, listed in domains { values.extend(listed) }
  Listing { domains, values }
}

// Says that `expanded` means what the formula does, and that no listed quantifier is left in it.
spec fn Listing.yields(self, formula: Formula, scope: Scope, expanded: Formula) -> Bool {
  is_expansion(expanded, formula, scope, @domains) and @finishes(formula, expanded)
}

pub spec fn Listing.finishes(self, formula: Formula, expanded: Formula) -> Bool {
  is_none_listed(expanded, @domains)
    and (is_quantifier_free(expanded) or not is_all_listed(formula, @domains))
}

// Says that a supply has done nothing but issue names, and none unless some quantifier is kept.
pub spec fn Listing.has_drawn(self, formula: Formula, earlier: Supply, supply: Supply) -> Bool {
  supply.follows(earlier)
    and (supply.introduced == earlier.introduced or not is_all_listed(formula, @domains))
}

// Says that each name in `expanded` is from the formula or its scope, or is new, or is a value.
pub spec fn Listing.accounts_for(
  self,
  expanded: Formula,
  formula: Formula,
  scope: Scope,
  earlier: Supply,
  supply: Supply,
) -> Bool {
  every name: Text {
    if mentions(expanded, name) {
      is_at_hand(name, formula, scope) or is_new(name, earlier, supply) or is_value(name, @domains)
    }
  }
}

// Works out the extent of a formula's expansion, in one walk.
pub fn Listing.extent(self, formula: Formula) -> Extent {
  claim result == expanded_extent(formula, @domains) and is_settled(formula, result, @domains)

  match formula {
    :atom(_, _) => :other(measure(formula))
    :negation(inner) => @extent(inner).plus(1)
    :junction(connective, parts) => {
      var extent = Extent.truth(connective)
      for done, part in parts {
        invariant is_settled(:junction(connective, parts[..done]), extent, @domains)
        invariant extent
          == junction_extent(connective, parts.map(each => expanded_extent(each, @domains))[..done])

        extent = extent.joined(connective, @extent(part))
      }

      extent
    }
    :implies(left, right) | :iff(left, right) => @extent(left).plus(@extent(right).size())
    :quantified(prefix, body) => @prefix_extent(prefix, body)
  }
}

fn Listing.prefix_extent(self, prefix: [Binder], body: Formula) -> Extent {
  claim result == extent_under(prefix, body, @domains)
  claim is_settled(:quantified(prefix, body), result, @domains)

  // Nothing inside a quantifier over no values matters.
  end = prefix.find_where(binder => @domains.get(binder.sort) is some([])) else prefix.size
  var extent = if end < prefix.size {
    Extent.truth(prefix[end].quantifier.connective)
  } else {
    @extent(body)
  }

  for at, binder in reverse prefix[..end] {
    invariant extent == extent_under(prefix[at..], body, @domains)
    invariant is_settled(:quantified(prefix[at..], body), extent, @domains)

    proof expanding.settling(prefix[at..], body, extent, @domains)
    extent = match @domains.get(binder.sort) {
      some(values) => extent.repeated(binder.quantifier.connective, values.size)
      none => extent.plus(1)
    }
  }

  extent
}

// Expands the quantifiers whose sort is listed, and keeps the others.
pub fn Listing.expand(self, formula: Formula, edit supply: Supply) -> Formula {
  proved require every name: Text {
    if mentions(formula, name) or @values.has(name) { supply.avoided.has(name) }
  }

  claim agree_over(@domains, result, formula) and @finishes(formula, result)
  claim @has_drawn(formula, old supply, supply)
  claim @accounts_for(result, formula, Scope(), old supply, supply)
  claim has_extent(result, expanded_extent(formula, @domains))

  scope = Scope()
  expanded = @expand_within(formula, scope, edit supply)
  expanded
}

// allow(may-not-terminate): Each cycle of calls reaches a subformula or a shorter prefix.
fn Listing.expand_within(self, formula: Formula, scope: Scope, edit supply: Supply) -> Formula {
  proved require is_ready(formula, scope, self, supply)
  claim @yields(formula, scope, result) and @has_drawn(formula, old supply, supply)
  claim @accounts_for(result, formula, scope, old supply, supply)
  claim has_extent(result, expanded_extent(formula, @domains))

  match formula {
    :atom(_, _) => {
      filled = substitute(formula, scope)
      proof filling.gives_an_instance(filled, formula, scope)
      proof sizing.filling_in(filled, formula, scope)
      filled
    }
    :negation(inner) => :negation(@expand_within(inner, scope, edit supply))
    :junction(connective, parts) => @expand_parts(connective, parts, scope, edit supply)
    :implies(left, right) => {
      :implies(@expand_within(left, scope, edit supply), @expand_within(right, scope, edit supply))
    }
    :iff(left, right) =>
      :iff(@expand_within(left, scope, edit supply), @expand_within(right, scope, edit supply))
    :quantified(prefix, body) => @expand_prefix(prefix, body, scope, edit supply)
  }
}

fn Listing.expand_parts(
  self,
  connective: Connective,
  parts: [Formula],
  scope: Scope,
  edit supply: Supply,
) -> Formula {
  proved require is_ready(:junction(connective, parts), scope, self, supply)
  claim @yields(:junction(connective, parts), scope, result)
    and @has_drawn(:junction(connective, parts), old supply, supply)
  claim @accounts_for(result, :junction(connective, parts), scope, old supply, supply)

  spec extents = parts.map(part => expanded_extent(part, @domains))
  claim has_extent(result, junction_extent(connective, extents))

  var expanded = List<Formula>()
  for done, part in parts {
    invariant expanded.size == done and @has_drawn(:junction(connective, parts), old supply, supply)
    invariant every at in 0..done { @yields(parts[at], scope, expanded[at]) }
    invariant every each in expanded {
      @accounts_for(each, :junction(connective, parts), scope, old supply, supply)
    }

    expanded.push(@expand_within(part, scope, edit supply))
  }

  proof expanding.of_parts(connective, expanded, parts, scope, @domains)
  proof sizing.joining(connective, expanded, extents)
  join(connective, expanded)
}

fn Listing.expand_prefix(
  self,
  prefix: [Binder],
  body: Formula,
  scope: Scope,
  edit supply: Supply,
) -> Formula {
  proved require is_ready(:quantified(prefix, body), scope, self, supply)
  claim @yields(:quantified(prefix, body), scope, result)
    and @has_drawn(:quantified(prefix, body), old supply, supply)
  claim @accounts_for(result, :quantified(prefix, body), scope, old supply, supply)
  claim has_extent(result, extent_under(prefix, body, @domains))

  first = prefix.first() else return @expand_within(body, scope, edit supply)
  if @is_unbranching(first) { return @expand_unbranching(prefix, body, scope, edit supply) }

  // If the copies leave only a truth value, as when a later list is empty, none is made. Otherwise
  // each variable that branches doubles the size or more, so the limit keeps this recursion
  // shallow.
  if @prefix_extent(prefix, body) is :truth(connective) { return :junction(connective, []) }

  values = @domains[first.sort]
  var inner_scope = copy scope, instances = List<Formula>()
  for done, value in values {
    invariant instances.size == done and @has_drawn(:quantified(prefix, body), old supply, supply)
    invariant every other: Text {
      other == first.name or inner_scope.entry(other) == scope.entry(other)
    }

    // Each instance is the rest of the formula, with the variable set to one value.
    invariant every at in 0..done {
      is_case(instances[at], values[at], prefix, body, scope, @domains)
    }

    invariant every instance in instances {
      has_extent(instance, extent_under(prefix[1..], body, @domains))
    }

    invariant every instance in instances { @finishes(:quantified(prefix, body), instance) }
    invariant every instance in instances {
      @accounts_for(instance, :quantified(prefix, body), scope, old supply, supply)
    }

    inner_scope.put(first.name, Term { name: value })
    prove is_rebound(inner_scope, scope, first.name, value)
    instance = @expand_prefix(prefix[1..], body, inner_scope, edit supply)
    proof expanding.one_case(instance, value, prefix, body, scope, inner_scope, @domains)
    instances.push(instance)
  }

  proof expanding.all_cases(instances, values, prefix, body, scope, @domains)
  proof sizing.repeating(
    first.quantifier.connective,
    instances,
    extent_under(prefix[1..], body, @domains),
  )
  join(first.quantifier.connective, instances)
}

// Says whether a quantifier leaves just one copy of its body, since it's kept or has one value.
fn Listing.is_unbranching(self, binder: Binder) -> Bool {
  values = @domains.get(binder.sort) else return true
  values.size == 1
}

// Takes all the quantifiers before the first that branches. It's a loop, since a prefix may have
// thousands of them, and a call for each would go that deep into the stack.
fn Listing.expand_unbranching(
  self,
  prefix: [Binder],
  body: Formula,
  scope: Scope,
  edit supply: Supply,
) -> Formula {
  spec whole = Formula.quantified(prefix, body)
  proved require is_ready(whole, scope, self, supply)
  claim @yields(whole, scope, result) and @has_drawn(whole, old supply, supply)
  claim @accounts_for(result, whole, scope, old supply, supply)
  claim has_extent(result, extent_under(prefix, body, @domains))

  var inner_scope = copy scope, kept = List<Binder>(), done = 0
  while prefix.get(done) is some(binder) and @is_unbranching(binder) {
    invariant 0 <= done <= prefix.size and @has_drawn(whole, old supply, supply)
    invariant every each in kept { not @domains.has(each.sort) }
    invariant kept.is_empty() or not is_all_listed(whole, @domains)
    invariant extent_under(prefix, body, @domains)
      == if kept.is_empty() {
        extent_under(prefix[done..], body, @domains)
      } else {
        extent_under(prefix[done..], body, @domains).plus(kept.size)
      }

    invariant is_ready(:quantified(prefix[done..], body), inner_scope, self, supply)
    invariant @accounts_for(:quantified(kept, body), whole, scope, old supply, supply)
    invariant every name: Text {
      if is_in_scope(name, inner_scope) {
        is_at_hand(name, whole, scope)
          or is_new(name, old supply, supply)
          or is_value(name, @domains)
      }
    }

    // Whatever expands the rest will expand the whole, once `kept` is put in front of it.
    invariant completes(
      kept,
      :quantified(prefix[done..], body),
      inner_scope,
      whole,
      scope,
      @domains,
    )

    spec (earlier, rest, earlier_scope, earlier_supply) =
      (kept, prefix[done..], inner_scope, supply)

    if @domains.get(binder.sort) is some(values) {
      rebind(edit inner_scope, binder.name, values[0])
      proof expanding.only_value(
        kept, values, rest, body, earlier_scope, inner_scope, whole, scope, @domains,
      )
    } else {
      // It would capture a value of the same name.
      var name = copy binder.name
      if @values.has(name) { name = supply.introduce(binder.name, binder.sort, :renamed) }
      proof expanding.captures_nothing(name, rest, body, earlier_scope, self, earlier_supply)
      rebind(edit inner_scope, binder.name, name)
      kept.push(Binder { ..binder, name })
      proof expanding.one_more(
        earlier,
        kept,
        kept[earlier.size],
        rest,
        body,
        earlier_scope,
        inner_scope,
        whole,
        scope,
        self,
      )
    }

    done += 1
  }

  inner = @expand_prefix(prefix[done..], body, inner_scope, edit supply)
  quantify(kept, inner)
}
