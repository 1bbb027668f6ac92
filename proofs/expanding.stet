// The laws by which a quantifier becomes a junction over its values.

import ../logic/expansion { Listing }
import ../logic/extent { Extent }
import ../logic/meaning { Values, World, are_complete, holds, mentions, value_of }
import ../logic/names { Supply }
import ../logic/scope { Scope }
import ../logic/syntax { Binder, Connective, Domains, Formula }
import ./free_names { free_is_mentioned }
import ./instances { avoids, correspond, entering, image, is_rebound, peeling }
import ./prefixes { cutting }
import ./sizing { extent_of, junction_extent }

// Says that `expanded` means what the formula does once its free names are filled in, as long as
// the lists are complete.
pub spec fn is_expansion(
  expanded: Formula,
  formula: Formula,
  scope: Scope,
  domains: Domains,
) -> Bool {
  every world: World {
    every before: Values {
      every after: Values {
        if are_complete(domains, world, after)
            and correspond(formula, scope, world, before, after) {
          holds(expanded, world, after) == holds(formula, world, before)
        }
      }
    }
  }
}

// Both `Listing.extent` and `Listing.expand` are proved to agree with this.
pub spec fn expanded_extent(formula: Formula, domains: Domains) -> Extent {
  match formula {
    :atom(_, _) => extent_of(formula)
    :negation(inner) => expanded_extent(inner, domains).plus(1)
    :junction(connective, parts) =>
      junction_extent(connective, parts.map(part => expanded_extent(part, domains)))
    :implies(left, right) | :iff(left, right) =>
      expanded_extent(left, domains).plus(expanded_extent(right, domains).size())
    :quantified(prefix, body) => extent_under(prefix, body, domains)
  }
}

pub spec fn extent_under(prefix: [Binder], body: Formula, domains: Domains) -> Extent {
  first = prefix.first() else return expanded_extent(body, domains)
  rest = extent_under(prefix[1..], body, domains)
  listed = domains.get(first.sort) else return rest.plus(1)
  rest.repeated(first.quantifier.connective, listed.size)
}

// Says that if an extent is a truth value, the formula has that value wherever the lists are
// complete, whatever its free names stand for.
pub spec fn is_settled(formula: Formula, extent: Extent, domains: Domains) -> Bool {
  :truth(connective) = extent else return true
  every world: World {
    every before: Values {
      every after: Values {
        if are_complete(domains, world, after) {
          holds(formula, world, before) == (connective == :all)
        }
      }
    }
  }
}

// A quantifier over a list that isn't empty leaves a truth value as it is.
pub proof fn settling(prefix: List<Binder>, body: Formula, extent: Extent, domains: Domains) {
  require prefix.size <= Size.max_items()
  require not prefix.is_empty(), is_settled(:quantified(prefix[1..], body), extent, domains)
  claim if domains.get(prefix[0].sort) is some(listed) and not listed.is_empty() {
    is_settled(:quantified(prefix, body), extent, domains)
  }

  if domains.get(prefix[0].sort) is some(listed) and listed.first() is some(first) {
    prove every world: World {
      every after: Values {
        if are_complete(domains, world, after) {
          world.is_member(prefix[0].sort, value_of(first, after))
        }
      }
    }
  }
}

// Says that no name that's issued is a value or one of the formula's, and that each variable
// becomes a value or an issued name, if it changes at all.
pub spec fn is_ready(formula: Formula, scope: Scope, listing: Listing, supply: Supply) -> Bool {
  (every name: Text {
    if mentions(formula, name) or listing.values.has(name) { supply.avoided.has(name) }
  })
    and every name: Text {
      term = image(name, scope)
      term.arguments.is_empty()
        and (term.name == name or listing.values.has(term.name) or supply.issued.has(term.name))
    }
}

// A name that's safe for a variable that's kept: its own if that's no value, or else a new one.
pub proof fn captures_nothing(
  name: Text,
  prefix: List<Binder>,
  body: Formula,
  scope: Scope,
  listing: Listing,
  supply: Supply,
) {
  require prefix.size <= Size.max_items()
  require not prefix.is_empty(), is_ready(:quantified(prefix, body), scope, listing, supply)
  require (name == prefix[0].name and not listing.values.has(name))
    or not (supply.avoided.has(name) or supply.issued.has(name))
  claim avoids(name, :quantified(prefix, body), scope) and not listing.values.has(name)

  free_is_mentioned(name, :quantified(prefix, body))
}

pub proof fn of_parts(
  connective: Connective,
  expanded: List<Formula>,
  parts: List<Formula>,
  scope: Scope,
  domains: Domains,
) {
  require parts.size <= Size.max_items()
  require expanded.size == parts.size
  require every at in 0..parts.size { is_expansion(expanded[at], parts[at], scope, domains) }
  claim is_expansion(:junction(connective, expanded), :junction(connective, parts), scope, domains)
}

// Says that `instance` is what follows a prefix's first binder, with its variable set to `value`.
pub spec fn is_case(
  instance: Formula,
  value: Text,
  prefix: List<Binder>,
  body: Formula,
  scope: Scope,
  domains: Domains,
) -> Bool {
  opaque
  not prefix.is_empty() and every world: World {
    every before: Values {
      every after: Values {
        if are_complete(domains, world, after)
            and correspond(:quantified(prefix, body), scope, world, before, after) {
          holds(instance, world, after) == holds(
            :quantified(prefix[1..], body),
            world,
            before.with_entry(prefix[0].name, value_of(value, after)),
          )
        }
      }
    }
  }
}

pub proof fn one_case(
  instance: Formula,
  value: Text,
  prefix: List<Binder>,
  body: Formula,
  scope: Scope,
  inner: Scope,
  domains: Domains,
) {
  require prefix.size <= Size.max_items()
  require not prefix.is_empty(), is_rebound(inner, scope, prefix[0].name, value)
  require is_expansion(instance, :quantified(prefix[1..], body), inner, domains)
  claim is_case(instance, value, prefix, body, scope, domains)
}

pub proof fn all_cases(
  instances: List<Formula>,
  listed: List<Text>,
  prefix: List<Binder>,
  body: Formula,
  scope: Scope,
  domains: Domains,
) {
  require prefix.size <= Size.max_items(), listed.size <= Size.max_items()
  require not prefix.is_empty(),
    domains.get(prefix[0].sort) == listed,
    instances.size == listed.size
  require every at in 0..listed.size {
    is_case(instances[at], listed[at], prefix, body, scope, domains)
  }

  spec junction = Formula.junction(prefix[0].quantifier.connective, instances)
  claim is_expansion(junction, :quantified(prefix, body), scope, domains)
}

proof fn keeping(
  binder: Binder,
  kept: Binder,
  body: Formula,
  expanded: Formula,
  outer: Scope,
  inner: Scope,
  listing: Listing,
) {
  require kept.quantifier == binder.quantifier,
    kept.sort == binder.sort,
    not listing.values.has(kept.name)
  require is_rebound(inner, outer, binder.name, kept.name),
    avoids(kept.name, :quantified([binder], body), outer)
  require is_expansion(expanded, body, inner, listing.domains)
  claim is_expansion(
    :quantified([kept], expanded),
    :quantified([binder], body),
    outer,
    listing.domains,
  )

  prove every world: World {
    every before: Values {
      every after: Values {
        if are_complete(listing.domains, world, after)
            and correspond(:quantified([binder], body), outer, world, before, after) {
          holds(:quantified([kept], expanded), world, after)
            == holds(:quantified([binder], body), world, before)
        }
      }
    }
  } by {
    if are_complete(listing.domains, world, after)
        and correspond(:quantified([binder], body), outer, world, before, after) {
      entering(binder, kept.name, body, outer, inner, world, before, after)
      prove every element: Int {
        are_complete(listing.domains, world, after.with_entry(kept.name, element))
      }
    }
  }
}

// Says that putting `kept` in front turns an expansion of `rest` into an expansion of `whole`.
pub spec fn completes(
  kept: List<Binder>,
  rest: Formula,
  inner: Scope,
  whole: Formula,
  outer: Scope,
  domains: Domains,
) -> Bool {
  every expanded: Formula {
    if is_expansion(expanded, rest, inner, domains) {
      is_expansion(:quantified(kept, expanded), whole, outer, domains)
    }
  }
}

pub proof fn one_more(
  done: List<Binder>,
  more: List<Binder>,
  kept: Binder,
  prefix: List<Binder>,
  body: Formula,
  scope: Scope,
  next: Scope,
  whole: Formula,
  outer: Scope,
  listing: Listing,
) {
  require more.size <= Size.max_items(), prefix.size <= Size.max_items()
  require not prefix.is_empty(), more == done + [kept], not listing.values.has(kept.name)
  require kept.quantifier == prefix[0].quantifier, kept.sort == prefix[0].sort
  require is_rebound(next, scope, prefix[0].name, kept.name),
    avoids(kept.name, :quantified(prefix, body), scope)
  require completes(done, :quantified(prefix, body), scope, whole, outer, listing.domains)
  claim completes(more, :quantified(prefix[1..], body), next, whole, outer, listing.domains)

  rest = Formula.quantified(prefix[1..], body)
  peeling(prefix, body)
  prove every expanded: Formula {
    if is_expansion(expanded, rest, next, listing.domains) {
      is_expansion(:quantified(more, expanded), whole, outer, listing.domains)
    }
  } by {
    if is_expansion(expanded, rest, next, listing.domains) {
      keeping(prefix[0], kept, rest, expanded, scope, next, listing)
      prove is_expansion(
        :quantified([kept], expanded),
        :quantified(prefix, body),
        scope,
        listing.domains,
      )
      prove every world: World {
        every values: Values {
          holds(:quantified(more, expanded), world, values)
            == holds(:quantified(done, :quantified([kept], expanded)), world, values)
        }
      } by {
        cutting(done, [kept], expanded, world, values)
      }
    }
  }
}

// A quantifier over one value leaves nothing behind but that value in the scope.
pub proof fn only_value(
  kept: List<Binder>,
  listed: List<Text>,
  prefix: List<Binder>,
  body: Formula,
  scope: Scope,
  next: Scope,
  whole: Formula,
  outer: Scope,
  domains: Domains,
) {
  require kept.size <= Size.max_items(), prefix.size <= Size.max_items()
  require not prefix.is_empty(), domains.get(prefix[0].sort) == listed, listed.size == 1
  require is_rebound(next, scope, prefix[0].name, listed[0])
  require completes(kept, :quantified(prefix, body), scope, whole, outer, domains)
  claim completes(kept, :quantified(prefix[1..], body), next, whole, outer, domains)

  prove every expanded: Formula {
    if is_expansion(expanded, :quantified(prefix[1..], body), next, domains) {
      is_expansion(expanded, :quantified(prefix, body), scope, domains)
    }
  } by {
    one_case(expanded, listed[0], prefix, body, scope, next, domains)

    // That one case is all the cases.
    all_cases([expanded], listed, prefix, body, scope, domains)
  }
}
