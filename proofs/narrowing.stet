// The laws by which one quantifier moves inward.

import ../logic/meaning {
  Values, World, are_equivalent, has_no_empty_domain, holds, holds_under, is_free_in,
}
import ../logic/syntax { Binder, Connective, Formula }
import ./free_names { ignores, same_truth_under }
import ./prefixes { same_body_at }

// Says that `pushed` has the same free names as a formula under `binder`.
pub spec fn frees_the_same(pushed: Formula, binder: Binder, formula: Formula) -> Bool {
  every name: Text {
    is_free_in(name, pushed) == (name != binder.name and is_free_in(name, formula))
  }
}

// Says that `pushed` is the same kind of junction, and that any other variable which each of the
// old parts used is used by each of the new ones. So no other quantifier has gained a move.
pub spec fn keeps_spread(
  pushed: Formula,
  binder: Binder,
  connective: Connective,
  parts: [Formula],
) -> Bool {
  pushed is :junction(kind, new) and kind == connective and every name: Text {
    if name != binder.name and every part in parts { is_free_in(name, part) } {
      every part in new { is_free_in(name, part) }
    }
  }
}

// What a single quantifier means.
pub proof fn one_binder(binder: Binder, body: Formula, world: World, values: Values) {
  claim holds(:quantified([binder], body), world, values) == match binder.quantifier {
    :for_all => every element: Int {
      if world.is_member(binder.sort, element) {
        holds(body, world, values.with_entry(binder.name, element))
      }
    }
    :exists => any element: Int {
      world.is_member(binder.sort, element)
        and holds(body, world, values.with_entry(binder.name, element))
    }
  }
}

pub proof fn dropping(binder: Binder, body: Formula) {
  require not is_free_in(binder.name, body)
  claim are_equivalent(body, :quantified([binder], body))

  prove every world: World {
    every values: Values {
      if has_no_empty_domain(world) {
        holds(body, world, values) == holds(:quantified([binder], body), world, values)
      }
    }
  } by {
    ignores(body, binder.name, world, values)
  }
}

pub proof fn distributing(binder: Binder, parts: List<Formula>, pushed: List<Formula>) {
  require parts.size <= Size.max_items()
  require pushed.size == parts.size
  require every at in 0..parts.size { are_equivalent(pushed[at], :quantified([binder], parts[at])) }

  spec connective = binder.quantifier.connective
  claim are_equivalent(
    :junction(connective, pushed),
    :quantified([binder], :junction(connective, parts)),
  )

  prove every world: World {
    every values: Values {
      if has_no_empty_domain(world) {
        holds(:junction(connective, pushed), world, values)
          == holds(:quantified([binder], :junction(connective, parts)), world, values)
      }
    }
  }
}

pub spec fn combine(connective: Connective, a: Bool, b: Bool) -> Bool {
  if connective == :all { a and b } else { a or b }
}

// Says that `whole` is true just when the junction of `a` and `b` is.
pub spec fn splits(
  whole: Formula,
  connective: Connective,
  a: Formula,
  b: Formula,
  world: World,
) -> Bool {
  every values: Values {
    holds(whole, world, values)
      == combine(connective, holds(a, world, values), holds(b, world, values))
  }
}

// A quantifier can leave out a side that doesn't use its variable.
pub proof fn leaving_out(
  binder: Binder,
  whole: Formula,
  connective: Connective,
  user: Formula,
  bystander: Formula,
  world: World,
  values: Values,
) {
  require has_no_empty_domain(world), splits(whole, connective, user, bystander, world)
  require not is_free_in(binder.name, bystander)
  claim holds(:quantified([binder], whole), world, values) == combine(
    connective,
    holds(:quantified([binder], user), world, values),
    holds(bystander, world, values),
  )

  ignores(bystander, binder.name, world, values)
}

// Says that `whole` splits into `a` and `b` wherever no domain is empty.
pub spec fn is_made_of(whole: Formula, connective: Connective, a: Formula, b: Formula) -> Bool {
  every world: World {
    if has_no_empty_domain(world) { splits(whole, connective, a, b, world) }
  }
}

// A quantifier's users can be gathered under it, and the bystanders left outside. It doesn't matter
// where each stands in `whole` or in `outcome`, so this serves both of the routes inward.
pub proof fn gathering(
  binder: Binder,
  connective: Connective,
  whole: Formula,
  users: Formula,
  bystanders: Formula,
  gathered: Formula,
  outcome: Formula,
) {
  require is_made_of(whole, connective, users, bystanders), not is_free_in(binder.name, bystanders)
  require are_equivalent(gathered, :quantified([binder], users))
  require is_made_of(outcome, connective, gathered, bystanders)
  claim are_equivalent(outcome, :quantified([binder], whole))

  prove every world: World {
    every values: Values {
      if has_no_empty_domain(world) {
        holds(outcome, world, values) == holds(:quantified([binder], whole), world, values)
      }
    }
  } by {
    if has_no_empty_domain(world) {
      leaving_out(binder, whole, connective, users, bystanders, world, values)
    }
  }
}

// A quantifier can pass others of its kind.
proof fn passing_at(binder: Binder, prefix: [Binder], body: Formula, world: World, values: Values) {
  require every inner in prefix {
    inner.quantifier == binder.quantifier and inner.name != binder.name
  }

  claim holds_under(prefix, :quantified([binder], body), world, values) == match binder.quantifier {
    :for_all => every element: Int {
      if world.is_member(binder.sort, element) {
        holds_under(prefix, body, world, values.with_entry(binder.name, element))
      }
    }
    :exists => any element: Int {
      world.is_member(binder.sort, element)
        and holds_under(prefix, body, world, values.with_entry(binder.name, element))
    }
  }

  if prefix.first() is some(first) {
    rest = prefix[1..]
    prove every mine: Int {
      every theirs: Int {
        holds_under(
          rest,
          body,
          world,
          values.with_entry(binder.name, mine).with_entry(first.name, theirs),
        )
          == holds_under(
            rest,
            body,
            world,
            values.with_entry(first.name, theirs).with_entry(binder.name, mine),
          )
      }
    } by {
      same_truth_under(
        rest,
        body,
        world,
        values.with_entry(binder.name, mine).with_entry(first.name, theirs),
        values.with_entry(first.name, theirs).with_entry(binder.name, mine),
      )
    }

    if binder.quantifier == :for_all {
      prove every theirs: Int {
        holds_under(rest, :quantified([binder], body), world, values.with_entry(first.name, theirs))
          == every mine: Int {
            if world.is_member(binder.sort, mine) {
              holds_under(
                rest,
                body,
                world,
                values.with_entry(first.name, theirs).with_entry(binder.name, mine),
              )
            }
          }
      } by {
        passing_at(binder, rest, body, world, values.with_entry(first.name, theirs))
      }
    } else {
      prove every theirs: Int {
        holds_under(rest, :quantified([binder], body), world, values.with_entry(first.name, theirs))
          == any mine: Int {
            world.is_member(binder.sort, mine)
              and holds_under(
                rest,
                body,
                world,
                values.with_entry(first.name, theirs).with_entry(binder.name, mine),
              )
          }
      } by {
        passing_at(binder, rest, body, world, values.with_entry(first.name, theirs))
      }
    }
  } else {
    one_binder(binder, body, world, values)
  }
}

pub proof fn passing(binder: Binder, prefix: List<Binder>, body: Formula, pushed: Formula) {
  require prefix.size <= Size.max_items()
  require every inner in prefix {
    inner.quantifier == binder.quantifier and inner.name != binder.name
  }

  require are_equivalent(pushed, :quantified([binder], body))
  claim are_equivalent(
    :quantified(prefix, pushed),
    :quantified([binder], :quantified(prefix, body)),
  )

  prove every world: World {
    every values: Values {
      if has_no_empty_domain(world) {
        holds_under(prefix, pushed, world, values)
          == holds(:quantified([binder], :quantified(prefix, body)), world, values)
      }
    }
  } by {
    if has_no_empty_domain(world) {
      same_body_at(prefix, pushed, :quantified([binder], body), world, values)
    }

    passing_at(binder, prefix, body, world, values)
  }
}

pub proof fn equivalent_body(prefix: List<Binder>, a: Formula, b: Formula) {
  require prefix.size <= Size.max_items()
  require are_equivalent(a, b)
  claim are_equivalent(:quantified(prefix, a), :quantified(prefix, b))

  prove every world: World {
    every values: Values {
      if has_no_empty_domain(world) {
        holds_under(prefix, a, world, values) == holds_under(prefix, b, world, values)
      }
    }
  } by {
    if has_no_empty_domain(world) { same_body_at(prefix, a, b, world, values) }
  }
}

// A prefix's first binder only has to be kept if what follows it uses its variable.
pub proof fn keeping_if_used(
  kept: List<Binder>,
  inner: List<Binder>,
  prefix: List<Binder>,
  body: Formula,
) {
  require prefix.size <= Size.max_items(),
    kept.size <= Size.max_items(),
    inner.size <= Size.max_items()
  require not prefix.is_empty(),
    are_equivalent(:quantified(inner, body), :quantified(prefix[1..], body))
  require kept
    == if is_free_in(prefix[0].name, :quantified(inner, body)) {
      [prefix[0]] + inner
    } else {
      inner
    }

  claim are_equivalent(:quantified(kept, body), :quantified(prefix, body))

  equivalent_body([prefix[0]], :quantified(inner, body), :quantified(prefix[1..], body))
  if not is_free_in(prefix[0].name, :quantified(inner, body)) {
    dropping(prefix[0], :quantified(inner, body))
  }
}
