// The laws by which prefixes move outward.

import ../logic/meaning {
  Values, World, are_equivalent, binds, has_no_empty_domain, holds, holds_under, is_free_in,
}
import ../logic/scope { Scope }
import ../logic/syntax { Binder, Connective, Formula }
import ./filling { is_filled_in }
import ./instances { avoids, completes, is_instance }
import ./narrowing { combine, leaving_out, splits }
import ./prefixes { cutting, merging }

// Says that a prefix and a matrix mean what a formula does, and bring in no other names.
pub spec fn is_pulled(
  prefix: List<Binder>,
  matrix: Formula,
  formula: Formula,
  scope: Scope,
) -> Bool {
  opaque
  (every world: World {
    if has_no_empty_domain(world) {
      is_instance(:quantified(prefix, matrix), formula, scope, world)
    }
  })
    and every name: Text {
      if avoids(name, formula, scope) and not binds(prefix, name) { not is_free_in(name, matrix) }
    }
}

// Says that `seen` has each name that the formula will have free, once it's filled in.
pub spec fn covers(seen: Set<Text>, formula: Formula, scope: Scope) -> Bool {
  every name: Text { seen.has(name) or avoids(name, formula, scope) }
}

// Says that a prefix's variables are just the names that `seen` has gained.
pub spec fn has_gained(seen: Set<Text>, earlier: Set<Text>, prefix: [Binder]) -> Bool {
  every name: Text {
    if binds(prefix, name) {
      seen.has(name) and not earlier.has(name)
    } else {
      seen.has(name) == earlier.has(name)
    }
  }
}

pub proof fn nothing_to_pull(
  prefix: List<Binder>,
  matrix: Formula,
  formula: Formula,
  scope: Scope,
) {
  require prefix.is_empty(), is_filled_in(matrix, formula, scope)
  claim is_pulled(prefix, matrix, formula, scope)

  filling.gives_an_instance(matrix, formula, scope)
  prove every name: Text {
    if avoids(name, formula, scope) { not is_free_in(name, matrix) }
  } by {
    if avoids(name, formula, scope) { filling.lacks(name, matrix, formula, scope) }
  }
}

pub proof fn stacking(
  done: List<Binder>,
  prefix: List<Binder>,
  stacked: List<Binder>,
  matrix: Formula,
  body: Formula,
  inner: Scope,
  whole: Formula,
  outer: Scope,
) {
  require stacked.size <= Size.max_items()
  require stacked == done + prefix
  require completes(done, :quantified([], body), inner, whole, outer),
    is_pulled(prefix, matrix, body, inner)
  claim is_pulled(stacked, matrix, whole, outer)

  prove every world: World {
    if has_no_empty_domain(world) {
      is_instance(:quantified(stacked, matrix), whole, outer, world)
    }
  } by {
    if has_no_empty_domain(world) {
      prove is_instance(:quantified(prefix, matrix), :quantified([], body), inner, world)
      merging(done, prefix, matrix)
    }
  }
}

pub spec fn is_interleaving(merged: [Binder], left: [Binder], right: [Binder]) -> Bool {
  last = merged.last() else return left.is_empty() and right.is_empty()
  rest = merged[..merged.size - 1]
  (left.last() == last and is_interleaving(rest, left[..left.size - 1], right))
    or (right.last() == last and is_interleaving(rest, left, right[..right.size - 1]))
}

// Takes the last binder off a prefix.
proof fn last_binder(prefix: [Binder], body: Formula, world: World) {
  require not prefix.is_empty()

  spec end = prefix.size - 1
  claim every values: Values {
    holds_under(prefix, body, world, values)
      == holds_under(prefix[..end], :quantified([prefix[end]], body), world, values)
  } by {
    cutting(prefix[..end], [prefix[end]], body, world, values)
  }

  claim every name: Text {
    binds(prefix, name) == (binds(prefix[..end], name) or prefix[end].name == name)
  }
}

proof fn same_variables(merged: [Binder], left: [Binder], right: [Binder], name: Text) {
  require is_interleaving(merged, left, right)
  claim binds(merged, name) == (binds(left, name) or binds(right, name))

  if merged.last() is some(last) {
    rest = merged[..merged.size - 1]
    if left.last() == last and is_interleaving(rest, left[..left.size - 1], right) {
      same_variables(rest, left[..left.size - 1], right, name)
    } else {
      same_variables(rest, left, right[..right.size - 1], name)
    }
  }
}

// Two sides' prefixes can come out in any interleaving, if neither binds a name of the other side.
proof fn interleaving(
  merged: [Binder],
  left: [Binder],
  right: [Binder],
  whole: Formula,
  connective: Connective,
  a: Formula,
  b: Formula,
  world: World,
) {
  require is_interleaving(merged, left, right),
    has_no_empty_domain(world),
    splits(whole, connective, a, b, world)
  require every name: Text {
    if binds(left, name) { not is_free_in(name, b) }
  }

  require every name: Text {
    if binds(right, name) { not is_free_in(name, a) }
  }

  decreases merged.size
  claim every values: Values {
    holds_under(merged, whole, world, values) == combine(
      connective,
      holds_under(left, a, world, values),
      holds_under(right, b, world, values),
    )
  }

  if merged.last() is some(last) {
    rest = merged[..merged.size - 1]
    last_binder(merged, whole, world)
    if left.last() == last and is_interleaving(rest, left[..left.size - 1], right) {
      last_binder(left, a, world)
      prove every values: Values {
        holds(:quantified([last], whole), world, values) == combine(
          connective,
          holds(:quantified([last], a), world, values),
          holds(b, world, values),
        )
      } by {
        leaving_out(last, whole, connective, a, b, world, values)
      }

      interleaving(
        rest,
        left[..left.size - 1],
        right,
        :quantified([last], whole),
        connective,
        :quantified([last], a),
        b,
        world,
      )
    } else {
      last_binder(right, b, world)
      prove every values: Values {
        holds(:quantified([last], whole), world, values) == combine(
          connective,
          holds(a, world, values),
          holds(:quantified([last], b), world, values),
        )
      } by {
        leaving_out(last, whole, connective, b, a, world, values)
      }

      interleaving(
        rest,
        left,
        right[..right.size - 1],
        :quantified([last], whole),
        connective,
        a,
        :quantified([last], b),
        world,
      )
    }
  }
}

// Says that a formula is the junction of two others.
pub spec fn is_junction_of(whole: Formula, connective: Connective, a: Formula, b: Formula) -> Bool {
  (every world: World { splits(whole, connective, a, b, world) }) and every name: Text {
    is_free_in(name, whole) == (is_free_in(name, a) or is_free_in(name, b))
  }
}

pub proof fn joining(
  connective: Connective,
  whole: Formula,
  first: Formula,
  second: Formula,
  scope: Scope,
  left: List<Binder>,
  a: Formula,
  right: List<Binder>,
  b: Formula,
  merged: List<Binder>,
  matrix: Formula,
) {
  require merged.size <= Size.max_items(),
    left.size <= Size.max_items(),
    right.size <= Size.max_items()
  require is_junction_of(whole, connective, first, second), is_junction_of(matrix, connective, a, b)
  require is_pulled(left, a, first, scope),
    is_pulled(right, b, second, scope),
    is_interleaving(merged, left, right)
  require every name: Text {
    if binds(left, name) { avoids(name, second, scope) and not binds(right, name) }
  }

  require every name: Text {
    if binds(right, name) { avoids(name, first, scope) }
  }

  claim is_pulled(merged, matrix, whole, scope)
  claim every name: Text {
    binds(merged, name) == (binds(left, name) or binds(right, name))
  }

  prove every name: Text {
    binds(merged, name) == (binds(left, name) or binds(right, name))
  } by {
    same_variables(merged, left, right, name)
  }

  prove every world: World {
    if has_no_empty_domain(world) {
      is_instance(:quantified(merged, matrix), whole, scope, world)
    }
  } by {
    if has_no_empty_domain(world) {
      interleaving(merged, left, right, matrix, connective, a, b, world)
    }
  }
}

// With nothing to fill in, an instance is an equivalent.
pub proof fn at_the_top(prefix: List<Binder>, matrix: Formula, formula: Formula, scope: Scope) {
  require prefix.size <= Size.max_items()
  require scope.is_empty(), is_pulled(prefix, matrix, formula, scope)
  claim are_equivalent(:quantified(prefix, matrix), formula)
}
