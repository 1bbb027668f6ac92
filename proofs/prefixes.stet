// Lemmas about prefixes of quantifiers.
//
// Here and in the other proofs, a lemma that puts a list in a Formula requires that it fits there.
// The package proves without those lines, but a program that imports it doesn't, which is what
// test/each_call.sh checks.

import ../logic/meaning { Values, World, agree_in, always_agree, holds_under }
import ../logic/syntax { Binder, Connective, Formula }

// A prefix can be cut anywhere.
pub proof fn cutting(
  outer: [Binder],
  inner: List<Binder>,
  body: Formula,
  world: World,
  values: Values,
) {
  require inner.size <= Size.max_items()
  claim holds_under(outer + inner, body, world, values)
    == holds_under(outer, :quantified(inner, body), world, values)

  if outer.first() is some(first) {
    prove every element: Int {
      next = values.with_entry(first.name, element)
      holds_under(outer[1..] + inner, body, world, next)
        == holds_under(outer[1..], :quantified(inner, body), world, next)
    } by {
      cutting(outer[1..], inner, body, world, values.with_entry(first.name, element))
    }
  }
}

pub proof fn merging(outer: List<Binder>, inner: List<Binder>, body: Formula) {
  require inner.size <= Size.max_items()
  claim every world: World {
    every values: Values {
      holds_under(outer + inner, body, world, values)
        == holds_under(outer, :quantified(inner, body), world, values)
    }
  } by {
    cutting(outer, inner, body, world, values)
  }
}

pub proof fn same_body_at(prefix: [Binder], a: Formula, b: Formula, world: World, values: Values) {
  require agree_in(world, a, b)
  claim holds_under(prefix, a, world, values) == holds_under(prefix, b, world, values)

  if prefix.first() is some(first) {
    prove every element: Int {
      next = values.with_entry(first.name, element)
      holds_under(prefix[1..], a, world, next) == holds_under(prefix[1..], b, world, next)
    } by {
      same_body_at(prefix[1..], a, b, world, values.with_entry(first.name, element))
    }
  }
}

pub proof fn same_body(prefix: List<Binder>, a: Formula, b: Formula) {
  require prefix.size <= Size.max_items()
  require always_agree(a, b)
  claim always_agree(:quantified(prefix, a), :quantified(prefix, b))

  prove every world: World {
    every values: Values {
      holds_under(prefix, a, world, values) == holds_under(prefix, b, world, values)
    }
  } by {
    same_body_at(prefix, a, b, world, values)
  }
}

pub spec fn are_duals(a: [Binder], b: [Binder]) -> Bool {
  a.size == b.size and every at in 0..a.size {
    a[at].name == b[at].name and a[at].sort == b[at].sort and a[at].quantifier != b[at].quantifier
  }
}

proof fn opposite_body_at(
  flipped: [Binder],
  a: Formula,
  prefix: [Binder],
  b: Formula,
  world: World,
  values: Values,
) {
  require are_duals(flipped, prefix), agree_in(world, a, :negation(b))
  claim holds_under(flipped, a, world, values) != holds_under(prefix, b, world, values)

  if prefix.first() is some(first) {
    prove every element: Int {
      next = values.with_entry(first.name, element)
      holds_under(flipped[1..], a, world, next) != holds_under(prefix[1..], b, world, next)
    } by {
      opposite_body_at(
        flipped[1..],
        a,
        prefix[1..],
        b,
        world,
        values.with_entry(first.name, element),
      )
    }
  }
}

// De Morgan's law for quantifiers.
pub proof fn opposite_body(flipped: List<Binder>, a: Formula, prefix: List<Binder>, b: Formula) {
  require prefix.size <= Size.max_items()
  require are_duals(flipped, prefix), always_agree(a, :negation(b))
  claim always_agree(:quantified(flipped, a), :negation(:quantified(prefix, b)))

  prove every world: World {
    every values: Values {
      holds_under(flipped, a, world, values) != holds_under(prefix, b, world, values)
    }
  } by {
    opposite_body_at(flipped, a, prefix, b, world, values)
  }
}

// The same for junctions, if `sign` is false.
pub proof fn same_parts(
  connective: Connective,
  signed: Connective,
  normal: List<Formula>,
  parts: List<Formula>,
  sign: Bool,
) {
  require parts.size <= Size.max_items()
  require (signed == connective) == sign, normal.size == parts.size
  require every at, part in parts {
    always_agree(normal[at], if sign { part } else { :negation(part) })
  }

  spec whole = Formula.junction(connective, parts)
  claim always_agree(:junction(signed, normal), if sign { whole } else { :negation(whole) })
}
