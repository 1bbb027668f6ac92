// What it means to fill in a formula's variables without capturing any.

import ../logic/meaning { Values, World, binds, evaluate, holds, is_free_in, is_in_term, value_of }
import ../logic/scope { Scope }
import ../logic/syntax { Binder, Formula, Term }
import ./free_names { same_term }
import ./prefixes { cutting }

// What a name becomes.
pub spec fn image(name: Text, scope: Scope) -> Term { scope.entry(name) else Term { name } }

// Says that `inner` is `outer`, but for a variable that now has a new name.
pub spec fn is_rebound(inner: Scope, outer: Scope, variable: Text, new_name: Text) -> Bool {
  image(variable, inner) == Term { name: new_name } and every other: Text {
    other == variable or image(other, inner) == image(other, outer)
  }
}

// Says that filling in a formula's free names doesn't bring in `name`.
pub spec fn avoids(name: Text, formula: Formula, scope: Scope) -> Bool {
  every free: Text {
    if is_free_in(free, formula) { not is_in_term(name, image(free, scope)) }
  }
}

// Says that each free name stands for the same element `before` as its image does `after`.
pub spec fn correspond(
  formula: Formula,
  scope: Scope,
  world: World,
  before: Values,
  after: Values,
) -> Bool {
  every free: Text {
    if is_free_in(free, formula) {
      value_of(free, before) == evaluate(image(free, scope), world, after)
    }
  }
}

// Says that `instance` means what the formula does once its free names are filled in.
pub spec fn is_instance(instance: Formula, formula: Formula, scope: Scope, world: World) -> Bool {
  every before: Values {
    every after: Values {
      if correspond(formula, scope, world, before, after) {
        holds(instance, world, after) == holds(formula, world, before)
      }
    }
  }
}

// Values still correspond inside a quantifier whose new name captures nothing.
pub proof fn entering(
  binder: Binder,
  new_name: Text,
  body: Formula,
  outer: Scope,
  inner: Scope,
  world: World,
  before: Values,
  after: Values,
) {
  require is_rebound(inner, outer, binder.name, new_name),
    avoids(new_name, :quantified([binder], body), outer)
  require correspond(:quantified([binder], body), outer, world, before, after)
  claim every element: Int {
    correspond(
      body,
      inner,
      world,
      before.with_entry(binder.name, element),
      after.with_entry(new_name, element),
    )
  }

  prove every element: Int {
    every free: Text {
      if is_free_in(free, body) {
        value_of(free, before.with_entry(binder.name, element))
          == evaluate(image(free, inner), world, after.with_entry(new_name, element))
      }
    }
  } by {
    if free != binder.name and is_free_in(free, body) {
      same_term(image(free, outer), world, after.with_entry(new_name, element), after)
    }
  }
}

pub proof fn renaming(
  binder: Binder,
  renamed: Binder,
  body: Formula,
  instance: Formula,
  outer: Scope,
  inner: Scope,
  world: World,
) {
  require renamed.quantifier == binder.quantifier, renamed.sort == binder.sort
  require is_rebound(inner, outer, binder.name, renamed.name),
    avoids(renamed.name, :quantified([binder], body), outer)
  require is_instance(instance, body, inner, world)
  claim is_instance(:quantified([renamed], instance), :quantified([binder], body), outer, world)

  prove every before: Values {
    every after: Values {
      if correspond(:quantified([binder], body), outer, world, before, after) {
        holds(:quantified([renamed], instance), world, after)
          == holds(:quantified([binder], body), world, before)
      }
    }
  } by {
    if correspond(:quantified([binder], body), outer, world, before, after) {
      entering(binder, renamed.name, body, outer, inner, world, before, after)
    }
  }
}

// Says that putting `done` in front turns an instance of `rest` into an instance of `whole`.
pub spec fn completes(
  done: List<Binder>,
  rest: Formula,
  inner: Scope,
  whole: Formula,
  outer: Scope,
) -> Bool {
  opaque
  (every world: World {
    every instance: Formula {
      if is_instance(instance, rest, inner, world) {
        is_instance(:quantified(done, instance), whole, outer, world)
      }
    }
  })
    and every name: Text {
      if avoids(name, whole, outer) and not binds(done, name) { avoids(name, rest, inner) }
    }
}

// Takes the first binder off a prefix.
pub proof fn peeling(prefix: List<Binder>, body: Formula) {
  require prefix.size <= Size.max_items()
  require not prefix.is_empty()

  spec peeled = Formula.quantified([prefix[0]], :quantified(prefix[1..], body))
  claim every name: Text {
    is_free_in(name, peeled) == is_free_in(name, :quantified(prefix, body))
  }

  claim every world: World {
    every values: Values {
      holds(peeled, world, values) == holds(:quantified(prefix, body), world, values)
    }
  }
}

pub proof fn one_more(
  done: List<Binder>,
  more: List<Binder>,
  renamed: Binder,
  prefix: List<Binder>,
  body: Formula,
  scope: Scope,
  next: Scope,
  whole: Formula,
  outer: Scope,
) {
  require more.size <= Size.max_items(), prefix.size <= Size.max_items()
  require not prefix.is_empty(), more == done + [renamed]
  require renamed.quantifier == prefix[0].quantifier, renamed.sort == prefix[0].sort
  require is_rebound(next, scope, prefix[0].name, renamed.name),
    avoids(renamed.name, :quantified(prefix, body), scope)
  require completes(done, :quantified(prefix, body), scope, whole, outer)
  claim completes(more, :quantified(prefix[1..], body), next, whole, outer)

  rest: Formula = :quantified(prefix[1..], body)
  prove every world: World {
    every instance: Formula {
      if is_instance(instance, rest, next, world) {
        is_instance(:quantified(more, instance), whole, outer, world)
      }
    }
  } by {
    if is_instance(instance, rest, next, world) {
      renaming(prefix[0], renamed, rest, instance, scope, next, world)
      prove is_instance(:quantified([renamed], instance), :quantified(prefix, body), scope, world)
      prove every values: Values {
        holds(:quantified(more, instance), world, values)
          == holds(:quantified(done, :quantified([renamed], instance)), world, values)
      } by {
        cutting(done, [renamed], instance, world, values)
      }
    }
  }
}
