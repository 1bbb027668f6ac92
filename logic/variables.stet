// The variables that are in scope at some place in a formula, with their sorts.

import ./scope { Scope }
import ./syntax { Binder, Term }

// A scope holds terms, so each sort is kept as the name of one.
pub type Variables { scope: Scope = Scope() }

pub fn Variables.new() -> Variables { Variables {} }

pub fn Variables.inside(self, prefix: [Binder]) -> Variables {
  var scope = @scope
  for binder in prefix { scope.put(binder.name, Term { name: binder.sort }) }
  Variables { scope }
}

// Returns none if no enclosing quantifier binds the name.
pub fn Variables.sort_of(self, name: Str) -> Str? { @scope.get(name)?.name }
