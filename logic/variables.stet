// The variables that are in scope at some place in a formula, with their sorts.

import ./syntax { Binder }

pub type Variables { sorts: Map<Text, Text> = Map() }

// For each name of a prefix, the sort that it had outside, if it was a variable there too.
pub type Hidden { outer: List<(Text, Text?)> }

pub fn Variables.new() -> Variables { Variables {} }

// Returns none if no enclosing quantifier binds the name.
pub fn Variables.sort_of(self, name: Str) -> Str? { @sorts.get(name) }

pub fn Variables.enter(edit self, prefix: [Binder]) -> Hidden {
  hidden = Hidden { outer: prefix.map(binder => (copy binder.name, copy @sorts.get(binder.name))) }
  for binder in prefix { @sorts[binder.name] = binder.sort }
  hidden
}

pub fn Variables.leave(edit self, hidden: Hidden) {
  for (name, outer) in hidden.outer {
    if outer is some(sort) { @sorts[name] = sort } else { _ = @sorts.swap_remove(name) }
  }
}
