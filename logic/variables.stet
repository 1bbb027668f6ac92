// The variables that are in scope at some place in a formula, with their sorts.

import ./meaning { binds }
import ./sort_meaning { bound_sort }
import ./syntax { Binder }

pub type Variables {
  sorts: Map<Text, Text> = Map(),
  pub readonly around: ProofOnly<List<Binder>> = proof_only([]),
}
  claim every name: Text { @sorts.get(name) == bound_sort(name, @around) }

// For each name of a prefix, the sort that it had outside, if it was a variable there too.
pub type Hidden {
  outer: List<(Text, Text?)>,
  pub readonly around: ProofOnly<List<Binder>>,
  pub readonly prefix: ProofOnly<List<Binder>>,
}
  claim @outer.size == @prefix.size and every at, entry in @outer {
    entry.0 == @prefix[at].name and entry.1 == bound_sort(entry.0, @around)
  }

pub fn Variables.new() -> Variables { Variables {} }

// Returns none if no enclosing quantifier binds the name.
pub fn Variables.sort_of(self, name: Str) -> Str? {
  claim result == bound_sort(name, @around)

  @sorts.get(name)
}

pub fn Variables.enter(edit self, prefix: [Binder]) -> Hidden {
  claim @around == old @around + prefix and result.around == old @around and result.prefix == prefix

  outer = prefix.map(binder => (copy binder.name, copy @sorts.get(binder.name)))
  hidden = Hidden { outer, around: @around, prefix: proof_only(prefix) }
  for done, binder in prefix {
    invariant every name: Text {
      @sorts.get(name) == bound_sort(name, @around + prefix[..done])
    }

    @sorts[binder.name] = binder.sort
    prove (@around + prefix[..done + 1])[..@around.size + done] == @around + prefix[..done]
  }

  @around = proof_only(@around + prefix)
  hidden
}

pub fn Variables.leave(edit self, hidden: Hidden) {
  proved require @around == hidden.around + hidden.prefix
  claim @around == hidden.around

  proof binding_inside(hidden.around, hidden.prefix)
  for done, (name, outer) in hidden.outer {
    invariant every other: Text {
      binds(hidden.prefix[done..], other) or @sorts.get(other) == bound_sort(other, hidden.around)
    }

    if outer is some(sort) { @sorts[name] = sort } else { _ = @sorts.swap_remove(name) }
  }

  @around = hidden.around
}

// A prefix binds its own names, and leaves the others as they were.
pub proof fn binding_inside(around: [Binder], prefix: [Binder]) {
  claim every name: Text {
    if binds(prefix, name) {
      bound_sort(name, around + prefix) is not none
    } else {
      bound_sort(name, around + prefix) == bound_sort(name, around)
    }
  }

  if not prefix.is_empty() { binding_inside(around, prefix[..prefix.size - 1]) }
}
