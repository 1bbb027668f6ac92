// The way down a formula to each place where one name is free. walking.stet follows it.

import ./meaning { is_free_in, is_in_term }
import ./syntax { Formula, Term }

// A junction has a trail for each part, up to the last that uses the name, and a prefix has the
// trail of its body. Any other formula's list is empty.
pub type Trail = unused | used(List<Trail>)

// This gives `in_part` something to lend for a part that the list leaves out.
const unused: Trail = :unused

pub fn Trail.in_part(self, at: Int) -> read Trail {
  if self is :used(parts) and parts.get(at) is some(trail) { trail } else { unused }
}

pub spec fn is_trail_of(formula: Formula, name: Text, trail: Trail) -> Bool {
  :used(found) = trail else return not is_free_in(name, formula)
  is_free_in(name, formula) and match formula {
    :junction(_, parts) => every at, part in parts {
      is_trail_of(part, name, found.get(at) else :unused)
    }
    :quantified(_, body) => is_trail_of(body, name, trail)
    :atom(_, _) | :negation(_) | :implies(_, _) | :iff(_, _) => true
  }
}

pub fn trail_of(name: Str, formula: Formula) -> Trail {
  claim is_trail_of(formula, name, result)

  match formula {
    :junction(_, parts) => {
      var found = List<Trail>()
      for at, part in parts {
        invariant found.size <= at
        invariant found.is_empty() == every each in 0..at { not is_free_in(name, parts[each]) }

        // What's been found is right for each part so far.
        invariant every each in 0..at {
          is_trail_of(parts[each], name, found.get(each) else :unused)
        }

        trail = trail_of(name, part)
        if trail is :unused { continue }

        found.grow_to(at, :unused)
        found.push(trail)
      }

      if found.is_empty() { :unused } else { :used(found) }
    }
    :quantified(prefix, body) => {
      if prefix.any(binder => binder.name == name) { :unused } else { trail_of(name, body) }
    }
    :atom(_, _) | :negation(_) | :implies(_, _) | :iff(_, _) => {
      if is_free(name, formula) { :used([]) } else { :unused }
    }
  }
}

fn is_free(name: Str, formula: Formula) -> Bool {
  claim result == is_free_in(name, formula)

  match formula {
    :atom(_, arguments) => arguments.any(argument => is_leaf(name, argument))
    :negation(inner) => is_free(name, inner)
    :junction(_, parts) => parts.any(part => is_free(name, part))
    :implies(left, right) | :iff(left, right) => is_free(name, left) or is_free(name, right)
    :quantified(prefix, body) => prefix.all(binder => binder.name != name) and is_free(name, body)
  }
}

fn is_leaf(name: Str, term: Term) -> Bool {
  claim result == is_in_term(name, term)

  if term.arguments.is_empty() { return term.name == name }
  term.arguments.any(argument => is_leaf(name, argument))
}
