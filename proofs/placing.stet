// The laws by which a quantifier moves into a junction whose parts keep their places.

import ../logic/meaning { adds_no_name, are_equivalent, is_free_in }
import ../logic/syntax { Binder, Connective, Formula }
import ./narrowing { distributing, dropping, equivalent_body, gathering, is_made_of }

// Says that `new` means the same as `formula`, and has no new name, nor any that's newly free.
pub spec fn can_replace(new: Formula, formula: Formula) -> Bool {
  are_equivalent(new, formula) and adds_no_name(new, formula) and every name: Text {
    if is_free_in(name, new) { is_free_in(name, formula) }
  }
}

// A prefix can be pushed in one binder at a time, innermost first.
pub proof fn one_more(prefix: List<Binder>, body: Formula, inner: Formula, pushed: Formula) {
  require 1 <= prefix.size <= Size.max_items()
  require can_replace(inner, :quantified(prefix[1..], body))
  require can_replace(pushed, :quantified([prefix[0]], inner))
  claim can_replace(pushed, :quantified(prefix, body))

  // A binder means the same over either of two equivalent bodies.
  equivalent_body([prefix[0]], inner, :quantified(prefix[1..], body))
}

pub proof fn part_by_part(connective: Connective, new: List<Formula>, parts: List<Formula>) {
  require new.size == parts.size <= Size.max_items()
  require every at in 0..parts.size { can_replace(new[at], parts[at]) }
  claim can_replace(:junction(connective, new), :junction(connective, parts))
}

// A quantifier can go to each part that uses it, if it splits over the junction, or has one user.
pub proof fn handing_out(
  binder: Binder,
  connective: Connective,
  places: [Size],
  new: List<Formula>,
  parts: List<Formula>,
) {
  require new.size == parts.size <= Size.max_items()
  require connective == binder.quantifier.connective or places.size <= 1
  require every at in places { at < parts.size }
  require every at, part in parts {
    if places.has(at) {
      can_replace(new[at], :quantified([binder], part))
    } else {
      new[at] == part and not is_free_in(binder.name, part)
    }
  }

  claim can_replace(:junction(connective, new), :quantified([binder], :junction(connective, parts)))

  if places.is_empty() {
    dropping(binder, :junction(connective, parts))
  } else if connective == binder.quantifier.connective {
    prove every at, part in parts { can_replace(new[at], :quantified([binder], part)) } by {
      if not places.has(at) { dropping(binder, part) }
    }

    distributing(binder, parts, new)
  } else {
    (only, rest) = (parts[places[0]], parts.with_item_at(places[0], :junction(connective, [])))
    regrouping(connective, places, [only], rest, new[places[0]], new, parts)
    gathering(
      binder,
      connective,
      :junction(connective, parts),
      :junction(connective, [only]),
      :junction(connective, rest),
      new[places[0]],
      :junction(connective, new),
    )
  }
}

// Says that `group` is the parts in some places, and that `rest` has nothing left in those.
pub spec fn is_taken_out(
  connective: Connective,
  places: [Size],
  group: [Formula],
  rest: [Formula],
  parts: [Formula],
) -> Bool {
  group.size == places.size
    and rest.size == parts.size
    and (every number, at in places { at < parts.size and can_replace(group[number], parts[at]) })
    and every at, part in parts {
      if places.has(at) {
        can_replace(rest[at], :junction(connective, []))
      } else {
        rest[at] == part
      }
    }
}

// A junction is made of what's taken out of it and what's left. If `gathered` then goes in the
// first of the empty places, the new junction is made of that and what's left.
pub proof fn regrouping(
  connective: Connective,
  places: [Size],
  group: List<Formula>,
  rest: List<Formula>,
  gathered: Formula,
  new: List<Formula>,
  parts: List<Formula>,
) {
  require 1 <= group.size <= Size.max_items(), parts.size <= Size.max_items()
  require is_taken_out(connective, places, group, rest, parts)
  require new == rest.with_item_at(places[0], gathered)

  spec left = Formula.junction(connective, rest)
  claim is_made_of(:junction(connective, parts), connective, :junction(connective, group), left)
  claim is_made_of(:junction(connective, new), connective, gathered, left)
}
