// Deals a long prefix out among the parts of a junction, so that a variable costs nothing for the
// parts that don't use it. Each quantifier ends up just where walking.stet would put it.

import ../proofs/narrowing
import ../proofs/placing { can_replace, is_taken_out }
import ./meaning { is_free_in, is_narrow }
import ./part_index { PartIndex, are_rising }
import ./syntax { Binder, Connective, Formula, join }
import ./walking { walk_in }

// Dealing a prefix out costs about as much as this many walks of its scope.
const walks_per_deal = 64

// Pushes in a prefix over a formula whose own quantifiers are already as far in as they go. Its
// variables have been dealt out `deals` times so far. They're only dealt again if walking would
// cost more than all those deals, so that a deep formula isn't read at each of its levels.
pub fn push_prefix(prefix: [Binder], take formula: Formula, deals: Size = 0) -> Formula {
  proved require is_narrow(formula)
  claim is_narrow(result) and can_replace(result, :quantified(prefix, old formula))

  match take formula {
    :junction(connective, parts) if prefix.size / walks_per_deal > deals =>
      deal(prefix, connective, parts, deals)
    other => walk_in(prefix, other)
  }
}

// allow(may-not-terminate): Each deal adds to `deals`, and `push_prefix` limits that.
fn deal(
  prefix: [Binder],
  connective: Connective,
  take parts: List<Formula>,
  deals: Size,
) -> Formula {
  spec body = Formula.junction(connective, old parts)
  proved require is_narrow(body)
  claim is_narrow(result) and can_replace(result, :quantified(prefix, body))

  var layout = Layout(connective, parts, deals)
  for at, binder in reverse prefix {
    invariant layout.is_in_order() and can_replace(layout.whole(), :quantified(prefix[at..], body))

    spec inner = layout.whole()
    layout.deal(binder)
    proof placing.one_more(prefix[at..], body, inner, layout.whole())
  }

  layout.finish()
}

// A part, and the quantifiers that it's been dealt, innermost first. They wait to go in together,
// since the part may hold many rules of its own.
data Slot { part: Formula, waiting: List<Binder> = [] }

// A part that moves leaves an empty junction behind, so the others keep their places in `index`.
data Layout { connective: Connective, slots: List<Slot>, index: PartIndex, deals: Size }

spec fn Slot.whole(self) -> Formula { :quantified(@waiting.reversed(), @part) }

spec fn wholes(slots: [Slot]) -> List<Formula> { slots.map(slot => slot.whole()) }

spec fn Layout.whole(self) -> Formula { :junction(@connective, wholes(@slots)) }

// Says that each part is narrow, and is among the users of each name that's free in its slot.
spec fn Layout.is_in_order(self) -> Bool {
  every at, slot in @slots {
    is_narrow(slot.part) and every name: Text {
      if is_free_in(name, slot.whole()) { @index.has(name, at) }
    }
  }
}

fn Layout.new(connective: Connective, take parts: List<Formula>, deals: Size) -> Layout {
  proved require every part in parts { is_narrow(part) }
  claim result.is_in_order() and can_replace(result.whole(), :junction(connective, old parts))

  index = PartIndex(parts)
  var slots = List<Slot>()
  for done, part in take parts {
    invariant slots.size == done
      and every at in 0..done { slots[at] == Slot { part: (old parts)[at] } }

    slots.push(Slot { part })
  }

  proof placing.part_by_part(connective, wholes(slots), old parts)
  Layout { connective, slots, index, deals }
}

fn Layout.deal(edit self, binder: Binder) {
  proved require @is_in_order()
  claim @is_in_order() and can_replace(@whole(), :quantified([binder], (old self).whole()))

  places = @index.remove(binder.name)
  if @connective == binder.quantifier.connective or places.size <= 1 {
    hand_out(edit @slots, binder, places)
    proof placing.handing_out(binder, @connective, places, wholes(@slots), wholes(old @slots))
    return
  }

  // It can't split over several users, so they're gathered under it, where the first of them stood.
  group = take_out(edit @slots, places, @connective, @deals)
  spec (members, rest) = (group, wholes(@slots))
  joined = join(@connective, group)
  proof narrowing.equivalent_body([binder], joined, :junction(@connective, members))
  @slots[places[0]] = Slot { part: walk_in([binder], joined) }
  @index.gather(places)
  spec gathered = @slots[places[0]].whole()
  prove can_replace(gathered, :quantified([binder], :junction(@connective, members)))
  prove every name: Text {
    if is_free_in(name, gathered) {
      name != binder.name and any at in places { is_free_in(name, (old @slots)[at].whole()) }
    }
  }

  proof {
    (before, after) = (wholes(old @slots), wholes(@slots))
    placing.regrouping(@connective, places, members, rest, gathered, after, before)
    narrowing.gathering(
      binder,
      @connective,
      (old self).whole(),
      :junction(@connective, members),
      :junction(@connective, rest),
      gathered,
      @whole(),
    )
  }
}

fn hand_out(edit slots: List<Slot>, binder: Binder, places: [Size]) {
  proved require are_rising(places)
  claim slots.size == old slots.size and every at in places { at < slots.size }
  claim every at, slot in old slots {
    if places.has(at) {
      slots[at].part == slot.part
        and can_replace(slots[at].whole(), :quantified([binder], slot.whole()))
    } else {
      slots[at] == slot
    }
  }

  for done, at in places {
    invariant every each, slot in old slots {
      if places[..done].has(each) {
        slots[each].part == slot.part
          and can_replace(slots[each].whole(), :quantified([binder], slot.whole()))
      } else {
        slots[each] == slot
      }
    }

    slots[at].add(binder)
  }
}

fn Slot.add(edit self, binder: Binder) {
  claim @part == old @part and can_replace(@whole(), :quantified([binder], (old self).whole()))

  @waiting.push(binder)
}

// Empties some slots, and returns their parts with all that was waiting pushed in.
fn take_out(
  edit slots: List<Slot>,
  places: [Size],
  connective: Connective,
  deals: Size,
) -> List<Formula> {
  proved require are_rising(places), every slot in slots { is_narrow(slot.part) }
  claim is_taken_out(connective, places, result, wholes(slots), wholes(old slots))
  claim every slot in slots { is_narrow(slot.part) }
  claim every part in result { is_narrow(part) }

  var group = List<Formula>()
  for done, at in places {
    invariant slots.size == old slots.size and group.size == done
    invariant every number in 0..done {
      places[number] < slots.size
        and is_narrow(group[number])
        and can_replace(group[number], (old slots)[places[number]].whole())
    }

    invariant every each, slot in old slots {
      slots[each]
        == if places[..done].has(each) { Slot { part: :junction(connective, []) } } else { slot }
    }

    group.push(replace(edit slots[at], Slot { part: :junction(connective, []) }).finish(deals))
  }

  group
}

fn Layout.finish(take self) -> Formula {
  proved require @is_in_order()
  claim is_narrow(result) and can_replace(result, (old self).whole())

  spec (slots, connective) = (@slots, @connective)
  var pushed = List<Formula>()
  for done, slot in take @slots {
    invariant pushed.size == done and every at in 0..done {
      is_narrow(pushed[at]) and can_replace(pushed[at], slots[at].whole())
    }

    pushed.push(slot.finish(@deals))
  }

  proof placing.part_by_part(connective, pushed, wholes(slots))
  join(@connective, pushed)
}

fn Slot.finish(take self, deals: Size) -> Formula {
  proved require is_narrow(@part)
  claim is_narrow(result) and can_replace(result, (old self).whole())

  push_prefix(@waiting.reversed(), take @part, deals + 1)
}
