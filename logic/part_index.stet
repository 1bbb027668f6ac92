// Finds the parts of a junction that use a name, without walking the others. dealing.stet keeps one
// index for all the names, and updates it as parts are gathered.

import graph { UnionFind }
import ./meaning { is_free_in }
import ./occurrences { free_names }
import ./syntax { Formula }

// `places` says where each name's users stood at first. Parts that have been gathered since are in
// one set, and stand in the first of their places.
pub type PartIndex { places: Map<Text, List<Size>>, gathered: UnionFind = UnionFind() }

pub spec fn PartIndex.place_of(self, at: Int) -> Int { @gathered.smallest_in_set(at) }

pub spec fn PartIndex.has(self, name: Text, place: Int) -> Bool {
  @places.get(name) is some(places) and any at in places { @place_of(at) == place }
}

pub spec fn are_rising(places: [Size]) -> Bool {
  every later in 0..places.size {
    every earlier in 0..later { places[earlier] < places[later] }
  }
}

pub fn PartIndex.new(parts: [Formula]) -> PartIndex {
  claim every at, part in parts {
    every name: Text {
      if is_free_in(name, part) { result.has(name, at) }
    }
  }

  var places = Map<Text, List<Size>>()
  for at, part in parts {
    invariant every each in 0..at {
      every name: Text {
        if is_free_in(name, parts[each]) { places.get(name) is some(found) and found.has(each) }
      }
    }

    names = free_names(part)
    for name in names {
      invariant every each in 0..at {
        every other: Text {
          if is_free_in(other, parts[each]) { places.get(other) is some(found) and found.has(each) }
        }
      }

      invariant every other: Text {
        if is_free_in(other, part) and not _rest.has(other) {
          places.get(other) is some(found) and found.has(at)
        }
      }

      places.get_or_insert(name, []).push(at)
    }
  }

  PartIndex { places }
}

// Forgets a name, which a quantifier is about to bind, and returns its users' places in order.
pub fn PartIndex.remove(edit self, name: Str) -> List<Size> {
  claim every place: Size {
    if (old self).has(name, place) { result.has(place) }
  }

  claim are_rising(result) and every place in result { @place_of(place) == place }
  claim every other: Text {
    every place: Size {
      if other != name and (old self).has(other, place) { @has(other, place) }
    }
  }

  listed = @places.swap_remove(name) else []
  var found = Set<Size>()
  for done, at in listed {
    invariant every each: Size { @place_of(each) == (old self).place_of(each) }
    invariant every each in listed[..done] { found.has(@gathered.smallest_in_set(each)) }
    invariant every place in found { @place_of(place) == place }

    found.add(@gathered.find(at))
  }

  found.keys().sorted()
}

// Notes that the parts in these places now stand together, in the first of them.
pub fn PartIndex.gather(edit self, places: [Size]) {
  proved require are_rising(places), every place in places { @place_of(place) == place }
  claim every name: Text {
    every place: Size {
      if (old self).has(name, place) {
        @has(name, if places.has(place) { places[0] } else { place })
      }
    }
  }

  for done, place in places {
    invariant every at: Size {
      was = (old self).place_of(at)
      @place_of(at) == if places[..done].any(each => each == was) { places[0] } else { was }
    }

    _ = @gathered.union(places[0], place)
  }
}
