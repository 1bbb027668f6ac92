// Keeps what's been learned about sorts that weren't known at first.

import graph { UnionFind }

// The caller numbers the unknown sorts.
pub type Sort = named(Text) | unknown(Size)

// The unknowns in a set are all the same sort. If it's known which, that's under the set's root.
pub type Unknowns { sets: UnionFind = UnionFind(), settled: Map<Size, Text> = Map() }

// A name for each unknown, by its number.
pub spec data Naming { names: List<Text> }

pub spec fn Naming.at(self, number: Int) -> Text {
  opaque
  @names.get(number) else ""
}

pub spec fn Naming.name_of(self, sort: Sort) -> Text {
  match sort {
    :named(name) => name
    :unknown(number) => @at(number)
  }
}

pub spec fn Naming.are_names_of(self, names: [Text], sorts: [Sort]) -> Bool {
  names.size == sorts.size and every at, sort in sorts { @name_of(sort) == names[at] }
}

// Says that a naming agrees with all that's been learned.
pub spec fn Unknowns.allows(self, naming: Naming) -> Bool {
  every number: Size {
    naming.at(number) == (@settled.get(@root(number)) else naming.at(@root(number)))
  }
}

spec fn Unknowns.root(self, number: Size) -> Size { @sets.smallest_in_set(number) }

// The name that a sort gets if nothing more is learned.
pub spec fn Unknowns.last_resort(self, sort: Sort) -> Text {
  claim every naming: Naming {
    if @allows(naming) { result.is_empty() or result == naming.name_of(sort) }
  }

  match sort {
    :named(name) => name
    :unknown(number) => @settled.get(@root(number)) else ""
  }
}

pub spec fn Unknowns.knows_as_much_as(self, other: Unknowns) -> Bool {
  (every naming: Naming { @allows(naming) == other.allows(naming) })
    and every sort: Sort { @last_resort(sort) == other.last_resort(sort) }
}

// What's been learned never rules out every naming.
pub spec fn Unknowns.last_naming(self) -> Naming {
  opaque

  claim @allows(result) and every sort: Sort { result.name_of(sort) == @last_resort(sort) }

  Naming {
    names: range_list(0, (1 << 56) + 1)
      .map(number => @settled.get(@sets.smallest_in_set(number)) else ""),
  }
}

pub fn Unknowns.new() -> Unknowns {
  claim every naming: Naming { result.allows(naming) }

  Unknowns {}
}

// Returns a sort's name if that's known, and otherwise the root of its set.
pub fn Unknowns.resolve(edit self, sort: Sort) -> Sort {
  claim identical(@settled, old @settled)
    and every number: Size { @root(number) == (old self).root(number) }
  claim @knows_as_much_as(old self)
  claim every naming: Naming {
    if @allows(naming) { naming.name_of(result) == naming.name_of(sort) }
  }

  claim if result is :unknown(root) { @root(root) == root and not @settled.has(root) }
  claim @last_resort(result) == @last_resort(sort)

  :unknown(number) = sort else return sort
  root = @sets.find(number)
  if @settled.get(root) is some(name) { :named(name) } else { :unknown(root) }
}

// Learns that two sorts are the same, or returns false if they can't be.
pub fn Unknowns.unify(edit self, a: Sort, b: Sort) -> Bool {
  claim every naming: Naming {
    (result and @allows(naming))
      == ((old self).allows(naming) and naming.name_of(a) == naming.name_of(b))
  }

  match (@resolve(a), @resolve(b)) {
    (:named(left), :named(right)) => return left == right
    (:unknown(root), :named(name)) | (:named(name), :unknown(root)) => @settled[root] = name
    (:unknown(left), :unknown(right)) => _ = @sets.union(left, right)
  }

  true
}

// A sort that nothing has settled is that of the variables that have none.
pub fn Unknowns.name_of(edit self, sort: Sort) -> Text {
  claim result == (old self).last_resort(sort) and @knows_as_much_as(old self)

  if @resolve(sort) is :named(name) { name } else { "" }
}
