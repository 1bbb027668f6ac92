// Keeps what's been learned about sorts that weren't known at first.

import graph { UnionFind }

// The caller numbers the unknown sorts.
pub type Sort = named(Text) | unknown(Size)

// The unknowns in a set are all the same sort. If it's known which, that's under the set's root.
pub type Unknowns { sets: UnionFind = UnionFind(), settled: Map<Size, Text> = Map() }

pub fn Unknowns.new() -> Unknowns { Unknowns {} }

// Returns a sort's name if that's known, and otherwise the root of its set.
pub fn Unknowns.resolve(edit self, sort: Sort) -> Sort {
  :unknown(number) = sort else return sort
  root = @sets.find(number)
  if @settled.get(root) is some(name) { :named(name) } else { :unknown(root) }
}

// Learns that two sorts are the same, or returns false if they can't be.
pub fn Unknowns.unify(edit self, a: Sort, b: Sort) -> Bool {
  match (@resolve(a), @resolve(b)) {
    (:named(left), :named(right)) => return left == right
    (:unknown(root), :named(name)) | (:named(name), :unknown(root)) => @settled[root] = name
    (:unknown(left), :unknown(right)) => _ = @sets.union(left, right)
  }

  true
}

// A sort that nothing has settled is that of the variables that have none.
pub fn Unknowns.name_of(edit self, sort: Sort) -> Text {
  if @resolve(sort) is :named(name) { name } else { "" }
}
