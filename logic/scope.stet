// What each variable in scope is to become. Every prefix takes its own copy to add to, so copies
// share their entries: a copy takes constant time, and a new entry logarithmic time.

import fnv
import ./syntax { Term }

pub type Scope { root: Tree }

// Each node holds one entry. The bits of a name's hash choose its way down, lowest first.
type Tree = empty | node(Frozen<Node>)

data Node { entry: Frozen<Entry>, even: Tree = :empty, odd: Tree = :empty }
data Entry { variable: Text, term: Term }

pub spec fn Scope.entry(self, name: Text) -> Term? {
  opaque
  lookup(@root, name, fnv.hash_64(name))
}

pub spec fn Scope.is_empty(self) -> Bool {
  every name: Text { @entry(name) is none }
}

pub fn Scope.new() -> Scope {
  claim result.is_empty()

  Scope { root: :empty }
}

pub fn Scope.get(self, name: Str) -> read Term? {
  claim result == @entry(name)

  find(@root, name, fnv.hash_64(name))
}

pub fn Scope.put(edit self, variable: Str, take term: Term) {
  claim @entry(variable) == old term
  claim every other: Text {
    other == variable or @entry(other) == (old self).entry(other)
  }

  @root = with_entry(@root, Frozen.of(Entry { variable, term }), fnv.hash_64(variable))
}

spec fn lookup(tree: Tree, name: Text, bits: u64) -> Term? {
  :node(node) = tree else return none
  if node.entry.variable == name { return node.entry.term }
  if bits % 2 == 0 { lookup(node.even, name, bits / 2) } else { lookup(node.odd, name, bits / 2) }
}

fn find(tree: Tree, name: Str, bits: u64) -> read Term? {
  claim result == lookup(tree, name, bits)

  :node(node) = tree else return none
  if node.entry.variable == name { return node.entry.term }
  if bits % 2 == 0 { find(node.even, name, bits / 2) } else { find(node.odd, name, bits / 2) }
}

fn with_entry(tree: Tree, entry: Frozen<Entry>, bits: u64) -> Tree {
  claim lookup(result, entry.variable, bits) == entry.term
  claim every other: Text {
    every way: u64 {
      other == entry.variable or lookup(result, other, way) == lookup(tree, other, way)
    }
  }

  :node(node) = tree else return :node(Frozen.of(Node { entry }))
  changed = if node.entry.variable == entry.variable {
    Node { ..node.value, entry }
  } else if bits % 2 == 0 {
    Node { ..node.value, even: with_entry(node.even, entry, bits / 2) }
  } else {
    Node { ..node.value, odd: with_entry(node.odd, entry, bits / 2) }
  }

  :node(Frozen.of(changed))
}
