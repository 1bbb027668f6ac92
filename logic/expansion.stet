// Replaces quantifiers with junctions over listed values. The rest of a formula keeps its shape.

import ./meaning { has_binder }
import ./names { Supply }
import ./substitution { Scope, rebind, substitute }
import ./syntax { Binder, Formula, Term, join, quantify }

// The names of the constants that make up each sort.
pub type Domains = Map<Text, List<Text>>

pub type Listing { pub readonly domains: read Domains, pub readonly values: Set<Text> }
  claim every _, listed in @domains {
    every value in listed { @values.has(value) }
  }

pub fn Listing.new(domains: Domains) -> Listing {
  var values = Set<Text>()
  for _, listed in domains { values.extend(listed) }
  Listing { domains, values }
}

pub spec fn Listing.is_done(self, formula: Formula) -> Bool {
  every binder: Binder {
    if has_binder(formula, binder) { not @domains.has(binder.sort) }
  }
}

// Expands the quantifiers whose sort is listed, and keeps the others.
pub fn Listing.expand(self, formula: Formula, scope: Scope, edit supply: Supply) -> Formula {
  claim @is_done(result) and supply.follows(old supply)

  match formula {
    :atom(_, _) => substitute(formula, scope)
    :negation(inner) => :negation(@expand(inner, scope, edit supply))
    :junction(connective, parts) => {
      var expanded = List<Formula>()
      for part in parts { expanded.push(@expand(part, scope, edit supply)) }
      join(connective, expanded)
    }
    :implies(left, right) => {
      :implies(@expand(left, scope, edit supply), @expand(right, scope, edit supply))
    }
    :iff(left, right) => :iff(@expand(left, scope, edit supply), @expand(right, scope, edit supply))
    :quantified(prefix, body) => @expand_prefix(prefix, body, scope, edit supply)
  }
}

fn Listing.expand_prefix(
  self,
  prefix: [Binder],
  body: Formula,
  scope: Scope,
  edit supply: Supply,
) -> Formula {
  claim @is_done(result) and supply.follows(old supply)

  first = prefix.first() else return @expand(body, scope, edit supply)
  var inner_scope = copy scope
  if @domains.get(first.sort) is some(values) {
    var instances = List<Formula>()
    for value in values {
      inner_scope[first.name] = Term { name: value }
      instances.push(@expand_prefix(prefix[1..], body, inner_scope, edit supply))
    }

    return join(first.quantifier.connective, instances)
  }

  // Those that are kept are taken in one step, since a prenex form may have thousands.
  count = prefix.find_where(binder => @domains.has(binder.sort)) else prefix.size
  var kept = List<Binder>()
  for binder in prefix[..count] {
    // It would capture a value of the same name.
    var name = copy binder.name
    if @values.has(name) { name = supply.introduce(binder.name, binder.sort, :renamed) }
    rebind(edit inner_scope, binder.name, name)
    kept.push(Binder { ..binder, name })
  }

  quantify(kept, @expand_prefix(prefix[count..], body, inner_scope, edit supply))
}

// Adds the sorts that a formula quantifies over.
pub fn add_sorts(edit sorts: Set<Text>, formula: Formula) {
  match formula {
    :atom(_, _) => {}
    :negation(inner) => add_sorts(edit sorts, inner)
    :junction(_, parts) => {
      for part in parts { add_sorts(edit sorts, part) }
    }
    :implies(left, right) | :iff(left, right) => {
      add_sorts(edit sorts, left)
      add_sorts(edit sorts, right)
    }
    :quantified(prefix, body) => {
      for binder in prefix { sorts.add(binder.sort) }
      add_sorts(edit sorts, body)
    }
  }
}
