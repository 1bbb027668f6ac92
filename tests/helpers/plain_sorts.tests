// A slow, plain way to work out a script's declarations, and the reasons to refuse one.

import quantifiers { Binder, Declaration, Formula, Term, all_of }
import ./model
import ./requests { Request }

// A sort, or the place of one in a name's declaration.
pub type Place = sort(Text) | argument(Text, Int) | result(Text)

// Each use of a name needs a number of arguments, says whether it's a predicate, and ties some
// places to others.
pub data Needs { uses: List<(Text, Int, Bool)> = [], ties: List<(Place, Place)> = [] }

fn Needs.add_use(edit self, name: Str, arguments: [Place], is_predicate: Bool) {
  @uses.push((name, arguments.size, is_predicate))
  for at, argument in arguments { @ties.push((:argument(name, at), argument)) }
}

fn Needs.add_term(edit self, term: Term, around: [Binder]) -> Place {
  if term.arguments.is_empty()
      and around.last_where(each => each.name == term.name) is some(binder) {
    return :sort(binder.sort)
  }

  arguments = term.arguments.map(each => @add_term(each, around))
  @add_use(term.name, arguments, false)
  :result(term.name)
}

fn Needs.add_formula(edit self, formula: Formula, around: [Binder]) {
  match formula {
    :atom(name, terms) => {
      places = terms.map(term => @add_term(term, around))
      if name == "=" { @ties.push((places[0], places[1])) } else { @add_use(name, places, true) }
    }
    :negation(inner) => @add_formula(inner, around)
    :junction(_, parts) => {
      for part in parts { @add_formula(part, around) }
    }
    :implies(left, right) | :iff(left, right) => @add_formula(all_of([left, right]), around)
    :quantified(prefix, body) => @add_formula(body, around + prefix)
  }
}

// Returns what the first `count` rules need, along with all that was given for the names in use.
pub fn needs_of(request: Request, count: Int) -> Needs {
  var given = copy request.declarations, needs = Needs {}
  for sort, listed in request.domains {
    for name in listed { given.push(Declaration { name, kind: :function(sort) }) }
  }

  for row in request.rows {
    :witness(parameters) = row.role else continue
    arguments = parameters.map(each => each.sort)
    given.push(Declaration { name: row.name, arguments, kind: :function(row.sort) })
  }

  used = model.symbols(all_of(request.rules))
  for each in given.filter(declaration => used.has(declaration.name)) {
    needs.add_use(each.name, each.arguments.map(sort => Place.sort(sort)), each.kind == :predicate)
    if each.kind is :function(sort) { needs.ties.push((:result(each.name), :sort(sort))) }
  }

  for rule in request.rules[..count] { needs.add_formula(rule, []) }
  needs
}

// Lists each sort that some chain of ties leads to.
fn Needs.sorts_at(self, start: Place) -> List<Text> {
  var reached: List<Place> = [start], at = 0
  while at < reached.size {
    for (a, b) in @ties {
      if a == reached[at] { reached.push_unique(b) }
      if b == reached[at] { reached.push_unique(a) }
    }

    at += 1
  }

  reached.filter_map(place => if place is :sort(name) { name } else { none })
}

pub fn Needs.is_torn(self, name: Str) -> Bool {
  if name == "=" { return @ties.any(tie => @sorts_at(tie.0).size > 1) }

  own = @uses.filter(use => use.0 == name)
  own.any(use => use != own[0])
    or @sorts_at(:result(name)).size > 1
    or own.any(
      use => List
        .filled_by(use.1, at => @sorts_at(:argument(name, at)))
        .any(sorts => sorts.size > 1)
    )
}

pub fn Needs.can_be_met(self) -> Bool {
  not @is_torn("=") and @uses.all(use => not @is_torn(use.0))
}

fn Needs.declarations(self) -> List<Declaration> {
  Set.of(@uses).keys().sorted().map(((name, count, is_predicate)) => Declaration {
    name,
    arguments: List.filled_by(count, at => @sort_at(:argument(name, at))),
    kind: if is_predicate { :predicate } else { :function(@sort_at(:result(name))) },
  })
}

fn Needs.sort_at(self, place: Place) -> Text { @sorts_at(place).first() else "" }

pub fn lists_of(request: Request, name: Str) -> Int {
  request.domains.count((_, listed) => listed.has(name))
}

pub fn has_two_rows(request: Request, name: Str) -> Bool {
  model.symbols(all_of(request.rules)).has(name)
    and request.rows.count(row => row.name == name and row.role is :witness(_)) > 1
}

pub fn is_listed_witness(request: Request, name: Str) -> Bool {
  model.symbols(all_of(request.rules)).has(name)
    and request.rows.any(row => row.name == name and row.role is :witness(_))
    and lists_of(request, name) > 0
}

pub fn declared(request: Request) -> List<Declaration> {
  needs_of(request, request.rules.size)
    .declarations()
    .filter(each => lists_of(request, each.name) == 0)
}

pub fn needs_empty(request: Request, sort: Str) -> Bool {
  request.domains.get(sort)?.size == 0
    and (model.binders(all_of(request.rules)).any(binder => binder.sort == sort)
      or declared(request).any(each => each.arguments.has(sort) or each.kind == :function(sort)))
}
