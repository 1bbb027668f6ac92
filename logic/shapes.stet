// Declarations whose sorts may not be known yet.

import ./declarations { Declaration, Kind, sort_in_words }
import ./unknowns { Naming, Sort, Unknowns }

// A predicate has no result.
pub data Shape { arguments: List<Sort>, result: Sort? = none }

// Says that a shape has a declaration's sorts, once the unknowns are named.
pub spec fn Shape.becomes(self, declaration: Declaration, naming: Naming) -> Bool {
  naming.are_names_of(declaration.arguments, @arguments) and match declaration.kind {
    :predicate => @result is none
    :function(name) => @result is some(sort) and naming.name_of(sort) == name
  }
}

pub spec fn Shape.is_like(self, other: Shape, naming: Naming) -> Bool {
  @arguments.size == other.arguments.size
    and (@result is none) == (other.result is none)
    and naming.name_of(@result else :named("")) == naming.name_of(other.result else :named(""))
    and every at, sort in @arguments { naming.name_of(sort) == naming.name_of(other.arguments[at]) }
}

// The declaration that a shape gets if nothing more is learned.
pub spec fn Shape.last_resort(self, name: Text, unknowns: Unknowns) -> Declaration {
  claim result.name == name and @becomes(result, unknowns.last_naming())

  Declaration {
    name,
    arguments: @arguments.map(sort => unknowns.last_resort(sort)),
    kind: if @result is some(sort) { :function(unknowns.last_resort(sort)) } else { :predicate },
  }
}

pub fn shape_of(declaration: Declaration) -> Shape {
  claim every naming: Naming {
    every other: Declaration {
      result.becomes(other, naming)
        == (other.arguments == declaration.arguments and other.kind == declaration.kind)
    }
  }

  Shape {
    arguments: declaration.arguments.map(sort => Sort.named(sort)),
    result: if declaration.kind is :function(sort) { Sort.named(sort) } else { none },
  }
}

// Learns that two shapes are the same, or returns false if they can't be.
pub fn unify_shapes(edit unknowns: Unknowns, a: Shape, b: Shape) -> Bool {
  claim every naming: Naming {
    (result and unknowns.allows(naming)) == ((old unknowns).allows(naming) and a.is_like(b, naming))
  }

  if a.arguments.size != b.arguments.size { return false }
  for at, argument in a.arguments {
    invariant every naming: Naming {
      unknowns.allows(naming)
        == ((old unknowns).allows(naming) and every each in 0..at {
          naming.name_of(a.arguments[each]) == naming.name_of(b.arguments[each])
        })
    }

    if not unknowns.unify(argument, b.arguments[at]) { return false }
  }

  match (a.result, b.result) {
    (some(left), some(right)) => unknowns.unify(left, right)
    (none, none) => true
    else => false
  }
}

pub fn Shape.declaration(self, name: Str, edit unknowns: Unknowns) -> Declaration {
  claim result == @last_resort(name, old unknowns) and unknowns.knows_as_much_as(old unknowns)

  var arguments = List<Text>()
  for argument in @arguments {
    invariant unknowns.knows_as_much_as(old unknowns)

    arguments.push(unknowns.name_of(argument))
  }

  kind: Kind = if @result is some(sort) { :function(unknowns.name_of(sort)) } else { :predicate }
  Declaration { name, arguments, kind }
}

// Returns words such as "a predicate of (Order, ?)", with a ? for each sort that isn't known yet.
pub fn Shape.in_words(self, edit unknowns: Unknowns) -> Text {
  arguments = @arguments.map(sort => known_of(sort, edit unknowns) else "?").join(", ")
  sort = @result else {
    return if @arguments.is_empty() {
      "a predicate of nothing"
    } else {
      "a predicate of ({arguments})"
    }
  }

  kind = if @arguments.is_empty() { "a constant" } else { "a function of ({arguments})" }
  if known_of(sort, edit unknowns) is some(words) { "{kind} that gives {words}" } else { kind }
}

fn known_of(sort: Sort, edit unknowns: Unknowns) -> Text? {
  if unknowns.resolve(sort) is :named(name) { sort_in_words(name) } else { none }
}
