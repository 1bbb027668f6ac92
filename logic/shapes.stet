// Declarations whose sorts may not be known yet.

import ./declarations { Declaration, Kind, sort_in_words }
import ./unknowns { Choice, Sort, Unknowns }

// A predicate has no result.
pub data Shape { arguments: List<Sort>, result: Sort? = none }

// Says that a shape has a declaration's sorts, once the unknowns are chosen.
pub spec fn Shape.becomes(self, declaration: Declaration, choice: Choice) -> Bool {
  choice.are_names_of(declaration.arguments, @arguments) and match declaration.kind {
    :predicate => @result is none
    :function(name) => @result is some(sort) and choice.name_of(sort) == name
  }
}

pub spec fn Shape.is_like(self, other: Shape, choice: Choice) -> Bool {
  @arguments.size == other.arguments.size
    and (@result is none) == (other.result is none)
    and choice.name_of(@result else :named("")) == choice.name_of(other.result else :named(""))
    and every at, sort in @arguments { choice.name_of(sort) == choice.name_of(other.arguments[at]) }
}

// The declaration that a shape gets if nothing more is learned.
pub spec fn Shape.last_resort(self, name: Text, unknowns: Unknowns) -> Declaration {
  claim result.name == name and @becomes(result, unknowns.last_choice())

  Declaration {
    name,
    arguments: @arguments.map(sort => unknowns.last_resort(sort)),
    kind: if @result is some(sort) { :function(unknowns.last_resort(sort)) } else { :predicate },
  }
}

pub fn shape_of(declaration: Declaration) -> Shape {
  claim every choice: Choice {
    every other: Declaration {
      result.becomes(other, choice)
        == (other.arguments == declaration.arguments and other.kind == declaration.kind)
    }
  }

  Shape {
    arguments: declaration.arguments.map(sort => Sort.named(sort)),
    result: if declaration.kind is :function(sort) { Sort.named(sort) } else { none },
  }
}

// Learns that two shapes are the same, or returns false if they can't be.
pub fn unify_shapes(edit unknowns: Unknowns, a: Shape, b: Shape) -> Bool {
  claim every choice: Choice {
    (result and unknowns.allows(choice)) == ((old unknowns).allows(choice) and a.is_like(b, choice))
  }

  if a.arguments.size != b.arguments.size { return false }
  for at, argument in a.arguments {
    invariant every choice: Choice {
      unknowns.allows(choice)
        == ((old unknowns).allows(choice) and every each in 0..at {
          choice.name_of(a.arguments[each]) == choice.name_of(b.arguments[each])
        })
    }

    if not unknowns.unify(argument, b.arguments[at]) { return false }
  }

  match (a.result, b.result) {
    (some(left), some(right)) => unknowns.unify(left, right)
    (none, none) => true
    else => false
  }
}

pub fn Shape.declaration(self, name: Str, edit unknowns: Unknowns) -> Declaration {
  claim result == @last_resort(name, old unknowns) and unknowns.knows_as_much_as(old unknowns)

  var arguments = List<Text>()
  for argument in @arguments {
    invariant unknowns.knows_as_much_as(old unknowns)

    arguments.push(unknowns.name_of(argument))
  }

  kind: Kind = if @result is some(sort) { :function(unknowns.name_of(sort)) } else { :predicate }
  Declaration { name, arguments, kind }
}

// Returns words such as "a predicate of (Order, ?)", with a ? for each sort that isn't known yet.
pub fn Shape.in_words(self, edit unknowns: Unknowns) -> Text {
  arguments = @arguments.map(sort => known_of(sort, edit unknowns) else "?").join(", ")
  sort = @result else {
    return if @arguments.is_empty() {
      "a predicate of nothing"
    } else {
      "a predicate of ({arguments})"
    }
  }

  kind = if @arguments.is_empty() { "a constant" } else { "a function of ({arguments})" }
  if known_of(sort, edit unknowns) is some(words) { "{kind} that gives {words}" } else { kind }
}

fn known_of(sort: Sort, edit unknowns: Unknowns) -> Text? {
  if unknowns.resolve(sort) is :named(name) { sort_in_words(name) } else { none }
}
