// Works out a declaration for each predicate, function and constant, from how rules use them.

import ./declarations { Declaration, Kind, ScriptError, sort_in_words }
import ./syntax { Formula, Term, equality }
import ./unknowns { Sort, Unknowns }
import ./variables { Variables }

// A declaration whose sorts may not be known yet. A predicate has no result.
data Shape { arguments: List<Sort>, result: Sort? = none }

// Each name keeps the shape of its first use, and every later use has to fit that. The only
// unknowns are results, which go by their names' `numbers`, since an argument's sort is a term's.
type Inference {
  numbers: Map<Text, Size>,
  shapes: Map<Text, Shape> = Map(),
  unknowns: Unknowns = Unknowns(),
  variables: Variables = Variables(),
}

// Returns the declaration of each name in `used`, which has the rules' symbols, apart from `=`.
// Those that are `given` come first, so that a rule is blamed if it doesn't fit them.
pub fn infer(rules: [Formula], used: Set<Text>, given: [Declaration]) -> List<Declaration>
    fails ScriptError {
  var inference = Inference(used)
  for declaration in given { inference.add_use(declaration.name, shape_of(declaration)) }
  for at, rule in rules {
    inference.add_formula(rule) catch refusal { fail ScriptError { ..refusal, rule: at + 1 } }
  }

  inference.finish()
}

fn Inference.new(used: Set<Text>) -> Inference {
  var numbers = Map<Text, Size>()
  for number, name in used.keys() { numbers[name] = number }
  Inference { numbers }
}

fn shape_of(declaration: Declaration) -> Shape {
  Shape {
    arguments: declaration.arguments.map(sort => Sort.named(sort)),
    result: if declaration.kind is :function(sort) { Sort.named(sort) } else { none },
  }
}

fn Inference.add_formula(edit self, formula: Formula) fails ScriptError {
  match formula {
    :atom(name, terms) => {
      arguments = @add_terms(terms)
      if name == equality and arguments is [left, right] and @unknowns.unify(left, right) { return }
      @add_use(name, Shape { arguments })
    }
    :negation(inner) => @add_formula(inner)
    :junction(_, parts) => {
      for part in parts { @add_formula(part) }
    }
    :implies(left, right) | :iff(left, right) => {
      @add_formula(left)
      @add_formula(right)
    }
    :quantified(prefix, body) => {
      hidden = @variables.enter(prefix)
      @add_formula(body)
      @variables.leave(hidden)
    }
  }
}

// Returns the sort of each term.
fn Inference.add_terms(edit self, terms: [Term]) -> List<Sort> fails ScriptError {
  var sorts = List<Sort>()
  for term in terms { sorts.push(@add_term(term)) }
  sorts
}

fn Inference.add_term(edit self, term: Term) -> Sort fails ScriptError {
  if term.arguments.is_empty() and @variables.sort_of(term.name) is some(sort) {
    return :named(sort)
  }

  arguments = @add_terms(term.arguments)
  sort = Sort.unknown(@numbers[term.name])
  @add_use(term.name, Shape { arguments, result: sort })
  sort
}

// A use of `=` only gets here if it isn't an equation between two terms of one sort.
fn Inference.add_use(edit self, name: Str, take use: Shape) fails ScriptError {
  if name == equality {
    own = "a predicate of two terms of any one sort"
    fail ScriptError { name, reason: :two_declarations(own, use.in_words(edit @unknowns)) }
  }

  known = @shapes.get(name) else {
    @shapes[name] = use
    return
  }

  if not unify_shapes(edit @unknowns, known, use) {
    (first, second) = (known.in_words(edit @unknowns), use.in_words(edit @unknowns))
    fail ScriptError { name, reason: :two_declarations(first, second) }
  }
}

fn unify_shapes(edit unknowns: Unknowns, a: Shape, b: Shape) -> Bool {
  if a.arguments.size != b.arguments.size { return false }
  for at, argument in a.arguments {
    if not unknowns.unify(argument, b.arguments[at]) { return false }
  }

  match (a.result, b.result) {
    (some(left), some(right)) => unknowns.unify(left, right)
    (none, none) => true
    else => false
  }
}

fn Inference.finish(edit self) -> List<Declaration> {
  var declarations = List<Declaration>()
  for name, shape in @shapes { declarations.push(shape.declaration(name, edit @unknowns)) }
  declarations
}

fn Shape.declaration(self, name: Str, edit unknowns: Unknowns) -> Declaration {
  var arguments = List<Text>()
  for argument in @arguments { arguments.push(unknowns.name_of(argument)) }
  kind: Kind = if @result is some(sort) { :function(unknowns.name_of(sort)) } else { :predicate }
  Declaration { name, arguments, kind }
}

// Returns words such as "a predicate of (Order, ?)", with a ? for each sort that isn't known yet.
fn Shape.in_words(self, edit unknowns: Unknowns) -> Text {
  arguments = @arguments.map(sort => known_of(sort, edit unknowns) else "?").join(", ")
  sort = @result else {
    return if @arguments.is_empty() {
      "a predicate of nothing"
    } else {
      "a predicate of ({arguments})"
    }
  }

  kind = if @arguments.is_empty() { "a constant" } else { "a function of ({arguments})" }
  if known_of(sort, edit unknowns) is some(words) { "{kind} that gives {words}" } else { kind }
}

fn known_of(sort: Sort, edit unknowns: Unknowns) -> Text? {
  if unknowns.resolve(sort) is :named(name) { sort_in_words(name) } else { none }
}
