// What formulas mean, worked out by brute force in small worlds. It calls none of the package's
// functions.

import quantifiers { Binder, Formula, Rewrite, Term }

// The sort "S" has the elements from 10 up, and any other those from 0 up. The seed decides every
// predicate, function and constant, apart from those in `constants` and the open ones, whose values
// a search has to choose.
pub data World {
  seed: u64,
  plain_size: Int,
  sorted_size: Int,
  constants: Map<Text, Int> = Map(),
  open_sorts: Map<Text, Text> = Map(),
  chosen: Map<Call, Int> = Map(),
}

pub data Call { function: Text, arguments: List<Int> }

// An open function was called where it has no value yet.
pub data Unchosen { call: Call }

// The values of the variables in scope, innermost last.
type Scope = List<(Text, Int)>

// Returns worlds whose domains have one to three elements.
pub fn worlds(seed: u64) -> List<World> {
  sizes: List<(Int, Int)> = [(1, 2), (2, 1), (2, 2), (2, 2), (2, 2), (3, 2)]
  List.filled_by(sizes.size, at => {
    World { seed: seed +% u64(at), plain_size: sizes[at].0, sorted_size: sizes[at].1 }
  })
}

pub fn World.domain(self, sort: Str) -> List<Int> {
  if sort == "S" {
    List.filled_by(@sorted_size, at => 10 + at)
  } else {
    List.filled_by(@plain_size, at => at)
  }
}

// Returns a number below `limit` that depends on the seed, the name and each argument.
fn World.roll(self, name: Str, arguments: [Int], limit: Int) -> Int {
  var state = @seed
  for byte in name.bytes { state = scramble(state +% u64(byte)) }
  for argument in arguments { state = scramble(state +% u64(argument + 256)) }
  Int(scramble(state) % u64(limit))
}

fn scramble(state: u64) -> u64 {
  product = (state +% 1) *% 0x9e37_79b9_7f4a_7c15
  product ^ (product >> 29)
}

fn World.value(self, term: Term, scope: Scope) -> Int {
  if term.arguments.is_empty() and scope.last_where(entry => entry.0 == term.name) is some(entry) {
    return entry.1
  }

  arguments = term.arguments.map(argument => @value(argument, scope))
  if @open_sorts.has(term.name) {
    call = Call { function: term.name, arguments }
    return @chosen.get(call) else fail Unchosen { call }
  }

  if arguments.is_empty() and @constants.get(term.name) is some(element) { return element }

  at = @roll(term.name, arguments, @plain_size + @sorted_size)
  if at < @plain_size { at } else { 10 + at - @plain_size }
}

pub fn World.satisfies(self, formula: Formula, scope: Scope = []) -> Bool {
  match formula {
    :atom(name, terms) => {
      arguments = terms.map(term => @value(term, scope))
      if name == "=" { arguments[0] == arguments[1] } else { @roll(name, arguments, 2) == 0 }
    }
    :negation(inner) => not @satisfies(inner, scope)
    :junction(:all, parts) => parts.all(part => @satisfies(part, scope))
    :junction(:any, parts) => parts.any(part => @satisfies(part, scope))
    :implies(left, right) => not @satisfies(left, scope) or @satisfies(right, scope)
    :iff(left, right) => @satisfies(left, scope) == @satisfies(right, scope)
    :quantified(prefix, body) => @satisfies_under(prefix, body, scope)
  }
}

fn World.satisfies_under(self, prefix: [Binder], body: Formula, scope: Scope) -> Bool {
  first = prefix.first() else return @satisfies(body, scope)
  for element in @domain(first.sort) {
    var inner = copy scope
    inner.push((first.name, element))
    answer = @satisfies_under(prefix[1..], body, inner)
    if answer == (first.quantifier == :exists) { return answer }
  }

  first.quantifier == :for_all
}

// Says whether some choice of values for the open functions makes a formula true.
pub fn World.can_satisfy(self, formula: Formula) -> Bool {
  @satisfies(formula) catch Unchosen(unchosen) {
    @domain(@open_sorts[unchosen.call.function]).any(element => {
      var next = copy self
      next.chosen[unchosen.call] = element
      next.can_satisfy(formula)
    })
  }
}

// Lists a formula and everything inside it.
pub fn subformulas(formula: Formula) -> List<Formula> {
  var all: List<Formula> = [formula]
  match formula {
    :atom(_, _) => {}
    :negation(inner) | :quantified(_, inner) => all.append(subformulas(inner))
    :junction(_, parts) => all.append(parts.flat_map(subformulas))
    :implies(left, right) | :iff(left, right) => all.append(subformulas(left) + subformulas(right))
  }

  all
}

pub fn binders(formula: Formula) -> List<Binder> {
  var all = List<Binder>()
  for each in subformulas(formula) {
    if each is :quantified(prefix, _) { all.extend(prefix) }
  }

  all
}

// Lists each name of a predicate, a function, a constant or a variable.
pub fn names(formula: Formula) -> Set<Text> {
  var all = Set.of(binders(formula).map(binder => binder.name))
  for each in subformulas(formula) {
    :atom(predicate, arguments) = each else continue
    all.add(predicate)
    for term in arguments.flat_map(subterms) { all.add(term.name) }
  }

  all
}

// Lists each name of a predicate, a function or a constant.
pub fn symbols(formula: Formula) -> Set<Text> {
  var all = Set.of(names(formula).filter(name => is_free(name, formula)).keys())
  for each in subformulas(formula) {
    :atom(predicate, arguments) = each else continue
    all.add(predicate)
    for term in arguments.flat_map(subterms) {
      if not term.arguments.is_empty() { all.add(term.name) }
    }
  }

  all
}

pub fn subterms(term: Term) -> List<Term> {
  var all: List<Term> = [term]
  all.append(term.arguments.flat_map(subterms))
  all
}

// Counts the names, the `not`s and the truth values in a formula, leaving out the sorts.
pub fn size(formula: Formula) -> Int {
  subformulas(formula).sum(each => match each {
    :atom(_, arguments) => 1 + arguments.flat_map(subterms).size
    :negation(_) | :junction(_, []) => 1
    :quantified(prefix, _) => prefix.size
    :junction(_, _) | :implies(_, _) | :iff(_, _) => 0
  })
}

// Says whether a name stands alone as a term somewhere that the formula doesn't bind it.
pub fn is_free(name: Str, formula: Formula) -> Bool {
  match formula {
    :atom(_, arguments) => arguments.flat_map(subterms).has(Term { name })
    :negation(inner) => is_free(name, inner)
    :junction(_, parts) => parts.any(part => is_free(name, part))
    :implies(left, right) | :iff(left, right) => is_free(name, left) or is_free(name, right)
    :quantified(prefix, body) => prefix.all(binder => binder.name != name) and is_free(name, body)
  }
}

// Says whether a formula has no implications, and negates only atoms.
pub fn is_in_normal_form(formula: Formula) -> Bool {
  subformulas(formula).all(each => {
    if each is :negation(inner) { inner is :atom(_, _) } else { each is not :implies(_, _) }
  })
}

// Says whether each row comes from a quantifier of the input, and each renamed variable is bound in
// the result with that quantifier's sort.
pub fn are_rows_traceable(rewrite: Rewrite, input: Formula) -> Bool {
  (before, after) = (binders(input), binders(rewrite.formula))
  rewrite.introduced.all(row => {
    before.any(binder => binder.name == row.variable and binder.sort == row.sort)
      and after.filter(binder => binder.name == row.name).map(binder => binder.sort)
        == if row.role is :renamed { [row.sort] } else { List<Text>() }
  })
}

// Says whether a table lists just the names that a rewrite added to `known`, and each only once.
pub fn is_table_right(rewrite: Rewrite, known: Set<Text>) -> Bool {
  listed = rewrite.introduced.map(row => row.name)
  Set.of(listed).size == listed.size and Set.of(listed) == names(rewrite.formula).difference(known)
}
