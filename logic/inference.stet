// Works out a declaration for each predicate, function and constant, from how rules use them.
//
// Each step has two claims. Whatever the state allows after it, it allowed before, and that fits
// what was added. And whatever it allowed before that fits, it still allows, so the step succeeds.

import ./declarations { Declaration, ScriptError }
import ./meaning { applies, is_free_in, is_in_term, term_applies }
import ./shapes { Shape, shape_of, unify_shapes }
import ./sort_meaning { Typing, bound_sort, declares, declares_each_once, is_to_blame, is_used }
import ./syntax { Binder, Formula, Term, equality }
import ./unknowns { Naming, Sort, Unknowns }
import ./variables { Variables, binding_inside }

// Each name keeps the shape of its first use, and every later use has to fit that. The only
// unknowns are results, which go by their names' `numbers`, since an argument's sort is a term's.
type Inference {
  numbers: Map<Text, Size>,
  shapes: Map<Text, Shape> = Map(),
  unknowns: Unknowns = Unknowns(),
  variables: Variables = Variables(),
}
  claim not @shapes.has(equality)

// A name has one shape, and needs another. Both are in words.
data Conflict { name: Text, known: Text, needed: Text }

// The declarations and the unknowns that might turn out to be the answer.
spec data Guess { typing: Typing, naming: Naming }

spec fn Guess.gives(self, name: Text, shape: Shape) -> Bool {
  @typing.get(name) is some(declaration) and shape.becomes(declaration, @naming)
}

// Says that each unknown is the result of the function that has its number.
spec fn Guess.follows(self, numbers: Map<Text, Size>) -> Bool {
  every name, number in numbers {
    if @typing.get(name)?.kind is :function(sort) { @naming.at(number) == sort }
  }
}

spec fn Inference.allows(self, guess: Guess) -> Bool {
  @unknowns.allows(guess.naming) and every name, shape in @shapes { guess.gives(name, shape) }
}

spec fn Inference.stands_as(self, earlier: Inference) -> Bool {
  identical(@numbers, earlier.numbers) and @variables.around == earlier.variables.around
}

// The declarations that come out if nothing more is added.
spec fn Inference.last_resort(self) -> Typing {
  opaque

  claim @allows(Guess { typing: result, naming: @unknowns.last_naming() })
  claim result.declarations.size == @shapes.size
  claim every at, entry in @shapes.entry_list() {
    result.declarations[at] == entry.value.last_resort(entry.key, @unknowns)
  }

  Typing {
    declarations: @shapes.entry_list().map(entry => entry.value.last_resort(entry.key, @unknowns)),
  }
}

// Returns the declaration of each name in `used`, which has the rules' symbols, apart from `=`.
// Those that are `given` come first, so that a rule is blamed if it doesn't fit them.
pub fn infer(rules: [Formula], used: Set<Text>, given: [Declaration]) -> List<Declaration>
    fails ScriptError {
  claim if succeeds {
    Typing { declarations: result }.meets(given, rules) and declares_each_once(result)
  }

  claim if succeeds {
    every name: Text {
      declares(result, name)
        == (name != equality and (declares(given, name) or is_used(name, rules)))
    }
  }

  claim if succeeds {
    every typing: Typing {
      if typing.meets(given, rules) {
        every declaration in result { typing.confirms(declaration) }
      }
    }
  }

  claim if fails error {
    error.reason is :two_declarations(_, _) and is_to_blame(error.rule, given, rules)
  }

  spec names = used.keys()

  var inference = Inference(used)
  for done, declaration in given {
    invariant inference.is_numbered_by(names) and inference.variables.around.is_empty()
    invariant inference.has_learned(given[..done], [], names)

    inference.add_use(declaration.name, shape_of(declaration)) catch conflict {
      fail conflict.blaming(none)
    }
  }

  for at, rule in rules {
    invariant inference.is_numbered_by(names) and inference.variables.around.is_empty()
    invariant inference.has_learned(given, rules[..at], names)

    prove inference.last_resort().meets(given, rules[..at])
    inference.add_formula(rule) catch conflict { fail conflict.blaming(at + 1) }
  }

  proof inference.concluding(given, rules, names)
  inference.finish()
}

spec fn Inference.is_numbered_by(self, names: [Text]) -> Bool {
  every name, number in @numbers { number < names.size and names[number] == name }
}

// Names the unknowns as a typing has them.
spec fn guess_of(typing: Typing, names: [Text]) -> Guess {
  opaque

  claim identical(result.typing, typing)
  claim every number, name in names {
    if typing.get(name)?.kind is :function(sort) { result.naming.at(number) == sort }
  }

  Guess {
    typing,
    naming: Naming {
      names: names.map(name => if typing.get(name)?.kind is :function(sort) { sort } else { "" }),
    },
  }
}

// Says that the state allows just the typings that meet these declarations and rules.
spec fn Inference.has_learned(self, given: [Declaration], rules: [Formula], names: [Text]) -> Bool {
  (every guess: Guess {
    if @allows(guess) { guess.typing.meets(given, rules) }
  })
    and (every typing: Typing {
      if typing.meets(given, rules) { @allows(guess_of(typing, names)) }
    })
    and every name: Text {
      @shapes.has(name) == (name != equality and (declares(given, name) or is_used(name, rules)))
    }
}

// Once all has been learned, the last resort is an answer, and has no sort that isn't forced.
proof fn Inference.concluding(self, given: [Declaration], rules: [Formula], names: [Text]) {
  require @has_learned(given, rules, names)
  claim @last_resort().meets(given, rules) and declares_each_once(@last_resort().declarations)
  claim every name: Text {
    declares(@last_resort().declarations, name) == @shapes.has(name)
  }

  claim every typing: Typing {
    if typing.meets(given, rules) {
      every declaration in @last_resort().declarations { typing.confirms(declaration) }
    }
  }
}

fn Conflict.blaming(self, rule: Int?) -> ScriptError {
  ScriptError { name: @name, reason: :two_declarations(@known, @needed), rule }
}

fn Inference.new(used: Set<Text>) -> Inference {
  claim result.is_numbered_by(used.keys()) and result.variables.around.is_empty()
  claim result.shapes.is_empty() and every guess: Guess { result.allows(guess) }

  var numbers = Map<Text, Size>()
  for number, name in used.keys() { numbers[name] = number }
  Inference { numbers }
}

// Says that a name is a function or a constant in a term that has these quantifiers around it.
spec fn term_uses(term: Term, name: Text, around: [Binder]) -> Bool {
  term_applies(term, name) or (is_in_term(name, term) and bound_sort(name, around) is none)
}

spec fn formula_uses(formula: Formula, name: Text, around: [Binder]) -> Bool {
  applies(formula, name) or (is_free_in(name, formula) and bound_sort(name, around) is none)
}

fn Inference.add_formula(edit self, formula: Formula) fails Conflict {
  spec around = old @variables.around

  claim if succeeds { @stands_as(old self) }
  claim if succeeds {
    every name: Text {
      @shapes.has(name)
        == ((old @shapes).has(name) or (name != equality and formula_uses(formula, name, around)))
    }
  }

  claim if succeeds {
    every guess: Guess {
      if @allows(guess) {
        (old self).allows(guess) and guess.typing.fits(formula, around)
      }
    }
  }

  claim every guess: Guess {
    if (old self).allows(guess)
        and guess.follows(old @numbers)
        and guess.typing.fits(formula, around) {
      succeeds and @allows(guess)
    }
  }

  match formula {
    :atom(name, terms) => {
      arguments = @add_terms(terms)
      if name == equality and arguments is [left, right] and @unknowns.unify(left, right) { return }
      @add_use(name, Shape { arguments })
    }
    :negation(inner) => @add_formula(inner)
    :junction(_, parts) => {
      for done, part in parts {
        invariant every name: Text {
          @shapes.has(name)
            == ((old @shapes).has(name)
              or (name != equality
                and any each in parts[..done] { formula_uses(each, name, around) }))
        }

        @add_formula(part)
      }
    }
    :implies(left, right) | :iff(left, right) => {
      @add_formula(left)
      @add_formula(right)
    }
    :quantified(prefix, body) => {
      proof binding_inside(around, prefix)
      hidden = @variables.enter(prefix)
      @add_formula(body)
      @variables.leave(hidden)
    }
  }
}

spec fn Guess.gives_sorts(self, terms: [Term], sorts: [Sort], around: [Binder]) -> Bool {
  terms.size == sorts.size
    and every at, term in terms { @typing.sort_of(term, around) == @naming.name_of(sorts[at]) }
}

// Returns the sort of each term.
fn Inference.add_terms(edit self, terms: [Term]) -> List<Sort> fails Conflict {
  spec around = old @variables.around

  claim if succeeds { @stands_as(old self) and result.size == terms.size }
  claim if succeeds {
    every name: Text {
      @shapes.has(name)
        == ((old @shapes).has(name) or any term in terms { term_uses(term, name, around) })
    }
  }

  claim if succeeds {
    every guess: Guess {
      if @allows(guess) {
        (old self).allows(guess) and guess.gives_sorts(terms, result, around)
      }
    }
  }

  claim every guess: Guess {
    if (old self).allows(guess)
        and guess.follows(old @numbers)
        and every term in terms { guess.typing.sort_of(term, around) is not none } {
      succeeds and @allows(guess)
    }
  }

  var sorts = List<Sort>()
  for term in terms { sorts.push(@add_term(term)) }

  sorts
}

fn Inference.add_term(edit self, term: Term) -> Sort fails Conflict {
  spec around = old @variables.around

  claim if succeeds { @stands_as(old self) }
  claim if succeeds {
    every name: Text {
      @shapes.has(name) == ((old @shapes).has(name) or term_uses(term, name, around))
    }
  }

  claim if succeeds {
    every guess: Guess {
      if @allows(guess) {
        (old self).allows(guess)
          and guess.typing.sort_of(term, around) == guess.naming.name_of(result)
      }
    }
  }

  claim every guess: Guess {
    if (old self).allows(guess)
        and guess.follows(old @numbers)
        and guess.typing.sort_of(term, around) is not none {
      succeeds and @allows(guess)
    }
  }

  if term.arguments.is_empty() and @variables.sort_of(term.name) is some(sort) {
    return :named(sort)
  }

  arguments = @add_terms(term.arguments)
  sort = Sort.unknown(@numbers[term.name])
  @add_use(term.name, Shape { arguments, result: sort })
  sort
}

// A use of `=` only gets here if it isn't an equation between two terms of one sort.
fn Inference.add_use(edit self, name: Str, take use: Shape) fails Conflict {
  claim @stands_as(old self)
  claim if succeeds {
    every other: Text {
      @shapes.has(other) == ((old @shapes).has(other) or other == name)
    }
  }

  claim every guess: Guess {
    (succeeds and @allows(guess)) == ((old self).allows(guess) and guess.gives(name, old use))
  }

  if name == equality {
    known = "a predicate of two terms of any one sort"
    fail Conflict { name, known, needed: use.in_words(edit @unknowns) }
  }

  shape = @shapes.get(name) else {
    @shapes[name] = use
    return
  }

  if not unify_shapes(edit @unknowns, shape, use) {
    known = shape.in_words(edit @unknowns)
    fail Conflict { name, known, needed: use.in_words(edit @unknowns) }
  }
}

fn Inference.finish(edit self) -> List<Declaration> {
  claim result == (old self).last_resort().declarations

  var declarations = List<Declaration>()
  for name, shape in @shapes {
    invariant @unknowns.knows_as_much_as(old @unknowns)

    declarations.push(shape.declaration(name, edit @unknowns))
  }

  declarations
}
