// Random formulas. They draw on very few names, some of which the package itself would pick, so
// that shadowing and clashes are the rule.

import quantifiers { Binder, Formula, Term, all_of, any_of, atom, equal, exists, for_all, term }
import random { Rng }

pub const names: List<Text> = ["x", "y", "z", "x_2", "sk_y"]
pub const sorts: List<Text> = ["", "S"]

// Returns formulas from one to `depth` levels deep.
pub fn formulas(seed: u64, count: Int, depth: Int) -> List<Formula> {
  var rng = random.new(seed), all = List<Formula>()
  for at in 0..count { all.push(random_formula(edit rng, 1 + at % depth)) }
  all
}

fn random_formula(edit rng: Rng, depth: Int) -> Formula {
  if depth == 0 { return random_atom(edit rng) }

  below = depth - 1
  match rng.below(12) {
    0 => random_atom(edit rng)
    1 => :negation(random_formula(edit rng, below))
    2 | 3 => all_of(random_parts(edit rng, below))
    4 | 5 => any_of(random_parts(edit rng, below))
    6 => :implies(random_formula(edit rng, below), random_formula(edit rng, below))
    7 => :iff(random_formula(edit rng, below), random_formula(edit rng, below / 2))
    else => :quantified(random_prefix(edit rng), random_formula(edit rng, below))
  }
}

fn random_parts(edit rng: Rng, depth: Int) -> List<Formula> {
  var parts = List<Formula>()
  for _ in 0..[0, 1, 2, 2, 2, 2, 3, 3][rng.below(8)] { parts.push(random_formula(edit rng, depth)) }
  parts
}

fn random_prefix(edit rng: Rng) -> List<Binder> {
  var prefix = List<Binder>()
  for _ in 0..[0, 1, 1, 1, 1, 2, 2, 3][rng.below(8)] {
    prefix.push(Binder {
      quantifier: if rng.below(2) == 0 { :for_all } else { :exists },
      name: random_name(edit rng),
      sort: sorts[rng.below(sorts.size)],
    })
  }

  prefix
}

fn random_atom(edit rng: Rng) -> Formula {
  match rng.below(10) {
    0 => atom(random_name(edit rng))
    1 => equal(random_term(edit rng), random_term(edit rng))
    2..=4 => atom("p", [random_term(edit rng)])
    else => atom("r", [random_term(edit rng), random_term(edit rng)])
  }
}

fn random_term(edit rng: Rng) -> Term {
  name = random_name(edit rng)
  if rng.below(8) == 0 { term(name, [random_term(edit rng)]) } else { term(name) }
}

// The first two names come up most, so that most quantifiers bind something.
fn random_name(edit rng: Rng) -> Text { names[[0, 0, 0, 1, 1, 1, 2, 2, 3, 4][rng.below(10)]] }

// Returns formulas in which most atoms have become `true` or `false`. A junction of the same kind
// swallows those, and few quantifiers bind anything, so much of each formula leaves no trace.
pub fn hollow_formulas(seed: u64, count: Int, depth: Int) -> List<Formula> {
  var rng = random.new(seed)
  formulas(seed, count, depth).map(formula => hollowed(edit rng, formula))
}

fn hollowed(edit rng: Rng, formula: Formula) -> Formula {
  match formula {
    :atom(_, _) => match rng.below(5) {
      0 | 1 => all_of([])
      2 | 3 => any_of([])
      else => formula
    }
    :negation(inner) => :negation(hollowed(edit rng, inner))
    :junction(connective, parts) =>
      :junction(connective, parts.map(part => hollowed(edit rng, part)))
    :implies(left, right) => :implies(hollowed(edit rng, left), hollowed(edit rng, right))
    :iff(left, right) => :iff(hollowed(edit rng, left), hollowed(edit rng, right))
    :quantified(prefix, body) => :quantified(prefix, hollowed(edit rng, body))
  }
}

// Returns formulas in which each variable is tied to outer ones, as in "forall x. exists y. y = x".
// Their truth turns on what each there-exists may depend on, which in `formulas` it seldom does.
pub fn chains(seed: u64, count: Int) -> List<Formula> {
  var rng = random.new(seed), all = List<Formula>()
  for at in 0..count {
    all.push(random_chain(edit rng, sorts[at % sorts.size], [], 2 + at % 3))
  }

  all
}

fn random_chain(edit rng: Rng, sort: Str, outer: [Text], length: Int) -> Formula {
  name = names[rng.below(names.size)]
  is_for_all = outer.is_empty() or rng.below(3) == 0
  var parts = List<Formula>()
  if rng.choice(outer) is some(other) { parts.push(random_tie(edit rng, term(name), term(other))) }
  if length > 1 {
    parts.push(random_chain(edit rng, sort, outer + [name], length - 1))
  }

  if is_for_all { for_all(name, sort, any_of(parts)) } else { exists(name, sort, all_of(parts)) }
}

fn random_tie(edit rng: Rng, take a: Term, take b: Term) -> Formula {
  match rng.below(4) {
    0 => equal(a, b)
    1 => :negation(equal(a, b))
    2 => :iff(atom("p", [a]), atom("p", [b]))
    else => atom("r", [a, b])
  }
}
