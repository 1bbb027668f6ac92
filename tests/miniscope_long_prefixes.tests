// Pushing in one long prefix that stands over many rules.

import quantifiers {
  Binder, Connective, Formula, Quantifier, all_of, any_of, atom, miniscope, parse, prenex, term,
}
import random { Rng }
import ./helpers/fixtures { numbered }
import ./helpers/plain_pushing { pushed_in }

fn pulled_out_rules(count: Int, connective: Connective) -> Formula {
  rules = List.filled_by(count, at => {
    parse("forall o: Order. exists a: Person. kind_{at + 1}(o) -> approves(a, o)")
  })

  prenex(:junction(connective, rules)).formula
}

fn pushed_in_rule(number: Int) -> Text {
  suffix: Text = if number == 1 { "" } else { "_{number}" }
  (o, a) = ("o{suffix}", "a{suffix}")
  "forall {o}: Order. not kind_{number}({o}) or (exists {a}: Person. approves({a}, {o}))"
}

test "two rules that were pulled out are pushed back in" {
  (connective, keyword) = each((Connective.all, "and"), (Connective.any, "or"))
  rewrite = miniscope(pulled_out_rules(2, connective))
  expect rewrite.guarantee == :equivalent and rewrite.introduced.is_empty()
  expect "{rewrite.formula}"
    == "(forall o: Order. not kind_1(o) or (exists a: Person. approves(a, o))) {keyword} "
      + "(forall o_2: Order. not kind_2(o_2) or (exists a_2: Person. approves(a_2, o_2)))"
}

test "so are a hundred thousand" {
  connective: Connective = each(:all, :any)
  :junction(kind, parts) = miniscope(pulled_out_rules(100_000, connective)).formula
    else panic("the result isn't a junction")
  expect kind == connective and parts.size == 100_000
  for at, part in parts { expect "{part}" == pushed_in_rule(at + 1) }
}

fn random_binder(edit rng: Rng, name: Str) -> Binder {
  Binder { quantifier: Quantifier.all[rng.below(2)], name }
}

// Returns a normal form with this many atoms. Most of them use names that are near their own place
// in `names`, so that parts of every size have variables to themselves.
fn random_matrix(edit rng: Rng, atoms: Int, names: [Text], strays: [Text]) -> Formula {
  if atoms == 1 {
    pool = if rng.below(8) == 0 { strays } else { names }
    made = atom("p", List.filled_by(rng.below(3), _ => term(pool[rng.below(pool.size)])))
    return match rng.below(12) {
      0 => :junction(Connective.all, [])
      1 => :quantified([random_binder(edit rng, pool[rng.below(pool.size)])], made)
      2 => :iff(made, atom("q", [term(pool[0])]))
      3 | 4 => :negation(made)
      else => made
    }
  }

  var parts = List<Formula>(), done = 0
  largest = 1 + rng.below(atoms - 1)
  while done < atoms {
    size = min(1 + rng.below(largest), atoms - done)
    (from, to) = (done * names.size / atoms, ((done + size) * names.size).ceil_div(atoms))
    parts.push(random_matrix(edit rng, size, names[from..to], strays))
    done += size
  }

  if rng.below(2) == 0 { all_of(parts) } else { any_of(parts) }
}

test "a long prefix ends up where the plain way puts it, whatever its parts share" (seed: u64) {
  var rng = random.new(seed)
  names = numbered("x#", 1 + rng.below(400))
  strays = names[..[1, min(3, names.size), names.size][rng.below(3)]]
  matrix = random_matrix(edit rng, 1 + rng.below(200), names, strays)

  // Some names are bound twice, and some never.
  var prefix = List<Binder>()
  for _ in 0..2 * names.size {
    prefix.push(random_binder(edit rng, names[rng.below(names.size)]))
  }

  formula = Formula.quantified(prefix, matrix)
  expect miniscope(formula).formula == pushed_in(formula)
}

// Returns rules that share no variable, though they do share a constant, and one prefix for them
// all, in which each rule's variables are far apart.
fn separate_rules(count: Int, seed: u64) -> (List<Binder>, List<Formula>, List<Formula>) {
  var rng = random.new(seed), layers = List.filled(4, List<Binder>())
  var matrices = List<Formula>(), rules = List<Formula>()
  for at in 0..count {
    names = List.filled_by(layers.size, layer => "x{layer}_{at}")
    prefix = names.map(name => random_binder(edit rng, name))
    for layer, binder in prefix { layers[layer].push(binder) }

    matrices.push(random_matrix(edit rng, 1 + rng.below(4), names, ["c"]))
    rules.push(:quantified(prefix, matrices[at]))
  }

  (layers.flat_map(layer => copy layer), matrices, rules)
}

type Layout = flat | under_a_condition | in_two_groups

fn joined(rules: [Formula], connective: Connective, layout: Layout) -> Formula {
  (other, half) = (if connective == :all { Connective.any } else { Connective.all }, rules.size / 2)
  match layout {
    :flat => :junction(connective, copy rules)
    :under_a_condition => :junction(other, [atom("q"), :junction(connective, copy rules)])
    :in_two_groups => :junction(other, [
      :junction(connective, copy rules[..half]),
      :junction(connective, copy rules[half..]),
    ])
  }
}

// This runs out of time if a variable pays for the rules that don't use it.
test "rules that share no variable cost no more under one prefix, however they're joined" {
  (connective, layout) = (each(Connective.all, Connective.any), each(Layout.all))
  (prefix, matrices, rules) = separate_rules(20_000, u64(Int(layout)))
  expect miniscope(:quantified(prefix, joined(matrices, connective, layout)))
    == miniscope(joined(rules, connective, layout))
}
