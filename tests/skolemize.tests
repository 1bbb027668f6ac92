import quantifiers {
  Formula, Introduced, Parameter, Rewrite, Term, all_of, miniscope, parse, skolemize, skolemize_all,
}
import ./helpers/fixtures { numbered }
import ./helpers/model { World }
import ./helpers/samples

fn replaced(text: Str) -> Text { "{skolemize(parse(text)).formula}" }

test "every order gets a function that names its approver" {
  rewrite = skolemize(parse("forall o: Order. exists a: Person. approves(a, o)"))
  expect "{rewrite.formula}" == "forall o: Order. approves(sk_a(o), o)"
  expect rewrite.guarantee == :equisatisfiable

  order = Parameter { name: "o", sort: "Order" }
  expect rewrite.introduced
    == [Introduced { name: "sk_a", variable: "a", sort: "Person", role: :witness([order]) }]
}

test "a witness takes no constant, and no variable that comes later or that it doesn't use" {
  expect replaced("exists y. forall x. r(x, y, c)") == "forall x. r(x, sk_y, c)"
  expect replaced("forall x, z. p(z) or exists y. r(x, y)") == "forall x, z. p(z) or r(x, sk_y(x))"
}

test "a witness depends on what an outer witness does" {
  expect replaced("forall x. exists y. r(x, y) and exists z. r(y, z)")
    == "forall x. r(x, sk_y(x)) and r(sk_y(x), sk_z(x))"
}

test "a witness can depend on a fourth variable" {
  expect replaced("forall a, b, c, d. p(a, b, c) or exists y. y = d and r(a, b, c)")
    == "forall a, b, c, d. p(a, b, c) or (sk_y(a, b, c, d) = d and r(a, b, c))"
}

// The samples have too few names to give a witness more than a few arguments.
test "a witness takes just the variables that it uses, however many" (mask: u64) {
  all = numbered("x#", 64)
  var used = List<Text>()
  for at, name in all {
    if ((mask >> at) & 1) == 1 or at == 63 { used.push(name) }
  }

  (declared, listed, backward) = (all.join(", "), used.join(", "), used.reversed().join(", "))
  expect replaced(
    "forall {declared}. p({declared}) or exists y. r(y, {backward}) and exists z. r(y, z)"
  )
    == "forall {declared}. p({declared}) or (r(sk_y({listed}), {backward}) and r(sk_y({listed}), sk_z({listed})))"
}

test "pushing in first makes witnesses smaller" {
  formula = parse("forall x, z. exists y. r(x, y) and p(z)")
  expect "{skolemize(formula).formula}" == "forall x, z. r(x, sk_y(x, z)) and p(z)"
  expect "{skolemize(miniscope(formula).formula).formula}"
    == "(forall x. r(x, sk_y(x))) and (forall z. p(z))"
}

test "a negated for-all needs a witness, and a negated there-exists doesn't" {
  expect replaced("(forall x. p(x)) -> not exists y. q(y)") == "not p(sk_x) or (forall y. not q(y))"
}

test "an inner for-all doesn't capture a witness's argument" {
  expect replaced("forall x. exists y. p(x) and forall x. r(x, y)")
    == "forall x. p(x) and (forall x_2. r(x_2, sk_y(x)))"
}

test "a for-all that shadows a there-exists keeps its own variable" {
  expect replaced("exists y. p(y) and forall y. q(y)") == "p(sk_y) and (forall y. q(y))"
}

test "a for-all is renamed apart from the constants, so a solver can drop its quantifier" {
  expect replaced("p(x) and forall x. q(x)") == "p(x) and (forall x_2. q(x_2))"
}

test "a witness avoids the formula's names and the reserved ones" {
  rewrite = skolemize(parse("exists y. sk_y(y, sk_y_2(y))"), reserved: ["sk_y_3"])
  expect "{rewrite.formula}" == "sk_y(sk_y_4, sk_y_2(sk_y_4))"
}

test "with no witness, the result is equivalent" {
  rewrite = skolemize(parse("forall x. exists y. p(x)"))
  expect rewrite
    == Rewrite { formula: parse("forall x. p(x)"), guarantee: :equivalent, introduced: [] }
}

test "an iff is split if it holds a quantifier, even one that binds nothing" {
  expect skolemize(parse("(a <-> forall x. p) and (b <-> c)")) == Rewrite {
    formula: parse("(not a or p) and (a or not p) and (b <-> c)"),
    guarantee: :equivalent,
    introduced: [],
  }
}

test "rules that are used together share no witness, even with a later rule's names" {
  rules = ["exists y. p(y)", "exists y. not p(y)", "q(sk_y)"].map(text => parse(text))
  rewrites = skolemize_all(rules)
  expect rewrites.map(each => "{each.formula}") == ["p(sk_y_2)", "not p(sk_y_3)", "q(sk_y)"]
  expect rewrites.map(each => each.introduced.size) == [1, 1, 0]
  expect rewrites[2].guarantee == :equivalent
}

fn with_open_witnesses(world: World, table: [Introduced]) -> World {
  witnesses = table.filter(row => row.role is :witness(_))
  World { ..world, open_sorts: Map.of(witnesses, row => (row.name, row.sort)) }
}

// The search takes exponential time in the number of values that it may have to choose.
fn is_searchable(table: [Introduced]) -> Bool {
  table.sum(row => if row.role is :witness(parameters) { 1 << parameters.size } else { 0 }) <= 8
}

test "witnesses can be found in just the worlds where the formula is true" (seed: u64) {
  for formula in samples.formulas(seed, 20, 4) + samples.chains(seed, 20) {
    rewrite = skolemize(formula)
    if not is_searchable(rewrite.introduced) { continue }

    for world in model.worlds(seed) {
      open = with_open_witnesses(world, rewrite.introduced)
      expect open.can_satisfy(rewrite.formula) == world.satisfies(formula)
      if rewrite.guarantee == :equivalent {
        expect world.satisfies(rewrite.formula) == world.satisfies(formula)
      }
    }
  }
}

test "several rules' witnesses can be found together" (seed: u64) {
  formulas = samples.formulas(seed, 3, 3)
  rewrites = skolemize_all(formulas)
  together = Rewrite {
    formula: all_of(rewrites.map(each => each.formula)),
    guarantee: :equisatisfiable,
    introduced: rewrites.flat_map(each => each.introduced),
  }

  expect model.is_table_right(together, model.names(all_of(formulas)))
  if not is_searchable(together.introduced) { return }

  for world in model.worlds(seed) {
    open = with_open_witnesses(world, together.introduced)
    expect open.can_satisfy(together.formula) == world.satisfies(all_of(formulas))
  }
}

// Expects each witness to be applied just as the table says, to for-all variables that enclose it.
fn check_witnesses(formula: Formula, table: [Introduced], enclosing: [Parameter]) {
  match formula {
    :atom(_, arguments) => {
      for term in arguments.flat_map(model.subterms) {
        row = table.first_where(each => each.name == term.name) else continue
        :witness(parameters) = row.role else continue
        expect term.arguments == parameters.map(parameter => Term { name: parameter.name })
        expect parameters == enclosing.filter(variable => parameters.has(variable))
      }
    }
    :negation(inner) => check_witnesses(inner, table, enclosing)
    :junction(_, parts) => {
      for part in parts { check_witnesses(part, table, enclosing) }
    }
    :implies(left, right) | :iff(left, right) => {
      expect model.binders(formula).is_empty()
      check_witnesses(all_of([left, right]), table, enclosing)
    }
    :quantified(prefix, body) => {
      expect prefix.all(binder => binder.quantifier == :for_all)
      variables = prefix.map(binder => Parameter { name: binder.name, sort: binder.sort })
      check_witnesses(body, table, enclosing + variables)
    }
  }
}

test "witnesses are fresh, are in the table, and take only enclosing variables" (seed: u64) {
  for formula in samples.formulas(seed, 20, 5) + samples.chains(seed, 20) {
    rewrite = skolemize(formula)
    check_witnesses(rewrite.formula, rewrite.introduced, [])
    expect model.is_table_right(rewrite, model.names(formula))
    expect model.are_rows_traceable(rewrite, formula)
    expect model.is_in_normal_form(rewrite.formula)
    for name in model.names(formula) {
      expect model.is_free(name, rewrite.formula) == model.is_free(name, formula)
    }
  }
}
