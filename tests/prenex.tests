import quantifiers { Binder, Formula, Introduced, Quantifier, names_in, parse, prenex }
import ./helpers/model
import ./helpers/samples

fn pulled(text: Str) -> Text { "{prenex(parse(text)).formula}" }

test "quantifiers come to the front, and flip under a negation or before an arrow" {
  expect pulled("forall o. order(o) -> exists a. approves(a, o)")
    == "forall o. exists a. not order(o) or approves(a, o)"
  expect pulled("(exists x. p(x)) -> not forall y. q(y)")
    == "exists y. forall x. not p(x) or not q(y)"
  expect pulled("p <-> q") == "p <-> q"
}

test "a variable that would capture another is renamed, and the table says so" {
  rewrite = prenex(parse("(forall x: S. p(x)) or (forall x: T. q(x))"))
  expect "{rewrite.formula}" == "forall x: S, x_2: T. p(x) or q(x_2)"
  expect rewrite.guarantee == :equivalent
  expect rewrite.introduced
    == [Introduced { name: "x_2", variable: "x", sort: "T", role: :renamed }]
}

test "a constant isn't captured" {
  expect pulled("(exists x. p(x)) and q(x)") == "exists x_2. p(x_2) and q(x)"
}

test "a new name avoids every kind of name, and the reserved ones" {
  formula = parse("p(x, x_2, x_3(x)) and x_4 and forall x: x_5. exists x_6. p(x)")
  expect prenex(formula, reserved: ["x_7"]).introduced.map(row => row.name) == ["x_8"]
  expect names_in(formula) == ["p", "x", "x_2", "x_3", "x_4", "x_5", "x_6"]
}

test "a quantifier inside an iff comes out as both kinds" {
  expect pulled("a <-> forall x. p(x)")
    == "exists x_2. forall x. (not a or p(x)) and (a or not p(x_2))"
}

test "a quantifier that binds nothing is kept" {
  expect pulled("a and forall x. exists y. p(y)") == "forall x. exists y. a and p(y)"
}

test "a there-exists comes first, even if a for-all there would save an alternation" {
  expect pulled("(forall x. exists y. r(x, y)) and exists z. p(z)")
    == "exists z. forall x. exists y. r(x, y) and p(z)"
}

test "prefixes are merged kind by kind" {
  expect pulled("(forall a. exists b. r(a, b)) and (forall c. exists d. r(c, d))")
    == "forall a, c. exists b, d. r(a, b) and r(c, d)"
  expect pulled("forall a. (exists b. r(a, b)) and (forall c. r(a, c))")
    == "forall a, c. exists b. r(a, b) and r(a, c)"
}

fn prefix_and_matrix(formula: Formula) -> (List<Binder>, Formula) {
  if formula is :quantified(prefix, matrix) { (prefix, matrix) } else { ([], formula) }
}

// Counts the most changes of kind on any path into a formula, as if it stood under `outer`. No
// prefix can have fewer.
fn alternations(formula: Formula, outer: Quantifier, sign: Bool) -> Int {
  match formula {
    :atom(_, _) => 0
    :negation(inner) => alternations(inner, outer, not sign)
    :junction(_, parts) => parts.map(part => alternations(part, outer, sign)).max() else 0
    :implies(left, right) => {
      max(alternations(left, outer, not sign), alternations(right, outer, sign))
    }
    :iff(left, right) => {
      max(
        alternations(:implies(left, right), outer, sign),
        alternations(:implies(right, left), outer, sign),
      )
    }
    :quantified(prefix, body) => {
      var last = outer, count = 0
      for binder in prefix {
        kind: Quantifier = if (binder.quantifier == :exists) == sign { :exists } else { :for_all }
        if kind != last { count += 1 }
        last = kind
      }

      count + alternations(body, last, sign)
    }
  }
}

test "the prenex form is true in just the same worlds" (seed: u64) {
  for formula in samples.formulas(seed, 20, 4) {
    result = prenex(formula).formula

    // The model takes exponential time in the length of the prefix.
    if model.binders(result).size > 8 { continue }
    for world in model.worlds(seed) { expect world.satisfies(result) == world.satisfies(formula) }
  }
}

test "the prefix is complete and tidy, and captures nothing" (seed: u64) {
  for formula in samples.formulas(seed, 20, 5) {
    rewrite = prenex(formula)
    (prefix, matrix) = prefix_and_matrix(rewrite.formula)
    expect model.binders(matrix).is_empty()
    expect Set.of(prefix.map(binder => binder.name)).size == prefix.size
    expect alternations(rewrite.formula, :exists, true) == alternations(formula, :exists, true)
    expect model.is_table_right(rewrite, model.names(formula))
    expect model.are_rows_traceable(rewrite, formula)
    expect model.is_in_normal_form(rewrite.formula)
    for name in model.names(rewrite.formula).union(model.names(formula)) {
      expect model.is_free(name, rewrite.formula) == model.is_free(name, formula)
    }
  }
}
