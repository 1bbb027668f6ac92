// Which variables are renamed apart from the caller's other names, and which aren't.

import quantifiers {
  Introduced, Parameter, Rewrite, all_of, expand_listed, miniscope, parse, prenex, skolemize,
  skolemize_all,
}
import ./helpers/model
import ./helpers/samples

fn renaming(name: Str, variable: Str, sort: Str = "") -> Introduced {
  Introduced { name, variable, sort, role: :renamed }
}

fn equivalent(text: Str, take introduced: List<Introduced> = []) -> Rewrite {
  Rewrite { formula: parse(text), guarantee: :equivalent, introduced }
}

test "a variable doesn't take over a function's name" {
  rule =
    "(exists manager: Person. on_call(manager)) and forall e: Person. reports_to(e, manager(e))"
  expect prenex(parse(rule))
    == equivalent(
      "exists manager_2: Person. forall e: Person. on_call(manager_2) and reports_to(e, manager(e))",
      [renaming("manager_2", "manager", "Person")],
    )
}

test "nor a predicate's" {
  expect prenex(parse("(forall open: Order. paid(open)) or open"))
    == equivalent("forall open_2: Order. paid(open_2) or open", [
      renaming("open_2", "open", "Order"),
    ])
}

test "nor one that's reserved" {
  expect skolemize(parse("forall x. p(x)"), reserved: ["x", "x_2"])
    == equivalent("forall x_3. p(x_3)", [renaming("x_3", "x")])
}

test "nor that of another rule's constant" {
  rules = [
    parse("forall admin: Person. exists b: Person. backs(b, admin)"),
    parse("not banned(admin)"),
  ]
  admin = Parameter { name: "admin_2", sort: "Person" }
  backed = Rewrite {
    formula: parse("forall admin_2: Person. backs(sk_b(admin_2), admin_2)"),
    guarantee: :equisatisfiable,
    introduced: [
      renaming("admin_2", "admin", "Person"),
      Introduced { name: "sk_b", variable: "b", sort: "Person", role: :witness([admin]) },
    ],
  }

  expect skolemize_all(rules) == [backed, equivalent("not banned(admin)")]
}

test "a variable may have the name of a sort, or of another rule's variable" {
  expect prenex(parse("forall Order: Order. p(Order)"))
    == equivalent("forall Order: Order. p(Order)")
  expect skolemize_all([parse("forall x. p(x)"), parse("forall x. q(x)")])
    == [equivalent("forall x. p(x)"), equivalent("forall x. q(x)")]
}

test "pushing in and expanding leave a variable with a function's name, or a reserved one" {
  expect miniscope(parse("forall f. p(f) and q(f(a))"))
    == equivalent("(forall f. p(f)) and q(f(a))")

  rule = parse("forall o: One. exists f, x. r(f, f(o), x)")
  expect "{expand_listed(rule, Map.of_pairs([("One", ["a"])]), reserved: ["x"]).formula}"
    == "exists f, x. r(f, f(a), x)"
}

test "a quantifier binds only terms, and not a predicate that has its variable's name" {
  formula = parse("forall p. exists q. p <-> q")
  expect miniscope(formula) == equivalent("p <-> q") and skolemize(formula) == equivalent("p <-> q")
  expect prenex(formula)
    == equivalent("forall p_2. exists q_2. p <-> q", [renaming("p_2", "p"), renaming("q_2", "q")])
}

test "rules that are Skolemized together avoid the reserved names, and each has its own table" {
  rules = [parse("exists a: Person. p(a)"), parse("forall a: Person. exists b. r(a, b)")]
  rewrites = skolemize_all(rules, reserved: ["sk_a", "a"])
  expect rewrites.map(each => "{each.formula}")
    == ["p(sk_a_2)", "forall a_2: Person. r(a_2, sk_b(a_2))"]
  expect rewrites[0].introduced
    == [Introduced { name: "sk_a_2", variable: "a", sort: "Person", role: :witness([]) }]

  person = Parameter { name: "a_2", sort: "Person" }
  expect rewrites[1].introduced == [
    renaming("a_2", "a", "Person"),
    Introduced { name: "sk_b", variable: "b", sort: "", role: :witness([person]) },
  ]
}

// Expects the variables of one call's results to have no name that's `taken`, nor one that a solver
// will meet as anything else, and each to have been renamed only if its name was in use.
fn check_variables(rewrites: [Rewrite], taken: Set<Text>) {
  symbols = model.symbols(all_of(rewrites.map(rewrite => rewrite.formula)))
  for rewrite in rewrites {
    variables = Set.of(model.binders(rewrite.formula).map(binder => binder.name))
    expect not variables.has_any(taken) and not variables.has_any(symbols)
    for row in rewrite.introduced {
      if row.role is :renamed {
        expect taken.has(row.variable) or variables.has(row.variable)
      }
    }
  }
}

test "a variable is renamed if its name is in use, and only then" (seed: u64, chosen: u8) {
  reserved = copy samples.names[Int(chosen) % samples.names.size..].first_items(Int(chosen) % 3)
  for rules in samples.formulas(seed, 24, 4).chunks(3) {
    for rule in rules {
      taken = model.symbols(rule).union(Set.of(reserved))
      check_variables([prenex(rule, reserved)], taken)
      check_variables([skolemize(rule, reserved)], taken)
    }

    check_variables(
      skolemize_all(rules, reserved),
      model.symbols(all_of(rules)).union(Set.of(reserved)),
    )
  }
}
