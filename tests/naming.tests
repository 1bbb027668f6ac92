// Which variables are renamed apart from the caller's other names, and which aren't.

import quantifiers { Introduced, Parameter, Rewrite }
import quantifiers { expand_listed, miniscope, parse, prenex, skolemize, skolemize_all }

fn renaming(name: Str, variable: Str, sort: Str = "") -> Introduced {
  Introduced { name, variable, sort, role: :renamed }
}

fn equivalent(text: Str, take introduced: List<Introduced> = []) -> Rewrite {
  Rewrite { formula: parse(text), guarantee: :equivalent, introduced }
}

test "a variable doesn't take over a function's name" {
  rule =
    "(exists manager: Person. on_call(manager)) and forall e: Person. reports_to(e, manager(e))"
  expect prenex(parse(rule))
    == equivalent(
      "exists manager_2: Person. forall e: Person. on_call(manager_2) and reports_to(e, manager(e))",
      [renaming("manager_2", "manager", "Person")],
    )
}

test "nor a predicate's" {
  expect prenex(parse("(forall open: Order. paid(open)) or open"))
    == equivalent("forall open_2: Order. paid(open_2) or open", [
      renaming("open_2", "open", "Order"),
    ])
}

test "nor one that's reserved" {
  expect skolemize(parse("forall x. p(x)"), reserved: ["x", "x_2"])
    == equivalent("forall x_3. p(x_3)", [renaming("x_3", "x")])
}

test "nor that of another rule's constant" {
  rules = [
    parse("forall admin: Person. exists b: Person. backs(b, admin)"),
    parse("not banned(admin)"),
  ]
  admin = Parameter { name: "admin_2", sort: "Person" }
  backed = Rewrite {
    formula: parse("forall admin_2: Person. backs(sk_b(admin_2), admin_2)"),
    guarantee: :equisatisfiable,
    introduced: [
      renaming("admin_2", "admin", "Person"),
      Introduced { name: "sk_b", variable: "b", sort: "Person", role: :witness([admin]) },
    ],
  }

  expect skolemize_all(rules) == [backed, equivalent("not banned(admin)")]
}

test "a variable may have the name of a sort, or of another rule's variable" {
  expect prenex(parse("forall Order: Order. p(Order)"))
    == equivalent("forall Order: Order. p(Order)")
  expect skolemize_all([parse("forall x. p(x)"), parse("forall x. q(x)")])
    == [equivalent("forall x. p(x)"), equivalent("forall x. q(x)")]
}

test "pushing in and expanding leave a variable with a function's name, or a reserved one" {
  expect miniscope(parse("forall f. p(f) and q(f(a))"))
    == equivalent("(forall f. p(f)) and q(f(a))")

  rule = parse("forall o: One. exists f, x. r(f, f(o), x)")
  expect "{expand_listed(rule, Map.of_pairs([("One", ["a"])]), reserved: ["x"]).formula}"
    == "exists f, x. r(f, f(a), x)"
}
