// What a script makes of the rows and declarations that come with the rules.

import quantifiers {
  Declaration, Introduced, ScriptError, parse, prenex, skolemize, skolemize_all, smt_script,
}
import ./helpers/endings { refusal_of }
import ./helpers/fixtures { approval }

test "a witness has the sorts in its row" {
  rewrite = skolemize(parse(approval))
  script = smt_script([rewrite.formula, parse("large(o1)")], rewrite.introduced)
  expect script.text == """
    (set-logic ALL)
    (declare-sort $Order 0)
    (declare-sort $Person 0)
    (declare-fun $approves ($Person $Order) Bool)
    (declare-fun $large ($Order) Bool)
    (declare-fun $o1 () $Order)
    (declare-fun $sk_a ($Order) $Person)
    (assert (forall ((?o $Order)) (or (not ($large ?o)) ($approves ($sk_a ?o) ?o))))
    (assert ($large $o1))
    (check-sat)

    """
  expect script.declarations == [
    Declaration { name: "approves", arguments: ["Person", "Order"], kind: :predicate },
    Declaration { name: "large", arguments: ["Order"], kind: :predicate },
    Declaration { name: "o1", kind: :function("Order") },
    Declaration { name: "sk_a", arguments: ["Order"], kind: :function("Person") },
  ]
}

test "a witness's name is quoted in a formula, and escaped in a script" {
  rewrite = skolemize(parse(`exists "first approver": Person. p("first approver")`))
  expect "{rewrite.formula}" == `p("sk_first approver")`
  expect smt_script([rewrite.formula], rewrite.introduced).text == """
    (set-logic ALL)
    (declare-sort $Person 0)
    (declare-fun $p ($Person) Bool)
    (declare-fun $sk_first%20approver () $Person)
    (assert ($p $sk_first%20approver))
    (check-sat)

    """
}

test "witnesses of separate calls are refused if they share a name, and those of one call aren't" {
  rules = [parse("exists a: Person. p(a)"), parse("exists a: Person. not p(a)")]
  apart = rules.map(formula => skolemize(formula))
  expect smt_script(
    apart.map(each => each.formula),
    apart.flat_map(each => each.introduced),
  ) fails ScriptError { name: "sk_a", reason: :two_rows, rule: none, label: none }

  joint = skolemize_all(rules)
  text = smt_script(joint.map(each => each.formula), joint.flat_map(each => each.introduced)).text
  expect text.contains("(declare-fun $sk_a () $Person)\n(declare-fun $sk_a_2 () $Person)\n")
}

fn manager(sort: Str) -> Declaration {
  Declaration { name: "manager", arguments: ["Person"], kind: :function(sort) }
}

test "my declaration settles what the rules don't, however often I give it" {
  rules = [parse("forall e: Person. reports_to(e, manager(e))")]
  unsettled = smt_script(rules).text
  expect unsettled.contains("(declare-sort $ 0)\n")
    and unsettled.contains("(declare-fun $manager ($Person) $)\n")

  settled = smt_script(rules, declarations: List.filled(each(1, 2), manager("Person"))).text
  expect settled.contains("(declare-fun $reports_to ($Person $Person) Bool)\n")
  expect settled.lines().filter(line => line.contains("declare-sort"))
    == ["(declare-sort $Person 0)"]
}

fn witness(name: Str, sort: Str) -> Introduced {
  Introduced { name, variable: "a", sort, role: :witness([]) }
}

test "the first rule that doesn't fit a row or a declaration is blamed" {
  rules = [parse("p(manager(c))"), parse("q"), parse("forall o: Order. p(o)"), parse("q(c)")]
  expect smt_script(rules, declarations: [manager("Person")]) fails ScriptError {
    name: "p",
    rule: 3,
    ..,
  }

  expect smt_script(rules, declarations: [manager("Order")]) fails ScriptError {
    name: "q",
    rule: 4,
    ..,
  }

  expect smt_script(rules, [witness("c", "")], declarations: [manager("Order")]) fails ScriptError {
    name: "manager",
    rule: 1,
    ..,
  }
}

test "no rule is blamed if what I gave disagrees with itself" {
  rules = [parse("p(c)")]
  expect smt_script(rules, [witness("c", "A")], declarations: [
    Declaration { name: "c", kind: :function("A") },
  ]) succeeds

  other = Declaration { name: "c", kind: :function("B") }
  error = refusal_of(() => smt_script(rules, [witness("c", "A")], declarations: [other]))
  expect error.rule is none
    and "{error}"
      == "c needs two different declarations: it's a constant that gives A, "
        + "but it's also given as a constant that gives B"
}

test "= takes no declaration of mine" {
  equality = Declaration { name: "=", arguments: ["A", "A"], kind: :predicate }
  expect smt_script([parse("a = b")], declarations: [equality]) fails ScriptError {
    name: "=",
    rule: none,
    ..,
  }

  expect smt_script([parse("p")], declarations: [equality]) == smt_script([parse("p")])
}

test "rows and declarations are ignored if no rule uses their names, except as variables or sorts" {
  rules = [parse("forall sk_a: manager. p(sk_a)")]
  rows = [witness("sk_a", "A"), witness("sk_a", "B")]
  expect smt_script(rules, rows, declarations: [manager("A"), manager("B")]) == smt_script(rules)
}

test "a renamed variable's row is ignored, even if something else has its name" {
  pulled = prenex(parse("(forall x: A. p(x)) and forall x: A. q(x)"))
  expect pulled.introduced.map(row => row.name) == ["x_2"]

  (rules, row) = ([pulled.formula, parse("r(x_2)")], witness("x_2", "B"))
  expect smt_script(rules, pulled.introduced + pulled.introduced) == smt_script(rules)
  expect smt_script(rules, pulled.introduced + [row]) == smt_script(rules, [row])
}
