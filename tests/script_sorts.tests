import quantifiers { Declaration, ScriptError, parse, prenex, smt_script }
import ./helpers/endings { refusal_of }
import ./helpers/fixtures { approval }

fn declared(texts: [Str]) -> List<Declaration> {
  smt_script(texts.map(text => parse(text))).declarations
}

fn refusal(texts: [Str]) -> ScriptError {
  rules = texts.map(text => parse(text))
  refusal_of(() => smt_script(rules))
}

test "sorts follow from the uses, whatever the rules' order" {
  var rules: List<Str> = [
    "boss = deputy",
    "senior(manager(deputy))",
    "forall e: Person. manager(e) != e",
  ]
  rules.swap(0, each(0..3))
  rules.swap(1, each(1..3))
  expect declared(rules) == [
    Declaration { name: "boss", kind: :function("Person") },
    Declaration { name: "deputy", kind: :function("Person") },
    Declaration { name: "manager", arguments: ["Person"], kind: :function("Person") },
    Declaration { name: "senior", arguments: ["Person"], kind: :predicate },
  ]
}

test "what nothing settles gets the sort of the variables that have none" {
  expect declared(["forall e: Person. reports_to(e, manager(e))"]) == [
    Declaration { name: "manager", arguments: ["Person"], kind: :function("") },
    Declaration { name: "reports_to", arguments: ["Person", ""], kind: :predicate },
  ]
}

test "a variable has the sort of its nearest quantifier, and hides only a constant" {
  expect declared(["(forall x: A. (forall x: B, x: C. p(x)) and x(x) = x) and q(x_2)"]) == [
    Declaration { name: "p", arguments: ["C"], kind: :predicate },
    Declaration { name: "q", arguments: [""], kind: :predicate },
    Declaration { name: "x", arguments: ["A"], kind: :function("A") },
    Declaration { name: "x_2", kind: :function("") },
  ]
  expect declared(["(forall x: A. true) and forall y: B. x = y"])
    == [Declaration { name: "x", kind: :function("B") }]
}

test "swapped arguments are refused, with what disagrees" {
  swapped = "forall o: Order, p: Person. approves(o, p) -> not placed(p, o)"
  expect "{refusal([approval, "large(o1)", swapped])}"
    == "approves needs two different declarations: it's a predicate of (Person, Order), "
      + "but rule 3 uses it as a predicate of (Order, Person)"
}

fn fault(texts: [Str]) -> (Text, Int?) {
  error = refusal(texts)
  (error.name, error.rule)
}

test "a refusal gives a name, and the first rule that can't fit the earlier ones" {
  expect fault([approval, "large(o1)", "forall o: Order, p: Person. approves(o, p)"])
    == ("approves", 3)
  expect fault(["p(a)", "p(a, b)"]) == ("p", 2)
  expect fault(["open", "paid(open)"]) == ("open", 2)
  expect fault(["forall o: Order, a: Person. o = a"]) == ("=", 1)
  expect fault(["p(a)", "q(a)", "forall x: Order. p(x)", "forall y: Person. q(y)", "r"]) == ("q", 4)
  expect fault(["p(f(f(a, b)))"]) == ("f", 1)
  expect fault(["forall x. p(x)", "forall x: Order. p(x)"]) == ("p", 2)
}

test "a rewrite accepts a predicate whose uses disagree, though a script refuses it" {
  formula = parse("forall x. p(x) and p(x, x)")
  expect prenex(formula).formula == formula
  expect smt_script([formula]) fails ScriptError { name: "p", rule: 1, .. }
}

test "= is only ever a predicate of two terms" {
  expect fault(["q", each(`"="`, `"="(a)`, `"="(a, a, a)`, `p("=")`, `p("="(a, a))`)]) == ("=", 2)
  expect declared([`forall "=": A. "=" = a`]) == [Declaration { name: "a", kind: :function("A") }]
}

test "a refusal has words for each kind of name" {
  expect refusal(["open", "paid(open)"]).reason
    == :two_declarations("a predicate of nothing", "a constant")
  expect refusal([`forall x. forall y: "A b". f(x, c) = y`, "f(c)"]).reason
    == :two_declarations(`a function of (no sort, ?) that gives "A b"`, "a predicate of (?)")
  expect refusal(["forall o: Order, a: Person. o = a"]).reason == :two_declarations(
    "a predicate of two terms of any one sort",
    "a predicate of (Order, Person)",
  )
}
