// What a script makes of the lists of values that come with the rules.

import quantifiers {
  Declaration, Domains, Introduced, ScriptError, expand, parse, skolemize, smt_script,
}
import ./helpers/fixtures { approval, numbered }

fn lists(pairs: [(Text, List<Text>)]) -> Domains { Map.of_pairs(pairs) }

test "a listed sort has just its values, each once" {
  domains = lists([("Order", ["1001"]), ("Person", ["bo", "ann", "bo"]), ("Robot", [])])
  expanded = expand(parse(approval), domains).formula
  script = smt_script([expanded, parse("boss != ann")], domains: domains)
  expect script.text == """
    (set-logic ALL)
    (declare-datatype $Order (($1001)))
    (declare-datatype $Person (($bo) ($ann)))
    (declare-fun $approves ($Person $Order) Bool)
    (declare-fun $boss () $Person)
    (declare-fun $large ($Order) Bool)
    (assert (=> ($large $1001) (or ($approves $bo $1001) ($approves $ann $1001) ($approves $bo $1001))))
    (assert (not (= $boss $ann)))
    (check-sat)

    """
  expect script.declarations.map(each => each.name) == ["approves", "boss", "large"]
}

test "witnesses are among the listed values" {
  domains = lists([("Order", ["o1"]), ("Person", ["ann"])])
  rewrite = skolemize(
    parse("forall o: Order. exists a, b: Person. a != b and approves(a, o) and approves(b, o)")
  )
  expect smt_script([expand(rewrite.formula, domains).formula], rewrite.introduced, domains).text
    == """
      (set-logic ALL)
      (declare-datatype $Order (($o1)))
      (declare-datatype $Person (($ann)))
      (declare-fun $approves ($Person $Order) Bool)
      (declare-fun $sk_a ($Order) $Person)
      (declare-fun $sk_b ($Order) $Person)
      (assert (and (not (= ($sk_a $o1) ($sk_b $o1))) ($approves ($sk_a $o1) $o1) ($approves ($sk_b $o1) $o1)))
      (check-sat)

      """
}

test "a list is declared among the other sorts, even if no rule uses it" {
  domains = lists([("C", ["é", "x"]), ("", ["a"])])
  expect smt_script([parse("forall x: B, y: D. p(x, c)")], domains: domains).text == """
    (set-logic ALL)
    (declare-datatype $ (($a)))
    (declare-sort $B 0)
    (declare-datatype $C (($%C3%A9) ($x)))
    (declare-sort $D 0)
    (declare-fun $c () $)
    (declare-fun $p ($B $) Bool)
    (assert (forall ((?x $B) (?y $D)) ($p ?x $c)))
    (check-sat)

    """
}

test "a value in two lists is refused, whether or not a rule uses it" {
  domains = lists([("Person", ["ann"]), ("Manager", ["bo", "ann"])])
  expect smt_script([parse(each("p(ann)", "q"))], domains: domains) fails ScriptError {
    name: "ann",
    reason: :two_lists("Person", "Manager"),
    rule: none,
    label: none,
  }
}

test "an expansion accepts a value in two lists, though a script refuses it" {
  domains = lists([("Person", ["ann"]), ("Manager", ["ann"])])
  expanded = expand(parse("forall x: Person. p(x)"), domains).formula
  expect "{expanded}" == "p(ann)"
  expect smt_script([expanded], domains: domains) fails ScriptError { reason: :two_lists(_, _), .. }
}

test "a value is only ever a constant of its list's sort" {
  rules = [parse("p(ann)"), parse(each("ann", "q(ann(c))", "ann = o1", "p(o1)"))]
  expect smt_script(rules, domains: lists([
    ("Person", ["ann"]),
    ("Order", ["o1"]),
  ])) fails ScriptError { reason: :two_declarations(_, _), rule: 2, .. }
}

fn ann(sort: Str) -> Declaration { Declaration { name: "ann", kind: :function(sort) } }

test "a declaration for a value has to agree with its list, if a rule uses it" {
  (rules, domains) = ([parse("p(ann)")], lists([("Person", ["ann"])]))
  expect smt_script(rules, [], domains, [ann("Person")]) == smt_script(rules, [], domains)
  expect smt_script(rules, [], domains, [ann("Order")]) fails ScriptError {
    name: "ann",
    rule: none,
    ..,
  }

  expect smt_script([], [], domains, [ann("Order")]) == smt_script([], [], domains)
}

fn clashing_people() -> Domains { lists([("Person", ["sk_a", "bo"])]) }

const only_bo = "forall x: Person. x = bo <-> p(x)"

test "a witness that's also a listed value is refused, and no rule is blamed" {
  rewrite = skolemize(parse("exists a: Person. p(a)"))
  labels = numbered("r#", each(0, 2))
  expect smt_script(
    [rewrite.formula, parse(only_bo)],
    rewrite.introduced,
    clashing_people(),
    labels: labels,
  ) fails ScriptError { name: "sk_a", reason: :listed_witness, rule: none, label: none }
}

test "a witness stays apart from the values that were reserved" {
  rewrite = skolemize(parse("exists a: Person. p(a)"), ["sk_a", "bo"])
  expect smt_script([rewrite.formula, parse(only_bo)], rewrite.introduced, clashing_people()).text
    == """
      (set-logic ALL)
      (declare-datatype $Person (($sk_a) ($bo)))
      (declare-fun $p ($Person) Bool)
      (declare-fun $sk_a_2 () $Person)
      (assert ($p $sk_a_2))
      (assert (forall ((?x $Person)) (= (= ?x $bo) ($p ?x))))
      (check-sat)

      """
}

fn script_of_p(value: Str) -> Text {
  """
    (set-logic ALL)
    (declare-datatype $Person (($sk_a) ($bo)))
    (declare-fun $p ($Person) Bool)
    (assert ($p ${value}))
    (check-sat)

    """
}

test "a value may have the name of an unused witness, my own declaration or a renamed variable" {
  row = Introduced { name: "sk_a", variable: "a", sort: "Person", role: :witness([]) }
  expect smt_script([parse("p(bo)")], [row], clashing_people()).text == script_of_p("bo")

  (rules, own) = ([parse("p(sk_a)")], Declaration { name: "sk_a", kind: :function("Person") })
  expect smt_script(rules, [], clashing_people(), [own]).text == script_of_p("sk_a")
  expect smt_script(rules, [Introduced { ..row, role: :renamed }], clashing_people()).text
    == script_of_p("sk_a")
}

test "an empty list is refused if a variable or a returned declaration has its sort" {
  domains = lists([("Robot", []), ("", [])])
  expect smt_script(
    [parse(each("forall r: Robot. p(r)", "exists r: Robot. q", "p(ann)"))],
    [],
    domains,
    [ann("Robot")],
  ) fails ScriptError { name: "Robot", reason: :empty_list, rule: none, label: none }
  expect smt_script([parse("p(c)")], [], domains) fails ScriptError {
    name: "",
    reason: :empty_list,
    ..,
  }

  expect smt_script([parse("q")], [], domains, [ann("Robot")]) == smt_script([parse("q")])
}

test "each refusal's text gives the name at fault" {
  expect "{ScriptError { name: "ann", reason: :two_lists("Person", "") }}"
    == `ann is listed under both Person and ""`
  expect "{ScriptError { name: "sk_a", reason: :two_rows }}"
    == "two rows have the witness sk_a, as they may after separate calls of skolemize"
  expect "{ScriptError { name: "Robot", reason: :empty_list }}"
    == "the list for the sort Robot is empty, and SMT-LIB has no empty sort"
  expect "{ScriptError { name: "sk_a", reason: :listed_witness }}"
    == "sk_a is both a witness and a listed value, "
      + "but you can reserve your values when you Skolemize"
}
