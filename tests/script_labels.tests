import quantifiers {
  Declaration, Domains, Formula, ScriptError, expand, parse, skolemize, smt_script,
}
import ./helpers/endings { refusal_of }
import ./helpers/fixtures { approval }

fn unpaid() -> List<Formula> { [parse("open"), parse("open -> paid"), parse("not paid")] }

test "labeled rules are named, and the script asks which of them conflict" {
  rewrite = skolemize(parse(approval))
  rules = [rewrite.formula, parse("large(o1)"), parse("forall p: Person. not approves(p, o1)")]
  script =
    smt_script(rules, rewrite.introduced, labels: ["needs_approval", "o1 is large", "unsigned"])
  expect script.text == """
    (set-option :produce-unsat-cores true)
    (set-logic ALL)
    (declare-sort $Order 0)
    (declare-sort $Person 0)
    (declare-fun $approves ($Person $Order) Bool)
    (declare-fun $large ($Order) Bool)
    (declare-fun $o1 () $Order)
    (declare-fun $sk_a ($Order) $Person)
    (assert (! (forall ((?o $Order)) (or (not ($large ?o)) ($approves ($sk_a ?o) ?o))) :named $needs_approval))
    (assert (! ($large $o1) :named $o1%20is%20large))
    (assert (! (forall ((?p $Person)) (not ($approves ?p $o1))) :named $unsigned))
    (check-sat)
    (get-unsat-core)

    """
  expect script.declarations.map(each => each.name) == ["approves", "large", "o1", "sk_a"]
}

test "an empty label, or a list that ends early, leaves a rule unlabeled" {
  expect smt_script(unpaid(), labels: ["", "§4.2"]).text == """
    (set-option :produce-unsat-cores true)
    (set-logic ALL)
    (declare-fun $open () Bool)
    (declare-fun $paid () Bool)
    (assert $open)
    (assert (! (=> $open $paid) :named $%C2%A74%2E2))
    (assert (not $paid))
    (check-sat)
    (get-unsat-core)

    """
}

test "if no rule has a label, the script says nothing of labels" {
  script = smt_script(unpaid())
  expect script.text == """
    (set-logic ALL)
    (declare-fun $open () Bool)
    (declare-fun $paid () Bool)
    (assert $open)
    (assert (=> $open $paid))
    (assert (not $paid))
    (check-sat)

    """
  expect smt_script(unpaid(), labels: []) == script
  expect smt_script(unpaid(), labels: ["", "", ""]) == script
  expect smt_script(unpaid(), labels: ["", "", "", "spare"]) == script
  expect smt_script([], labels: ["spare"]).text == "(set-logic ALL)\n(check-sat)\n"
}

test "a label can be any text, and those past the last rule are ignored" {
  domains: Domains = Map.of_pairs([("Order", ["1001"]), ("Person", ["ann", "bo"])])
  rules = [expand(parse(approval), domains).formula, parse("true")]
  expect smt_script(rules, [], domains, labels: ["7", "assert", "spare"]).text == """
    (set-option :produce-unsat-cores true)
    (set-logic ALL)
    (declare-datatype $Order (($1001)))
    (declare-datatype $Person (($ann) ($bo)))
    (declare-fun $approves ($Person $Order) Bool)
    (declare-fun $large ($Order) Bool)
    (assert (! (=> ($large $1001) (or ($approves $ann $1001) ($approves $bo $1001))) :named $7))
    (assert (! true :named $assert))
    (check-sat)
    (get-unsat-core)

    """
}

test "a label that's one of the script's names gets its rule's number" {
  expect smt_script(unpaid(), labels: ["open", "terms", "paid"]).text == """
    (set-option :produce-unsat-cores true)
    (set-logic ALL)
    (declare-fun $open () Bool)
    (declare-fun $paid () Bool)
    (assert (! $open :named $open.1))
    (assert (! (=> $open $paid) :named $terms))
    (assert (! (not $paid) :named $paid.3))
    (check-sat)
    (get-unsat-core)

    """
}

// Lists the names of a script's assertions.
fn named_in(script: Str) -> List<Text> {
  script.lines().filter_map(line => line.cut_text(" :named ").1?.trim_suffix("))"))
}

test "the first rule with a label keeps it, and each later one gets its number" {
  labels: List<Text> = ["a b", "", "a b", "a b.3", "a b", "p", "p"]
  expect named_in(smt_script(List.filled(7, parse("p")), labels: labels).text)
    == ["$a%20b", "$a%20b.3", "$a%20b%2E3", "$a%20b.5", "$p.6", "$p.7"]
}

test "a label gives way to each kind of name that the script declares, and to no other" {
  rewrite = skolemize(parse("forall o: Order. exists a: Person. approves(a, o) and boss(o) = ann"))
  domains: Domains = Map.of_pairs([("Person", ["ann", "bo"]), ("Robot", ["r2"])])
  unused = Declaration { name: "unused", kind: :predicate }
  (is_taken, label) = each(
    (true, each("approves", "boss", "sk_a", "later", "ann", "bo", "r2")),
    (false, each("Order", "Person", "o", "a", "unused", "Approves")),
  )

  rules = [rewrite.formula, parse("later = ann")]
  script = smt_script(rules, rewrite.introduced, domains, [unused], [label, "", label])
  expect named_in(script.text) == [if is_taken { "${label}.1" } else { "${label}" }]
}

fn refusal_of_swapped(labels: [Text]) -> ScriptError {
  swapped = "forall o: Order, p: Person. approves(o, p) -> not placed(p, o)"
  rules = [parse(approval), parse("large(o1)"), parse(swapped)]
  refusal_of(() => smt_script(rules, labels: labels))
}

test "a refusal has the label of the rule that it blames" {
  error = refusal_of_swapped(["needs_approval", "fact", "four_eyes"])
  expect error is ScriptError { name: "approves", rule: 3, label: "four_eyes", .. }
  expect "{error}"
    == "approves needs two different declarations: it's a predicate of (Person, Order), "
      + "but rule 3 (four_eyes) uses it as a predicate of (Order, Person)"
}

test "it has the label just as it was given, even one that a script would number" {
  label = each(`§4.2 "a\b"`, "approves", "fact", " ")
  expect "{refusal_of_swapped(["", "fact", label])}".contains("rule 3 ({label}) uses it")
}

test "a refusal of an unlabeled rule says nothing of labels" {
  error = refusal_of_swapped([])
  expect refusal_of_swapped(["needs_approval", "fact"]) == error
  expect refusal_of_swapped(["needs_approval", "fact", "", "spare"]) == error
  expect "{error}"
    == "approves needs two different declarations: it's a predicate of (Person, Order), "
      + "but rule 3 uses it as a predicate of (Order, Person)"
}
