import system { FakeEnv, FakeLog }

test "the report has each rewrite, with its guarantee and its names" {
  expect report("(exists x: Person. p(x)) and forall x: Order. exists y. r(x, y)") == """
    The rule
      (exists x: Person. p(x)) and (forall x: Order. exists y. r(x, y))

    Pulled out (equivalent)
      exists x: Person. forall x_2: Order. exists y. p(x) and r(x_2, y)
      where x_2 is a new name for x

    Pushed in (equivalent)
      (exists x: Person. p(x)) and (forall x: Order. exists y. r(x, y))

    With witnesses (equisatisfiable)
      p(sk_x) and (forall x: Order. r(x, sk_y(x)))
      where sk_x is a constant that stands for x
      where sk_y picks y, given x

    Over two orders and two people (equivalent over listed values)
      (p(ann) or p(bo)) and (exists y. r(o1, y)) and (exists y. r(o2, y))

    With witnesses, as a script
    (set-logic ALL)
    (declare-sort $ 0)
    (declare-sort $Order 0)
    (declare-sort $Person 0)
    (declare-fun $p ($Person) Bool)
    (declare-fun $r ($Order $) Bool)
    (declare-fun $sk_x () $Person)
    (declare-fun $sk_y ($Order) $)
    (assert (and ($p $sk_x) (forall ((?x $Order)) ($r ?x ($sk_y ?x)))))
    (check-sat)
    """
}

test "a refusal is reported in words, beside the rewrites that fit" {
  text = "q <-> ".repeat(30) + "forall x. p(x)"
  (rule, why) =
    ("{quantifiers.parse(text)}", "the result would be larger than max_size, which is 10000000")
  expect report(text) == """
    The rule
      {rule}

    Pulled out (refused)
      {why}

    Pushed in (equivalent)
      {rule}

    With witnesses (refused)
      {why}

    Over two orders and two people (equivalent)
      {rule}

    With witnesses, as a script (refused)
      {why}
    """
}

test "the report ends with why there's no script, if the sorts disagree" {
  expect report("forall o: Order. exists a: Person. p(o) and p(a)").ends_with(
    "\n\nWith witnesses, as a script (refused)\n  p needs two different declarations: "
      + "it's a predicate of (Order), but rule 1 uses it as a predicate of (Person)"
  )
}

test "a formula that the shell split into words is refused"
    with Env = FakeEnv { arguments: ["forall", "x.", "p"] }, Log = FakeLog.new() {
  expect main() == 2
  expect Log.lines == ["give one formula, in quotes"]
}
