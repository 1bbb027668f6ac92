import quantifiers { Binder, Formula, all_of, any_of, atom, for_all, parse, smt_script, term }

test "no rules give just the first and last lines" {
  expect smt_script([]).text == "(set-logic ALL)\n(check-sat)\n"
}

test "no name of mine is taken for the solver's, or for another of mine" {
  rule =
    parse(`forall f, "a b". forall f: Bool. exists y. distinct(f(f), "a b", y) <-> "é" or false`)
  expect smt_script([rule]).text == """
    (set-logic ALL)
    (declare-sort $ 0)
    (declare-sort $Bool 0)
    (declare-fun $distinct ($ $ $) Bool)
    (declare-fun $f ($Bool) $)
    (declare-fun $%C3%A9 () Bool)
    (assert (forall ((?f $) (?a%20b $)) (forall ((?f $Bool)) (exists ((?y $)) (= ($distinct ($f ?f) ?a%20b ?y) (or $%C3%A9 false))))))
    (check-sat)

    """
}

test "sorts and declarations go in the byte order of my names, and rules in my order" {
  rules = [parse(`forall x: b, y: "~", z: B. "~"`), parse("a"), parse(`Z and ""`), parse("a")]
  expect smt_script(rules).text == """
    (set-logic ALL)
    (declare-sort $B 0)
    (declare-sort $b 0)
    (declare-sort $%7E 0)
    (declare-fun $ () Bool)
    (declare-fun $Z () Bool)
    (declare-fun $a () Bool)
    (declare-fun $%7E () Bool)
    (assert (forall ((?x $b) (?y $%7E) (?z $B)) $%7E))
    (assert $a)
    (assert (and $Z $))
    (assert $a)
    (check-sat)

    """
}

// Returns what a script of one rule asserts.
fn asserted(rule: Formula) -> Text {
  text = smt_script([rule]).text
  lines = text.lines()
  lines[lines.size - 2].trim_prefix("(assert ").strip_suffix(")") else panic("no assertion")
}

test "every byte but a letter, a digit or _ is escaped" {
  expect asserted(atom("aZ_9-.~%$?|;\n\"()")) == "$aZ_9%2D%2E%7E%25%24%3F%7C%3B%0A%22%28%29"
}

test "only junctions of one part or none are simplified" {
  expect asserted(parse("not not a -> (a and (b and true)) or c != c"))
    == "(=> (not (not $a)) (or (and $a (and $b true)) (not (= $c $c))))"
  expect asserted(all_of([any_of([parse("a <-> false")])])) == "(= $a false)"
}

test "quantifiers of one kind that touch share a list, until a name repeats" {
  expect asserted(parse("forall x, y, x, y, z. exists z, y. p"))
    == "(forall ((?x $) (?y $)) (forall ((?x $) (?y $) (?z $)) (exists ((?z $) (?y $)) $p)))"
  expect asserted(parse("forall x. not forall y. p"))
    == "(forall ((?x $)) (not (forall ((?y $)) $p)))"
}

test "they touch across whatever leaves nothing in the script" {
  inner = parse("forall y. r(x, y)")
  between = each(inner, all_of([inner]), any_of([all_of([inner])]), Formula.quantified([], inner))
  expect asserted(:quantified([Binder { quantifier: :for_all, name: "x" }], between))
    == "(forall ((?x $) (?y $)) ($r ?x ?y))"
  expect asserted(:quantified([], atom("p"))) == "$p"
}

test "a name is a variable only inside its quantifier, and only where it's a whole term" {
  expect asserted(parse("p(x) and (forall x, q. q and p(x)) and p(x)"))
    == "(and ($p $x) (forall ((?x $) (?q $)) (and $q ($p ?x))) ($p $x))"
}
