// Pushing in one long prefix that stands over many rules.

import quantifiers { Connective, Formula, miniscope, parse, prenex }

fn pulled_out_rules(count: Int, connective: Connective) -> Formula {
  rules = List.filled_by(count, at => {
    parse("forall o: Order. exists a: Person. kind_{at + 1}(o) -> approves(a, o)")
  })

  prenex(:junction(connective, rules)).formula
}

fn pushed_in_rule(number: Int) -> Text {
  suffix: Text = if number == 1 { "" } else { "_{number}" }
  (o, a) = ("o{suffix}", "a{suffix}")
  "forall {o}: Order. not kind_{number}({o}) or (exists {a}: Person. approves({a}, {o}))"
}

test "two rules that were pulled out are pushed back in" {
  (connective, keyword) = each((Connective.all, "and"), (Connective.any, "or"))
  rewrite = miniscope(pulled_out_rules(2, connective))
  expect rewrite.guarantee == :equivalent and rewrite.introduced.is_empty()
  expect "{rewrite.formula}"
    == "(forall o: Order. not kind_1(o) or (exists a: Person. approves(a, o))) {keyword} "
      + "(forall o_2: Order. not kind_2(o_2) or (exists a_2: Person. approves(a_2, o_2)))"
}

test "so are a hundred thousand" {
  connective: Connective = each(:all, :any)
  :junction(kind, parts) = miniscope(pulled_out_rules(100_000, connective)).formula
    else panic("the result isn't a junction")
  expect kind == connective and parts.size == 100_000
  for at, part in parts { expect "{part}" == pushed_in_rule(at + 1) }
}
