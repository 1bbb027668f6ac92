import quantifiers { Binder, Formula, ScriptError, expand, parse, smt_script }
import ./helpers/fixtures { approval, thousand_orders_and_people }

fn chain(count: Int) -> List<Formula> {
  List.filled_by(count, at => parse("c{at + 1} = c{at + 2}"))
}

test "a sort is carried along a hundred thousand equations, whatever their order" {
  var rules = chain(100_000)
  rules.push(parse("forall x: Person. x = c100001"))
  match each(0..3) {
    0 => {}
    1 => rules.reverse()
    else => rules = List.filled_by(rules.size, at => copy rules[at * 7919 % rules.size])
  }

  declarations = smt_script(rules).declarations
  expect declarations.size == 100_001 and declarations.all(each => each.kind == :function("Person"))
}

test "the last of them is blamed for a conflict between their ends" {
  ends = [parse("forall x: Person. x = c1"), parse("forall x: Order. x = c100001")]
  expect smt_script(ends + chain(100_000)) fails ScriptError { name: "=", rule: 100_002, .. }
}

test "an expansion over a thousand orders and a thousand people is seven lines" {
  set_time_limit(120s)
  domains = thousand_orders_and_people()
  text = smt_script([expand(parse(approval), domains).formula], [], domains).text
  expect text.count("\n") == 7 and text.count("($approves ") == 1_000_000
}

test "a hundred thousand variables in a row, whether or not they share a list" {
  (kinds, names) = each((1, 100_000), (2, 100_000), (1, 1))
  prefix = List.filled_by(100_000, at => {
    Binder { quantifier: if at % kinds == 0 { :for_all } else { :exists }, name: "x{at % names}" }
  })

  text = smt_script([:quantified(prefix, parse("p(x0)"))]).text
  lists = if kinds == 1 and names > 1 { 1 } else { 100_000 }
  expect text.ends_with(" ($p ?x0){")".repeat(lists)})\n(check-sat)\n")
}

test "a formula that's nested as deep as text can be has a script" {
  deep = "f(".repeat(990) + "x" + ")".repeat(990)
  formula = parse("forall x. p(x) -> exists y. r(x, y) and ".repeat(249) + "p({deep})")
  expect smt_script([formula]).declarations.map(each => each.name) == ["f", "p", "r"]
}

fn facts(count: Int) -> List<Formula> { List.filled_by(count, at => parse("p(c{at + 1})")) }

test "a hundred thousand rules have their labels, whether these are free, taken or all alike" {
  (labels, last) = match each(0..3) {
    0 => (List.filled_by(100_000, at => "r{at + 1}"), "r100000")
    1 => (List.filled_by(100_000, at => "c{at + 1}"), "c100000.100000")
    else => (List<Text>.filled(100_000, "r"), "r.100000")
  }

  text = smt_script(facts(100_000), labels: labels).text
  expect text.count(" :named ") == 100_000
  expect text.ends_with(
    "\n(assert (! ($p $c100000) :named ${last}))\n(check-sat)\n(get-unsat-core)\n"
  )
}
