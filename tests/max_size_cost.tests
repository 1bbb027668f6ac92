// `TooBig` is cheap, however large the result would have been. Each of these would run out of
// time, memory or stack if the rewrite built what it was asked for.

import quantifiers {
  Binder, Domains, Formula, Quantifier, TooBig, atom, expand, expand_listed, parse, prenex,
  skolemize, skolemize_all,
}
import ./helpers/fixtures { comma_list, numbered, thousand_orders_and_people }
import ./helpers/model
import ./helpers/samples

test "two approvers for each of a thousand orders, out of a thousand people" {
  rule = parse("forall o: Order. exists a, b: Person. a != b and approves(a, o) and approves(b, o)")
  expect expand(rule, thousand_orders_and_people()) fails TooBig { max_size: 10_000_000 }
}

fn two_values() -> Domains { Map.of_pairs([("B", ["a", "b"])]) }

fn two_valued(count: Int, quantifier: Quantifier) -> List<Binder> {
  List.filled_by(count, at => Binder { quantifier, name: "x{at + 1}", sort: "B" })
}

test "a million variables that have two values each" {
  expect expand(
    :quantified(two_valued(1_000_000, :for_all), atom("p")),
    two_values(),
  ) fails TooBig { max_size: 10_000_000 }
}

test "the same variables give a result if their copies leave nothing" {
  prefix = two_valued(1_000_000, :for_all)
  expect "{expand(:quantified(prefix, parse("true")), two_values()).formula}" == "true"
}

// This tries each way to leave nothing, under a prefix that's far longer than the stack is deep.
test "no prefix is too long for an expansion that fits" {
  var domains = two_values()
  domains["One"] = ["a"]
  domains["None"] = []
  quantifier = each(Quantifier.all)
  (keyword, truth) = (quantifier.keyword, Formula.junction(quantifier.connective, []))
  body = parse(each("{truth}", "{keyword} r: None. p", "exists u: One. {keyword} v: B. {truth}"))
  var prefix = two_valued(1_000_000, quantifier)
  for at in 0..prefix.size by 1000 { prefix[at].sort = "One" }

  formula = Formula.quantified([Binder { quantifier, name: "t" }] + prefix, body)
  expect expand_listed(:negation(formula), domains, max_size: 3).formula
    == parse("not {keyword} t. {truth}")
}

// Each formula gets 2^100 copies, which is more than an Int can count. A truth value is swallowed
// by one kind of junction, but not by both.
test "an expansion is refused at once, whatever it copies" (seed: u64, max_size: Size) {
  for body in samples.formulas(seed, 10, 4) + samples.hollow_formulas(seed, 10, 4) {
    var nested = copy body
    for binder in two_valued(100, :for_all) { nested = :negation(:quantified([binder], nested)) }

    flat = Formula.quantified(two_valued(100, :exists) + two_valued(100, :for_all), body)
    for formula in [nested, flat] {
      expect expand_listed(formula, two_values(), max_size: max_size) fails TooBig { .. }
    }
  }
}

test "thirty iffs around one quantifier" {
  formula = parse("q <-> ".repeat(30) + "forall x. p(x)")
  expect prenex(formula) fails TooBig { max_size: 10_000_000 }
  expect skolemize(formula) fails TooBig { max_size: 10_000_000 }
}

test "iffs are refused at once, whatever they double" (seed: u64, max_size: Size) {
  var formula = Formula.quantified(two_valued(1, :exists), parse("true"))
  for at, side in samples.formulas(seed, 50, 3) + samples.hollow_formulas(seed, 50, 3) {
    formula = if ((seed >> (at % 64)) & 1) == 0 { :iff(side, formula) } else { :iff(formula, side) }
  }

  expect prenex(formula, max_size: max_size) fails TooBig { .. }
  expect skolemize(formula, max_size: max_size) fails TooBig { .. }
  expect skolemize_all([atom("p"), formula], max_size: max_size) fails TooBig { .. }
}

test "rules that would each fit are refused together" {
  rules = List.filled(10_000, parse("q <-> ".repeat(20) + "forall x. p(x)"))
  expect skolemize_all(rules) fails TooBig { max_size: 10_000_000 }
}

test "fifty thousand pairs of a for-all and a there-exists" {
  prefix = numbered("forall x#. exists y#.", 50_000).join(" ")
  expect skolemize(parse("{prefix} p({comma_list("x#, y#", 50_000)})")) fails TooBig {
    max_size: 10_000_000,
  }
}

// Each formula is small, but its witnesses would have 400 million arguments or more.
test "witnesses are refused before they're written, wherever their arguments come from" {
  (xs, ys) = (comma_list("x#", 20_000), comma_list("y#", 20_000))
  body = each(
    "exists y. p({xs}) and q({"y, ".repeat(20_000)}y)",
    "exists y. p({xs}) and {"q(f(y)) and ".repeat(20_000)}q(y)",
    "q or exists {ys}. p({xs}, {ys})",
    "exists z. p({xs}) and exists {ys}. p(z, {ys})",
    "exists z. p({xs}) and {"(q <-> ".repeat(6)}exists y. p(z, {"y, ".repeat(400)}y){")".repeat(6)}",
  )

  expect skolemize(parse("forall {xs}. {body}"), max_size: 1_000_000) fails TooBig { .. }
}

test "the witnesses of several rules count together" {
  xs = comma_list("x#", 700)
  rule = parse("forall {xs}. exists y. p({xs}, {"y, ".repeat(700)}y)")
  expect skolemize_all(List.filled(1000, rule), max_size: 2_000_000) fails TooBig { .. }
}

test "variables that bind nothing aren't doubled along with an iff" {
  iffs = "q <-> ".repeat(14)
  expect skolemize(parse("{iffs}forall {comma_list("u#", 100_000)}. p"))
    == skolemize(parse("{iffs}forall u. p"))
}

// The padding leaves nothing in the Skolem form, but it would have 16,384 copies on the way there.
test "what a Skolem form leaves out makes neither a result nor a refusal costly" {
  padding = each(
    "forall u. exists v. ",
    "(forall u. true) and ",
    "true and ",
    "not (exists u. false) and ",
    "(true -> forall u. true) and ",
  )

  (iffs, core) = ("q <-> ".repeat(14), each("p", "forall x. exists y. r(x, y)"))
  plain = skolemize(parse("{iffs}(forall u. true) and {core}"))
  padded = parse("{iffs}(forall u. true) and {padding.repeat(50_000)}{core}")
  size = model.size(plain.formula)
  expect skolemize(padded, max_size: size) == plain
  expect skolemize(padded, max_size: size - 1) fails TooBig { .. }
}
