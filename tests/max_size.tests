// A result is returned if its size is within max_size, and is refused if not.

import quantifiers {
  Domains, Formula, Rewrite, TooBig, UnlistedSort, expand, expand_listed, parse, prenex, skolemize,
  skolemize_all,
}
import ../logic/expansion { Listing }
import ../logic/normal { forecast }
import ../logic/witnesses { Skolemizer }
import ./helpers/fixtures { approval, thousand_orders_and_people }
import ./helpers/model
import ./helpers/samples

fn three_values() -> Domains { Map.of_pairs([("Order", ["o1"]), ("Person", ["ann", "bo"])]) }

test "a result of just the limit's size is returned" {
  rule = parse(approval)
  expect "{prenex(rule, max_size: 8).formula}"
    == "forall o: Order. exists a: Person. not large(o) or approves(a, o)"
  expect "{skolemize(rule, max_size: 8).formula}"
    == "forall o: Order. not large(o) or approves(sk_a(o), o)"
  for rewrite in [
    expand(rule, three_values(), max_size: 8),
    expand_listed(rule, three_values(), max_size: 8),
  ] {
    expect "{rewrite.formula}" == "large(o1) -> approves(ann, o1) or approves(bo, o1)"
  }
}

test "one that's any larger is refused" {
  rule = parse(approval)
  expect prenex(rule, max_size: 7) fails TooBig { max_size: 7 }
  expect skolemize(rule, max_size: 7) fails TooBig { max_size: 7 }
  expect expand(rule, three_values(), max_size: 7) fails TooBig { max_size: 7 }
  expect expand_listed(rule, three_values(), max_size: 7) fails TooBig { max_size: 7 }
}

test "the limit of skolemize_all is on its results together" {
  rules = [parse(approval), parse(approval)]
  expect skolemize_all(rules, max_size: 16) == skolemize_all(rules)
  expect skolemize_all(rules, max_size: 15) fails TooBig { max_size: 15 }
  expect skolemize_all([], max_size: 0).is_empty()
}

test "a formula that's over the limit is rewritten if its result fits" {
  formula = parse("not not forall x. exists y, z. p(x)")
  expect model.size(formula) == 7
  expect "{skolemize(formula, max_size: 3).formula}" == "forall x. p(x)"
  expect skolemize(formula, max_size: 2) fails TooBig { max_size: 2 }
}

test "a truth value counts only if it's in the result" {
  others = parse("forall x: Person. x != ann and true")
  expect "{expand(others, three_values(), max_size: 8).formula}" == "ann != ann and bo != ann"
  expect expand(others, three_values(), max_size: 7) fails TooBig { max_size: 7 }

  nobody = parse("forall x, y: Person. false")
  expect "{expand(nobody, three_values(), max_size: 4).formula}"
    == "false and false and false and false"
  expect expand(nobody, three_values(), max_size: 3) fails TooBig { max_size: 3 }
}

test "a formula with nothing to expand is measured as it stands" {
  formula = parse("true and true and forall t: Time. p")
  expect expand_listed(formula, three_values(), max_size: 4).formula == formula
  expect expand_listed(formula, three_values(), max_size: 3) fails TooBig { max_size: 3 }
}

test "the default limit allows a thousand orders and a thousand people" {
  expect expand(parse(approval), thousand_orders_and_people()).formula is :junction(:all, parts)
    and parts.size == 1000
    and parts.all(part => part is :implies(_, :junction(:any, people)) and people.size == 1000)
}

test "an empty list leaves a result that fits, and a missing one comes before any limit" {
  formula = parse("forall o: Order, a, b: Person, r: Robot. p(o, a, b, r)")
  var domains = thousand_orders_and_people()
  expect expand(formula, domains, max_size: 0) fails UnlistedSort { sort: "Robot" }

  domains["Robot"] = []
  expect "{expand(formula, domains, max_size: 1).formula}" == "true"
}

test "the refusal gives the limit" {
  expect "{TooBig { max_size: 10_000_000 }}"
    == "the result would be larger than max_size, which is 10000000"
}

// Expects a call to give the same results with a limit of their size as with none to speak of, and
// to be refused with any less.
fn check_limit(call: fn(Size) -> List<Rewrite> fails TooBig | UnlistedSort) {
  unlimited = call(Size.largest())
  size = unlimited.sum(rewrite => model.size(rewrite.formula))
  expect call(size) == unlimited
  for limit in [0, size / 2, size - 1] {
    expect call(limit) fails TooBig { max_size } and max_size == limit
  }
}

fn assorted(seed: u64) -> List<Formula> {
  samples.formulas(seed, 15, 5) + samples.hollow_formulas(seed, 15, 5) + samples.chains(seed, 6)
}

test "pulling out and Skolemizing refuse just the results that are too big" (seed: u64) {
  for rules in assorted(seed).chunks(3) {
    check_limit(limit => skolemize_all(rules, max_size: limit))
    for rule in rules {
      check_limit(limit => [prenex(rule, max_size: limit)])
      check_limit(limit => [skolemize(rule, max_size: limit)])
    }
  }
}

// A sort has up to three values, or no list at all.
type Count = Int where -1 <= it <= 3

fn domains_of(counts: [Count; 2]) -> Domains {
  var domains = Domains()
  for at, sort in samples.sorts {
    if counts[at] >= 0 { domains[sort] = copy samples.names[..counts[at]] }
  }

  domains
}

test "so do the expansions" (seed: u64, counts: [Count; 2]) {
  domains = domains_of(counts)
  for rule in assorted(seed) {
    check_limit(limit => [expand_listed(rule, domains, max_size: limit)])
    if domains.size == 2 {
      check_limit(limit => [expand(rule, domains, max_size: limit)])
    }
  }
}

// A count that's too low would pass the tests above, and only make a refusal costly.
test "the sizes that are worked out beforehand are exact" (seed: u64, counts: [Count; 2]) {
  domains = domains_of(counts)
  for rule in assorted(seed) {
    (expected, pulled) = (forecast(rule), prenex(rule).formula)
    expect expected.variables == model.binders(pulled).size
    expect expected.matrix.size() == model.size(pulled) - expected.variables

    var skolemizer = Skolemizer([rule], [], Size.largest())
    replaced = skolemizer.replace_exists(rule)
    expect skolemizer.allowance.spent == model.size(replaced)

    expanded = expand_listed(rule, domains)
    if expanded.guarantee == :equivalent_over_listed_values {
      expect Listing(domains).extent(rule).size() == model.size(expanded.formula)
    }
  }
}
