import quantifiers {
  Binder, Connective, Domains, Formula, Quantifier, all_of, atom, expand, expand_listed, for_all,
  miniscope, parse, prenex, skolemize, skolemize_all, term,
}
import random
import ./helpers/fixtures { comma_list, numbered, thousand_orders_and_people }
import ./helpers/model

test "ten thousand rules that share their variables' names" {
  rules = List.filled(10_000, parse("forall x. exists y. r(x, y)"))
  pulled = prenex(all_of(rules))
  expect pulled.formula is :quantified(prefix, :junction(:all, parts))
    and prefix.size == 20_000
    and parts.size == 10_000
  expect pulled.introduced.size == 19_998
  once: Domains = Map.of_pairs([("Unit", ["only"])])
  expect expand_listed(for_all("u", "Unit", pulled.formula), once).formula == pulled.formula
  expect miniscope(all_of(rules)).formula == all_of(rules)
  expect "{skolemize_all(rules)[9999].formula}" == "forall x. r(x, sk_y_10000(x))"
}

test "a hundred thousand values make a flat junction" {
  domains: Domains = Map.of_pairs([("", numbered("v#", 100_000))])
  expanded = expand(parse("forall x. p(x) and q(x)"), domains).formula
  expect expanded is :junction(:all, parts) and parts.size == 200_000
}

test "twenty thousand variables that have one value each" {
  formula = parse("forall {comma_list("x#", 20_000)}. r(x0, x19999)")
  expect "{expand(formula, Map.of_pairs([("", ["a"])])).formula}" == "r(a, a)"
}

test "the same, with a variable that's kept after each" {
  formula = parse("forall {comma_list("x#: One, y#: Many", 20_000)}. r(x0, y19999)")
  expect expand_listed(formula, Map.of_pairs([("One", ["a"])])).formula
    == parse("forall {comma_list("y#: Many", 20_000)}. r(a, y19999)")
}

test "a formula that's nested as deep as text can be goes through each rewrite" {
  formula = parse("forall x. p(x) -> exists y. r(x, y) and ".repeat(249) + "true")
  expect prenex(formula).introduced.size == 2 * 248
  expect skolemize(formula).introduced.count(row => row.role is :witness(_)) == 249
  expect "{miniscope(formula).formula}".count("exists") == 249
  expect not "{expand(formula, Map.of_pairs([("", ["a"])])).formula}".contains("forall")
}

test "a chain of iffs with no quantifier inside isn't split" {
  formula = parse("forall x. " + "p(x) <-> ".repeat(500) + "q")
  expect prenex(formula).formula == formula and skolemize(formula).formula == formula
  expect miniscope(formula).formula == formula
}

test "an empty list spares the work of the lists before it" {
  var domains = thousand_orders_and_people()
  domains["Robot"] = []
  formula = parse("forall o: Order, a, b: Person, r: Robot. helps(r, a, b, o)")
  expect "{expand(formula, domains).formula}" == "true"
}

test "it spares the work of what's inside it, in every copy" {
  domains: Domains = Map.of_pairs([("Order", numbered("v#", 100_000)), ("Robot", [])])
  inside = "forall {comma_list("x#", 100_000)}: Order. p({comma_list("c#", 100_000)})"
  formula = parse("forall o: Order. q(o) and forall r: Robot. {inside}")
  expect expand(formula, domains).formula is :junction(:all, parts) and parts.size == 100_000
}

test "four thousand variables are pushed six hundred levels in" {
  listed = comma_list("x#", 4000)
  (opening, closing) = ("a and (b or ".repeat(300), ")".repeat(300))
  expect miniscope(parse("forall {listed}. {opening}p({listed}){closing}")).formula
    == parse("{opening}(forall {listed}. p({listed})){closing}")
}

// Buries a formula under 600 junctions, which a quantifier of this kind can get through. The seed
// picks its place in each, and which of them have a quantifier of their own that has to be passed.
fn buried(take core: Formula, quantifier: Quantifier, seed: u64) -> Formula {
  other: Connective = if quantifier == :for_all { :any } else { :all }
  var rng = random.new(seed), formula = core
  for _ in 0..300 {
    for connective in [quantifier.connective, other] {
      var parts = List.filled(1 + rng.below(2), atom("q", [term("w")]))
      parts.insert(rng.below(parts.size + 1), formula)
      formula = :junction(connective, parts)
    }

    if rng.below(2) == 0 {
      formula = :quantified([Binder { quantifier, name: "w" }], formula)
    }
  }

  formula
}

// This runs out of steps if the scope is walked again at each level.
test "a variable costs one walk, whatever route it takes in" {
  (quantifier, seed) = (each(Quantifier.all), u64(each(0..4)))
  prefix = List.filled_by(4000, at => Binder { quantifier, name: "x{at}" })
  core = atom("p", prefix.map(binder => term(binder.name)))
  expect miniscope(:quantified(prefix, buried(core, quantifier, seed))).formula
    == buried(:quantified(prefix, core), quantifier, seed)
}

test "thirty thousand rules about as many things that exist" {
  rules = numbered("(forall y. r(c#, y))", 30_000).join(" and ")
  rewrite = skolemize(parse("exists {comma_list("c#", 30_000)}. {rules}"))
  expect rewrite.formula is :junction(:all, parts)
    and "{parts[29_999]}" == "forall y_30000. r(sk_c29999, y_30000)"
}

// Lists the first argument of each `r`, in order.
fn subjects(formula: Formula) -> List<Text> {
  model.subformulas(formula).filter_map(each => {
    if each is :atom("r", [first, _]) { first.name } else { none }
  })
}

// Each rewrite replaces every x: prenex since a constant has its name, and the others since it's a
// there-exists over one value. This runs out of time if each prefix then pays for all of them.
test "a prefix costs no more for the variables that were replaced around it" {
  (count, inner) = (40_000, each("forall y: One", "exists y: One", "forall y: Two", "exists y"))
  listed = comma_list("x#", count)
  rules = numbered("({inner}. r(x#, y))", count).join(" and ")
  formula = parse("p({listed}) and exists {listed}: One. {rules}")
  expect subjects(prenex(formula).formula) == numbered("x#_2", count)
  expect subjects(skolemize(formula).formula) == numbered("sk_x#", count)

  domains: Domains = Map.of_pairs([("One", ["a"]), ("Two", ["b", "c"])])
  expect subjects(expand_listed(formula, domains).formula)
    == List.filled(if inner.ends_with("Two") { 2 * count } else { count }, "a")
}

test "four hundred nested quantifiers around ten thousand constants" {
  constants = comma_list("c#", 10_000)
  formula = parse("exists y. p(y) and ".repeat(400) + "q({constants})")
  expect skolemize(formula).formula is :junction(:all, parts)
    and parts[399..] == [parse("p(sk_y_400)"), parse("q({constants})")]
}

// This runs out of steps if any rewrite takes cubic time in the nesting and the number of names.
test "each rewrite carries many names out through many quantifiers" {
  core = parse("q({comma_list("c#", 10_000)})")
  level = "{each("forall", "exists")} y. p(y) {each("and", "or")} r(y, y) -> "
  formula = parse(level.repeat(400) + "{core}")
  one: Domains = Map.of_pairs([("", ["a"])])
  for rewrite in [prenex(formula), miniscope(formula), skolemize(formula), expand(formula, one)] {
    expect "{rewrite.formula}".count("{core}") == 1
  }
}
