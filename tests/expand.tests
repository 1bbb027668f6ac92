import quantifiers {
  Binder, Domains, Formula, Introduced, Quantifier, Rewrite, UnlistedSort, expand, expand_listed,
  parse,
}
import ./helpers/model { World }
import ./helpers/samples

fn office() -> Domains {
  Map.of_pairs([("Order", ["o1", "o2"]), ("Person", ["ann", "Bo Li"]), ("Robot", [])])
}

fn expanded(text: Str) -> Text { "{expand_listed(parse(text), office()).formula}" }

test "a for-all becomes and, and a there-exists becomes or" {
  rewrite = expand(parse("forall o: Order. exists a: Person. ok(a, o)"), office())
  expect "{rewrite.formula}"
    == `(ok(ann, o1) or ok("Bo Li", o1)) and (ok(ann, o2) or ok("Bo Li", o2))`
  expect rewrite.guarantee == :equivalent_over_listed_values and rewrite.introduced.is_empty()
}

test "the rest of the formula keeps its shape" {
  expect expanded("a <-> not forall o: Order. p(o) -> q(f(o))")
    == "a <-> not ((p(o1) -> q(f(o1))) and (p(o2) -> q(f(o2))))"
}

test "values keep their order and their repeats, and nothing is simplified" {
  twice: Domains = Map.of_pairs([("", ["bo", "ann", "bo"])])
  expect "{expand(parse("exists x. x = bo"), twice).formula}" == "bo = bo or ann = bo or bo = bo"
  expect expanded("exists o: Order. forall r: Robot. p(o, r)") == "true or true"
}

test "over one value, a variable just becomes it, and still shadows or is shadowed" {
  one: Domains = Map.of_pairs([("One", ["a"]), ("Two", ["b", "c"])])
  formula = parse("forall x: One, a: T, y: One, y: T, z: Two, x: T, w: One. r(x, y, z, w, a)")
  expect "{expand_listed(formula, one).formula}"
    == "forall a_2: T, y: T. (forall x: T. r(x, y, b, a, a_2)) and (forall x: T. r(x, y, c, a, a_2))"
}

test "over no values, a for-all is true and a there-exists is false" {
  expect expanded("forall r: Robot. p(r)") == "true"
  expect expanded("exists r: Robot. true") == "false"
}

test "a sort with no list is refused, unless the caller asks to keep it" {
  formula = parse("forall o: Order. exists t: Time. due(o, t)")
  expect expand(formula, office()) fails UnlistedSort { sort: "Time" }
  expect expand(parse("not exists x. p(x)"), office()) fails UnlistedSort { sort: "" }
  expect "{expand_listed(formula, office()).formula}"
    == "(exists t: Time. due(o1, t)) and (exists t: Time. due(o2, t))"
}

test "a sort with no list is refused even under an empty list, where it would leave nothing" {
  formula = parse("forall y: U. exists x: T. p(x, y)")
  domains: Domains = Map.of_pairs([("U", [])])
  expect expand(formula, domains) fails UnlistedSort { sort: "T" }
  expect expand_listed(formula, domains)
    == Rewrite { formula: parse("true"), guarantee: :equivalent_over_listed_values, introduced: [] }
}

test "the refusal names the sort" {
  expect "{UnlistedSort { sort: "Time" }}" == "no values are listed for the sort Time"
  expect "{UnlistedSort { sort: "" }}"
    == `no values are listed under "", for the variables with no sort`
}

test "with nothing to expand, the result is equivalent outright" {
  formula = parse("forall o1: Time. p(o1)")
  expect expand_listed(formula, office())
    == Rewrite { formula, guarantee: :equivalent, introduced: [] }
}

test "a quantifier that's kept doesn't capture a value from further out" {
  formula = parse("forall o: Order. exists o1. r(o, o1)")
  rewrite = expand_listed(formula, office(), reserved: ["o1_2"])
  expect "{rewrite.formula}" == "(exists o1_3. r(o1, o1_3)) and (exists o1_4. r(o2, o1_4))"
  expect rewrite.introduced
    == ["o1_3", "o1_4"].map(name => Introduced { name, variable: "o1", sort: "", role: :renamed })
}

test "nor one from further in" {
  expect expanded("exists o1. forall o: Order. r(o, o1)")
    == "exists o1_2. r(o1, o1_2) and r(o2, o1_2)"
}

test "a value isn't mistaken for a variable of the same name" {
  expect expanded("forall o2, o1: Order. r(o2, o1)")
    == "r(o1, o1) and r(o1, o2) and r(o2, o1) and r(o2, o2)"
}

// Names the elements of some sorts, with the very names that the samples use for variables.
fn with_listed_values(world: World, sorts: [Text]) -> (World, Domains) {
  var named = copy world, domains = Domains()
  for sort in sorts {
    edit values = domains.get_or_insert(sort, [])
    for element in world.domain(sort) {
      name = samples.names[(Int(world.seed % 5) + named.constants.size) % samples.names.size]
      named.constants[name] = element
      values.push(name)
    }
  }

  (named, domains)
}

test "an expansion is true in just the same worlds, even with an empty sort" (seed: u64) {
  worlds = model.worlds(seed) + [World { seed, plain_size: 2, sorted_size: 0 }]
  listings: List<List<Text>> = [["S"], [""], ["", "S"]]
  for formula in samples.formulas(seed, 8, 4) {
    for plain in worlds {
      for sorts in listings {
        (world, domains) = with_listed_values(plain, sorts)
        rewrite = expand_listed(formula, domains)
        expect world.satisfies(rewrite.formula) == world.satisfies(formula)
        expect not model.binders(rewrite.formula).any(binder => sorts.has(binder.sort))
        expect model.is_table_right(
          rewrite,
          model.names(formula).union(Set.of(world.constants.keys())),
        )
        expect model.are_rows_traceable(rewrite, formula)
        if rewrite.guarantee == :equivalent {
          expect plain.satisfies(rewrite.formula) == plain.satisfies(formula)
        }
      }
    }
  }
}

// Puts a quantifier around a formula for each bit of `layout`. Where the bit is set, a junction
// keeps the quantifier out of the prefix that follows it.
fn under_64(quantifier: Quantifier, layout: u64, take body: Formula) -> Formula {
  var formula = body, prefix = List<Binder>()
  for at in 0..64 {
    prefix.push(Binder { quantifier, name: samples.names[at % samples.names.size] })
    if ((layout >> at) & 1) == 1 {
      formula = :junction(quantifier.connective, [:quantified(replace(edit prefix, []), formula)])
    }
  }

  :quantified(prefix, formula)
}

// This could never finish if it went through all 2^64 combinations.
test "copies that leave nothing in the result take no time" (seed: u64, layout: u64) {
  (world, domains) = with_listed_values(World { seed, plain_size: 2, sorted_size: 0 }, ["", "S"])
  for body in samples.formulas(seed, 20, 4) {
    once = expand(body, domains).formula
    if once is not :junction(_, []) { continue }

    quantifier: Quantifier = if world.satisfies(body) { :for_all } else { :exists }
    expect expand(under_64(quantifier, layout, body), domains).formula == once
  }
}
