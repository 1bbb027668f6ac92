import quantifiers { parse }
import ../logic/normal { Iffs, normalize }
import ./helpers/model
import ./helpers/samples

fn normalized(text: Str, iffs: Iffs) -> Text { "{normalize(parse(text), iffs)}" }

test "a negation flips the quantifiers and connectives that it passes" {
  expect normalized("not forall x. exists y. p(x) -> q(y) or not r", :keep)
    == "exists x. forall y. p(x) and not q(y) and r"
}

test "an iff is split only on request, and only if it holds a quantifier" {
  expect normalized("not (a <-> b)", :split) == "a <-> not b"
  expect normalized("a <-> forall x. p(x)", :keep) == "a <-> (forall x. p(x))"
  expect normalized("a <-> forall x. p(x)", :split)
    == "(not a or (forall x. p(x))) and (a or (exists x. not p(x)))"
}

test "the normal form means the same, and negates only atoms" (seed: u64, iffs: Iffs) {
  for formula in samples.formulas(seed, 20, 4) {
    normal = normalize(formula, iffs)
    for world in model.worlds(seed) { expect world.satisfies(normal) == world.satisfies(formula) }
    for each in model.subformulas(normal) {
      expect each is not :implies(_, _)
      if each is :negation(inner) { expect inner is :atom(_, _) }
      if iffs == :split and each is :iff(_, _) { expect model.binders(each).is_empty() }
    }
  }
}
