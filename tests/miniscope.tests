import quantifiers { Binder, Formula, miniscope, parse, prenex }
import ./helpers/model
import ./helpers/samples

fn pushed(text: Str) -> Text { "{miniscope(parse(text)).formula}" }

test "a for-all splits over and, and a there-exists over or" {
  expect pushed("forall x. p(x) and q(x)") == "(forall x. p(x)) and (forall x. q(x))"
  expect pushed("exists x. p(x) or q(x)") == "(exists x. p(x)) or (exists x. q(x))"
}

test "neither splits over the other connective, but leaves behind the parts that don't use it" {
  expect pushed("forall x. p(x) or q(x)") == "forall x. p(x) or q(x)"
  expect pushed("exists x. a and p(x) and b and q(x)") == "a and (exists x. p(x) and q(x)) and b"
  expect pushed("forall x. p(x) and a -> q(x)") == "(forall x. not p(x) or q(x)) or not a"
}

test "a quantifier passes one of its own kind, if that gains something" {
  expect pushed("forall x, y. r(x, y) or q(y)") == "forall y. (forall x. r(x, y)) or q(y)"
  expect pushed("forall x, y. r(x, y) or r(y, x)") == "forall x, y. r(x, y) or r(y, x)"
}

test "a quantifier never passes one of the other kind" {
  expect pushed("forall x. exists y. r(x, y) and q(y)") == "forall x. exists y. r(x, y) and q(y)"
}

test "a quantifier that binds nothing is dropped" {
  expect pushed("forall x. exists y, x. p(x)") == "exists x. p(x)"
}

test "quantifiers move within an iff, but not into one" {
  expect pushed("forall x. p(x) <-> exists y. a and q(y)")
    == "forall x. p(x) <-> a and (exists y. q(y))"
}

test "pushing in undoes pulling out" {
  text = "(forall x. exists y. r(x, y)) and (forall z. p(z) or (exists w. r(z, w)))"
  expect miniscope(prenex(parse(text)).formula).formula == parse(text)
}

test "the result is true in just the same worlds" (seed: u64) {
  for formula in samples.formulas(seed, 20, 4) {
    rewrite = miniscope(formula)
    expect rewrite.guarantee == :equivalent and model.is_table_right(rewrite, model.names(formula))
    for world in model.worlds(seed) {
      expect world.satisfies(rewrite.formula) == world.satisfies(formula)
    }
  }
}

// Says whether any law would move a binder further into what follows it.
fn can_move(binder: Binder, rest: [Binder], body: Formula) -> Bool {
  if not model.is_free(binder.name, :quantified(rest, body)) { return true }
  if rest.any(inner => inner.quantifier != binder.quantifier) { return false }

  match body {
    :junction(connective, parts) => {
      (connective == :all) == (binder.quantifier == :for_all)
        or parts.size == 1
        or parts.any(part => not model.is_free(binder.name, part))
    }
    :atom(_, _) | :negation(:atom(_, _)) | :iff(_, _) => false
    else => true
  }
}

test "no quantifier could go further, and no name is captured or set free" (seed: u64) {
  for sample in samples.formulas(seed, 10, 5) {
    // A prenex form gives the quantifiers the longest way to go.
    for formula in [sample, prenex(sample).formula] {
      result = miniscope(formula).formula
      for name in model.names(formula) {
        expect model.is_free(name, result) == model.is_free(name, formula)
      }

      for each in model.subformulas(result) {
        // A nested junction could hide a bystander.
        if each is :junction(outer, parts) {
          expect not parts.any(part => part is :junction(inner, _) and inner == outer)
        }

        :quantified(prefix, body) = each else continue
        for at, binder in prefix { expect not can_move(binder, prefix[at + 1..], body) }
      }
    }
  }
}
