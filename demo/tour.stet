// A tour of the package's calls. It prints tour.txt, which test/as_dependency.sh checks.

import quantifiers

fn main() {
  rule = quantifiers.parse("forall o: Order. large(o) -> exists a: Person. approves(a, o)")

  // Pull the quantifiers to the front.
  Console.print("{quantifiers.prenex(rule).formula}")

  // Replace the there-exists with a witness, and read its row in the table.
  rewrite = quantifiers.skolemize(rule)
  Console.print("{rewrite.formula} is {rewrite.guarantee}")
  for row in rewrite.introduced { Console.print("{row.name} picks a {row.sort}") }

  // Write that as a script.
  script = quantifiers.smt_script([rewrite.formula], rewrite.introduced)
  Console.print(script.text.trim_end())

  // Label some rules, so that a solver can say which of them conflict.
  rules = ["open", "open -> paid", "not paid"].map(text => quantifiers.parse(text))
  Console.print(quantifiers.smt_script(rules, labels: ["", "must_pay", "in debt"]).text.trim_end())

  // Rules that disagree about sorts get no script.
  swapped = quantifiers.parse("forall o: Order, p: Person. approves(o, p)")
  _ = quantifiers.smt_script([rule, swapped]) catch quantifiers.ScriptError(refusal) {
    Console.print("{refusal}")
  }

  // Spell the rule out over listed values.
  domains: quantifiers.Domains = Map.of_pairs([("Order", ["o1"]), ("Person", ["ann", "bo"])])
  Console.print("{quantifiers.expand(rule, domains).formula}")

  // A result that's over the limit is refused.
  _ = quantifiers.expand(rule, domains, max_size: 7) catch quantifiers.TooBig(refusal) {
    Console.print("{refusal}")
  }
}
