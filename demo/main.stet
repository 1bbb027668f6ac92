// Shows each rewrite of a rule about orders, or of the formula that's given as an argument, and
// then its Skolem form as a script for a solver.

import quantifiers { Domains, Formula, Introduced, Rewrite, TooBig }

const sample = "forall o: Order. exists a: Person. large(o) -> approves(a, o) and not placed(a, o)"

fn main() -> u8 {
  match Env.args() {
    [] => Console.print(report(sample))
    [argument] => Console.print(report("{argument}"))
    else => {
      Log.line("give one formula, in quotes")
      return 2
    }
  }

  0
}

fn report(text: Str) -> Text {
  rule = quantifiers.parse(text)
  domains: Domains = Map.of_pairs([("Order", ["o1", "o2"]), ("Person", ["ann", "bo"])])
  sections: List<Text> = [
    "The rule\n  {rule}",
    describe("Pulled out", () => quantifiers.prenex(rule)),
    describe("Pushed in", () => quantifiers.miniscope(rule)),
    describe("With witnesses", () => quantifiers.skolemize(rule)),
    describe("Over two orders and two people", () => quantifiers.expand_listed(rule, domains)),
    describe_script(rule),
  ]

  sections.join("\n\n")
}

fn describe(title: Str, attempt: fn() -> Rewrite fails TooBig) -> Text {
  rewrite = attempt() catch refusal { return "{title} (refused)\n  {refusal}" }
  var text = "{title} ({rewrite.guarantee.name.replace("_", " ")})\n  {rewrite.formula}"
  for row in rewrite.introduced { text.add("\n  where {explain(row)}") }
  text
}

// The script isn't indented, so that it can be copied as it is.
fn describe_script(rule: Formula) -> Text {
  title = "With witnesses, as a script"
  script = {
    rewrite = quantifiers.skolemize(rule)
    quantifiers.smt_script([rewrite.formula], rewrite.introduced)
  } catch refusal {
    return "{title} (refused)\n  {refusal}"
  }

  "{title}\n{script.text.trim_end()}"
}

fn explain(row: Introduced) -> Text {
  match row.role {
    :renamed => "{row.name} is a new name for {row.variable}"
    :witness([]) => "{row.name} is a constant that stands for {row.variable}"
    :witness(parameters) => {
      "{row.name} picks {row.variable}, given {parameters.map(each => each.name).join(", ")}"
    }
  }
}
