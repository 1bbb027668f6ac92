// Times each rewrite, and the writing of a script, on large formulas. The argument is the number of
// rules.

import quantifiers { Domains, any_of, parse }

fn main() -> u8 {
  if Env.args() is [argument] and argument.to_int() is some(count) and count >= 20 {
    time_rewrites(count)
    return 0
  }

  Log.line("give the number of rules, which is at least 20")
  2
}

fn time_rewrites(count: Int) {
  text = List.filled_by(count, at => rule(at)).join(" and ")
  rules = timed("parse", () => parse(text))
  _ = timed("prenex", () => quantifiers.prenex(rules).formula)
  _ = timed("miniscope", () => quantifiers.miniscope(rules).formula)
  _ = timed("skolemize", () => quantifiers.skolemize(rules).formula)
  people: Domains = Map.of_pairs([("Person", ["ann", "bo"])])
  _ = timed("expand_listed", () => quantifiers.expand_listed(rules, people).formula)

  values = List.filled_by(count.isqrt() * 3, at => "v{at}")
  domains: Domains = Map.of_pairs([("Order", values), ("Person", values)])
  expanded = timed("expand", () => quantifiers.expand(parse(rule(0)), domains).formula)

  separate = List.filled_by(count, at => parse(rule(at)))
  _ = timed("smt_script", () => quantifiers.smt_script(separate).text)
  labels = List.filled_by(count, at => "r{at + 1}")
  _ = timed("smt_script with labels", () => quantifiers.smt_script(separate, labels: labels).text)
  _ = timed("smt_script of the expansion", () => quantifiers.smt_script([expanded]).text)

  for (keyword, joined) in [("and", rules), ("or", any_of(separate))] {
    pulled = quantifiers.prenex(joined).formula
    _ = timed("miniscope of a prenex {keyword}", () => quantifiers.miniscope(pulled).formula)
  }
}

fn rule(number: Int) -> Text {
  "(forall o: Order. exists a: Person. kind_{number}(o) -> approves(a, o) and not placed(a, o))"
}

fn timed<T: Shown + Owned, E>(title: Str, work: fn() -> T fails E) -> T fails E {
  start = Clock.monotonic()
  made = work()
  elapsed = Clock.monotonic() - start
  Console.print("{title}: {elapsed.ms()} ms, {"{made}".size.with_commas()} bytes as text")
  made
}
