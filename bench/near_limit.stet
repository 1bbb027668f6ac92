// Makes one result whose size is near the default limit, so that slow/near_limit.sh can measure
// it. The argument names the case, and the output is the number of rows in the result's table.

import quantifiers { Domains, Rewrite, expand, expand_listed, parse, prenex, skolemize }

fn main() -> u8 {
  if Env.args() is [name] and rewrite_for("{name}") is some(rewrite) {
    Console.print("{rewrite.introduced.size}")
    return 0
  }

  Log.line("give the name of a case")
  2
}

fn rewrite_for(name: Str) -> Rewrite? {
  iffs = "q <-> ".repeat(11)
  (xs, ys, more_xs) = (numbered("x", 3100), numbered("y", 3100), numbered("x", 4800))
  orders: Domains = Map.of_pairs([("Order", List.filled_by(3100, at => "v{at}"))])
  match name {
    "expand_atoms" => expand(parse("forall a, b: Order. p"), orders)
    "prenex_atoms" => prenex(parse("{iffs}forall x. {"p and ".repeat(3200)}p"))
    "skolemize_arguments" =>
      skolemize(parse("forall {xs}: Order. exists {ys}: Person. p({xs}, {ys})"))
    "expand_listed_rows" =>
      expand_listed(parse("forall o: Order, {numbered("v", 3100)}: Person. p"), orders)
    "skolemize_rows" => skolemize(parse("{iffs}exists {xs}: Person. p({xs})"))
    "prenex_rows" => prenex(parse("{iffs}forall {more_xs}. p"))
    "prenex_rows_with_sorts" => prenex(parse("{iffs}forall {more_xs}: Person. p"))
    else => none
  }
}

fn numbered(stem: Str, count: Int) -> Text { List.filled_by(count, at => "{stem}{at}").join(", ") }
