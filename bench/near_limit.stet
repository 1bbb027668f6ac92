// Makes one result whose size is near the default limit, so that slow/near_limit.sh can measure
// it. The argument names the case, and the output is the number of rows in the result's table.

import quantifiers { Rewrite, parse, prenex }

fn main() -> u8 {
  if Env.args() is [name] and rewrite_for("{name}") is some(rewrite) {
    Console.print("{rewrite.introduced.size}")
    return 0
  }

  Log.line("give the name of a case")
  2
}

fn rewrite_for(name: Str) -> Rewrite? {
  iffs = "q <-> ".repeat(11)
  match name {
    "prenex_rows" => prenex(parse("{iffs}forall {numbered("x", 4800)}. p"))
    else => none
  }
}

fn numbered(stem: Str, count: Int) -> Text { List.filled_by(count, at => "{stem}{at}").join(", ") }
