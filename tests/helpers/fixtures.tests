// The rule, the lists and the names that several files of tests start from.

import quantifiers { Domains }

pub const approval = "forall o: Order. large(o) -> exists a: Person. approves(a, o)"

// Returns `count` copies of a pattern, each with its own number, from 0 up, in place of every `#`.
pub fn numbered(pattern: Str, count: Int) -> List<Text> {
  List.filled_by(count, at => pattern.replace("#", "{at}"))
}

pub fn comma_list(pattern: Str, count: Int) -> Text { numbered(pattern, count).join(", ") }

pub fn thousand_orders_and_people() -> Domains {
  Map.of_pairs([("Order", numbered("o#", 1000)), ("Person", numbered("p#", 1000))])
}
