// What a script says of each predicate, function and constant, and why rules may have no script.

import ./printer { write_name }

// `arguments` has the sort of each. As elsewhere, "" is the sort of the variables that have none.
pub data Declaration { name: Text, arguments: List<Text> = [], kind: Kind }

// A function has its result's sort. A constant is a function that takes no arguments.
pub type Kind = predicate | function(Text)

// If rules are the cause, `rule` is the first that can't fit the earlier ones and what was given.
// It counts from 1, and `label` is that rule's, if it has one.
pub data ScriptError { name: Text, reason: Reason, rule: Int? = none, label: Text? = none }

pub type Reason =
  // Both are in words, as in "a predicate of (Order)". If a rule is blamed, the second is its use.
  | two_declarations(Text, Text)
  // The name is a value in the lists of both these sorts.
  | two_lists(Text, Text)
  // The name is the witness of two rows.
  | two_rows
  // The name is a sort that a variable or a declaration has, and no values are listed for it.
  | empty_list
  // The name is both the witness of a row and a listed value.
  | listed_witness

pub ScriptError is Shown {
  fn text(self) -> Text {
    name = quoted(@name)
    match @reason {
      :two_declarations(first, second) => {
        label: Text = if @label is some(text) { " ({text})" } else { "" }
        source = if @rule is some(rule) { "rule {rule}{label} uses it" } else { "it's also given" }
        "{name} needs two different declarations: it's {first}, but {source} as {second}"
      }
      :two_lists(first, second) =>
        "{name} is listed under both {quoted(first)} and {quoted(second)}"
      :two_rows => "two rows have the witness {name}, as they may after separate calls of skolemize"
      :empty_list => "the list for the sort {name} is empty, and SMT-LIB has no empty sort"
      :listed_witness => "{name} is both a witness and a listed value, "
        + "but you can reserve your values when you Skolemize"
    }
  }
}

pub fn sort_in_words(sort: Str) -> Text {
  if sort.is_empty() { "no sort" } else { quoted(sort) }
}

fn quoted(name: Str) -> Text {
  var out = ""
  write_name(edit out, name)
  out
}
