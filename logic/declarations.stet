// What a script says of each predicate, function and constant, and why rules may have no script.

import ./printer { write_name }

// `arguments` has the sort of each. As elsewhere, "" is the sort of the variables that have none.
pub data Declaration { name: Text, arguments: List<Text> = [], kind: Kind }

// A function has its result's sort. A constant is a function that takes no arguments.
pub type Kind = predicate | function(Text)

// If rules are the cause, `rule` is the first that can't fit the earlier ones and what was given.
// It counts from 1.
pub data ScriptError { name: Text, reason: Reason, rule: Int? = none }

pub type Reason =
  // It has both in words, as in "a predicate of (Order)". The second is the rule's, if there is
  // one.
  | two_declarations(Text, Text)
  // The name is the witness of two rows.
  | two_rows

pub ScriptError is Shown {
  fn text(self) -> Text {
    name = quoted(@name)
    match @reason {
      :two_declarations(first, second) => {
        source = if @rule is some(rule) { "rule {rule} uses it" } else { "it's also given" }
        "{name} needs two different declarations: it's {first}, but {source} as {second}"
      }
      :two_rows => "two rows have the witness {name}, as they may after separate calls of skolemize"
    }
  }
}

pub fn sort_in_words(sort: Str) -> Text {
  if sort.is_empty() { "no sort" } else { quoted(sort) }
}

fn quoted(name: Str) -> Text {
  var out = ""
  write_name(edit out, name)
  out
}
