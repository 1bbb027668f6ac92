// Pairs each rule with its label, and names its assertion after that.
//
// To a solver, naming an assertion declares a constant. So the name can't be that of a predicate,
// a function, a constant, a value or another assertion, though sorts and variables are kept apart.

import ./declarations { Declaration, ScriptError }
import ./meaning { is_value }
import ./sort_meaning { declares }
import ./syntax { Domains }

// If the label alone is taken, the rule's `number` is added to it. That counts from 1.
pub data AssertionName { label: Text, number: Int? = none }

// Says that the rule with this number, which counts from 1, has this label.
pub spec fn is_label_of(label: Text, number: Int, labels: [Text]) -> Bool {
  1 <= number <= labels.size and labels[number - 1] == label and label != ""
}

// Says that a refusal has the label of the rule that it blames, and no other.
pub spec fn has_right_label(error: ScriptError, labels: [Text]) -> Bool {
  every label: Text {
    (error.label == label) == (error.rule is some(number) and is_label_of(label, number, labels))
  }
}

spec fn is_declared(name: Text, declarations: [Declaration], domains: Domains) -> Bool {
  declares(declarations, name) or is_value(name, domains)
}

// A rule has no label if its own is empty, or the list ends before it.
fn label_at(labels: [Text], at: Int) -> Text? {
  label = try labels.get(at)
  if label.is_empty() { none } else { label }
}

// Adds the label of the rule that a refusal blames, if there's such a rule and it has one.
pub fn with_label(take error: ScriptError, labels: [Text]) -> ScriptError {
  claim has_right_label(result, labels)
  claim result == ScriptError { ..old error, label: result.label }

  error.label = if error.rule is some(number) { label_at(labels, number - 1) } else { none }
  error
}

// Returns the name of each rule's assertion, or none if the rule has no label.
pub fn assertion_names(
  rule_count: Size,
  labels: [Text],
  declarations: [Declaration],
  domains: Domains,
) -> List<AssertionName?> {
  claim result.size == rule_count
  claim every at, name in result {
    every label: Text { (name?.label == label) == is_label_of(label, at + 1, labels) }
  }

  // A label gets a number only if it needs one.
  claim every at, entry in result {
    if entry is some(name) {
      name.number
        == if is_declared(name.label, declarations, domains) or labels[..at].has(name.label) {
          at + 1
        } else {
          none
        }
    }
  }

  // Nothing is declared twice.
  claim every entry in result {
    if entry is some(name) and name.number is none {
      not is_declared(name.label, declarations, domains)
    }
  }

  claim every later in 0..result.size {
    every earlier in 0..later { result[later] is none or result[earlier] != result[later] }
  }

  var names = List<AssertionName?>()

  // A call without labels shouldn't pay for collecting the names.
  var taken = if labels.is_empty() { Set<Text>() } else { declared_names(declarations, domains) }
  for at in 0..rule_count {
    invariant every label in labels {
      label == ""
        or taken.has(label)
          == (is_declared(label, declarations, domains) or labels.first_items(at).has(label))
    }

    if label_at(labels, at) is some(label) {
      names.push(AssertionName { label, number: if taken.has(label) { at + 1 } else { none } })
      taken.add(label)
    } else {
      names.push(none)
    }
  }

  names
}

// A script declares each listed value, even one that no rule uses.
fn declared_names(declarations: [Declaration], domains: Domains) -> Set<Text> {
  claim every name: Text { result.has(name) == is_declared(name, declarations, domains) }

  var declared = Set.of(declarations.map(each => each.name))
  for _, listed in domains { declared.extend(listed) }
  declared
}
