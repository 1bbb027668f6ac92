// Pairs each rule with its label, and names its assertion after that.
//
// To a solver, naming an assertion declares a constant. So the name can't be that of a predicate,
// a function, a constant, a value or another assertion, though sorts and variables are kept apart.

import ./declarations { Declaration, ScriptError }
import ./expansion { Domains }

// If the label alone is taken, the rule's `number` is added to it. That counts from 1.
pub data AssertionName { label: Text, number: Int? = none }

// A rule has no label if its own is empty, or the list ends before it.
fn label_at(labels: [Text], at: Int) -> Text? {
  label = try labels.get(at)
  if label.is_empty() { none } else { label }
}

// Adds the label of the rule that a refusal blames, if there's such a rule and it has one.
pub fn with_label(take error: ScriptError, labels: [Text]) -> ScriptError {
  if error.rule is some(number) { error.label = label_at(labels, number - 1) }
  error
}

// Returns the name of each rule's assertion, or none if the rule has no label.
pub fn assertion_names(
  rule_count: Size,
  labels: [Text],
  declarations: [Declaration],
  domains: Domains,
) -> List<AssertionName?> {
  var names = List<AssertionName?>()
  var taken = if labels.is_empty() { Set<Text>() } else { declared_names(declarations, domains) }
  for at in 0..rule_count {
    if label_at(labels, at) is some(label) {
      names.push(AssertionName { label, number: if taken.has(label) { at + 1 } else { none } })
      taken.add(label)
    } else {
      names.push(none)
    }
  }

  names
}

// A script declares each listed value, even one that no rule uses.
fn declared_names(declarations: [Declaration], domains: Domains) -> Set<Text> {
  var declared = Set.of(declarations.map(each => each.name))
  for _, listed in domains { declared.extend(listed) }
  declared
}
