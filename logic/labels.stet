// Pairs each rule with its label, by their places in the two lists.

// A rule has no label if its own is empty, or the list ends before it.
pub fn label_at(labels: [Text], at: Int) -> Text? {
  label = try labels.get(at)
  if label.is_empty() { none } else { label }
}

// Returns the label of each rule, if it has one.
pub fn labels_for(rule_count: Size, labels: [Text]) -> List<Text?> {
  List.filled_by(rule_count, at => label_at(labels, at))
}
