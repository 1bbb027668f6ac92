// Hands out names that nothing else has, and keeps the table of them.

// A row in the table of names. `variable` and `sort` are those of the quantifier that it came from.
pub data Introduced { name: Text, variable: Text, sort: Text, role: Role }

// A name is either a variable's new one, or a function that stands for a there-exists. The function
// takes the listed for-all variables, by the names that they have in the result.
pub type Role = renamed | witness(List<Parameter>)

pub data Parameter { name: Text, sort: Text }

pub type Supply {
  pub readonly taken: Set<Text>,
  pub readonly introduced: List<Introduced> = [],

  // Searches resume from here, or the thousandth x would try a thousand names.
  last_suffix: Map<Text, Int> = Map(),
}

pub fn Supply.new(take taken: Set<Text>) -> Supply { Supply { taken } }

// Returns a name such as x_2 for a variable, or sk_x for its witness, and adds it to the table.
pub fn Supply.introduce(edit self, variable: Str, sort: Str, take role: Role) -> Text {
  claim not (old @taken).has(result) and @taken.has(result)
  claim every name in old @taken { @taken.has(name) }
  claim @introduced
    == old @introduced + [Introduced { name: result, variable, sort, role: old role }]

  stem: Text = if role is :renamed { variable } else { "sk_{variable}" }
  var name = copy stem, suffix = @last_suffix.get(stem) else 1
  while @taken.has(name) {
    suffix += 1
    name = "{stem}_{suffix}"
  }

  @last_suffix[stem] = suffix
  @taken.add(name)
  @introduced.push(Introduced { name, variable, sort, role })
  name
}

// Returns the table so far, and starts an empty one. Its names stay taken.
pub fn Supply.take_table(edit self) -> List<Introduced> { replace(edit @introduced, []) }
