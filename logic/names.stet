// Hands out names that nothing else has, and keeps the table of them.

// A row in the table of names. `variable` and `sort` are those of the quantifier that it came from.
pub data Introduced { name: Text, variable: Text, sort: Text, role: Role }

// A name is either a variable's new one, or a function that stands for a there-exists. The function
// takes the listed for-all variables, by the names that they have in the result.
pub type Role = renamed | witness(List<Parameter>)

pub data Parameter { name: Text, sort: Text }

pub spec fn has_parameter(parameters: [Parameter], name: Text) -> Bool {
  any parameter in parameters { parameter.name == name }
}

pub type Supply {
  pub readonly avoided: Set<Text>,

  // A variable that has one of these names can't keep it.
  pub readonly barred: Set<Text>,

  pub readonly issued: Set<Text> = Set(),
  pub readonly introduced: List<Introduced> = [],

  // Searches resume from here, or the thousandth x would try a thousand names.
  last_suffix: Map<Text, Int> = Map(),
}
  claim every name in @issued { not @avoided.has(name) }
  claim every row in @introduced { @issued.has(row.name) }
  claim every name in @issued { lists(@introduced, name) }
  claim has_no_repeats(@introduced)

pub spec fn lists(table: [Introduced], name: Text) -> Bool {
  any row in table { row.name == name }
}

pub spec fn has_no_repeats(table: [Introduced]) -> Bool {
  every later in 0..table.size {
    every earlier in 0..later { table[earlier].name != table[later].name }
  }
}

// Says that a supply has done nothing but issue names since it was `earlier`.
pub spec fn Supply.follows(self, earlier: Supply) -> Bool {
  identical(@avoided, earlier.avoided)
    and identical(@barred, earlier.barred)
    and earlier.introduced.is_prefix_of(@introduced)
    and every name in earlier.issued { @issued.has(name) }
}

pub spec fn Supply.rows_since(self, earlier: Supply) -> [Introduced] {
  @introduced[min(earlier.introduced.size, @introduced.size)..]
}

pub fn Supply.new(take avoided: Set<Text>, take barred: Set<Text>) -> Supply {
  Supply { avoided, barred }
}

// Returns a name such as x_2 for a variable, or sk_x for its witness, and adds it to the table.
pub fn Supply.introduce(edit self, variable: Str, sort: Str, take role: Role) -> Text {
  claim @follows(old self) and @issued.has(result) and not (old @issued).has(result)
  claim @introduced
    == old @introduced + [Introduced { name: result, variable, sort, role: old role }]

  stem: Text = if role is :renamed { variable } else { "sk_{variable}" }
  var name = copy stem, suffix = @last_suffix.get(stem) else 1
  while @avoided.has(name) or @issued.has(name) {
    suffix += 1
    name = "{stem}_{suffix}"
  }

  @last_suffix[stem] = suffix
  @issued.add(name)
  @introduced.push(Introduced { name, variable, sort, role })
  name
}
