// Reads a script as a solver would, and expects it to declare each sort and name once, and to use
// it only as declared. It calls none of the package's functions.

import quantifiers { Binder, Declaration, Formula, Term }

// Names are unescaped. A variable gets one that no sample has, so that it can't hide a constant.
pub data Reading {
  sorts: List<Text> = [],
  values: Map<Text, List<Text>> = Map(),
  declarations: List<Declaration> = [],
  rules: List<Formula> = [],

  // Each rule has the symbol that names it, just as it's written, or none.
  rule_names: List<Text?> = [],
}

type Expression = word(Text) | list(List<Expression>)

fn expression(line: Str) -> Expression {
  var open: List<List<Expression>> = [[]]
  spaced = line.replace("(", " ( ").replace(")", " ) ")
  for token in spaced.words() {
    if token == "(" {
      open.push([])
    } else {
      done: Expression = if token == ")" { :list(open.remove(open.size - 1)) } else { :word(token) }
      open[open.size - 1].push(done)
    }
  }

  [[whole]] = open else panic("a line isn't one expression")
  whole
}

fn name_after(mark: Str, word: Expression) -> Text {
  :word(text) = word else panic("expected a name")
  escaped = text.strip_prefix(mark) else panic("{text} doesn't begin with {mark}")
  expect escaped.bytes.all(byte => byte is 'a'..='z' | 'A'..='Z' | '0'..='9' | '_' | '%')
  escaped.percent_decode() else panic("{text} is badly escaped")
}

pub fn read(script: Str) -> Reading {
  with_core = script.strip_prefix("(set-option :produce-unsat-cores true)\n")
  commands: Str = if with_core is some(rest) {
    rest.strip_suffix("(get-unsat-core)\n") else panic("the core isn't asked for")
  } else {
    script
  }

  lines = commands.lines()
  expect commands.ends_with("\n(check-sat)\n") and lines[0] == "(set-logic ALL)"

  var reading = Reading {}
  for line in lines[1..lines.size - 1] {
    :list(command) = expression(line) else panic("expected a command")
    match command {
      [:word("declare-sort"), sort, :word("0")] => reading.add_sort(name_after("$", sort))
      [:word("declare-datatype"), sort, :list(constructors)] => {
        reading.add_datatype(name_after("$", sort), constructors)
      }
      [:word("declare-fun"), name, :list(arguments), gives] => {
        declared = name_after("$", name)
        expect reading.declaration(declared) is none
        reading.declarations.push(Declaration {
          name: declared,
          arguments: arguments.map(sort => reading.sort(sort)),
          kind: if gives == :word("Bool") { :predicate } else { :function(reading.sort(gives)) },
        })
      }
      [:word("assert"), :list([:word("!"), rule, :word(":named"), :word(name)])] => {
        reading.add_rule(rule, name)
      }
      [:word("assert"), rule] => reading.add_rule(rule, none)
      else => panic("unknown command: {line}")
    }
  }

  // Naming a rule declares a constant, so its symbol can't be anything else's.
  symbols = lines.filter(line => line.starts_with("(declare-")).flat_map(declared_in)
  named = reading.rule_names.filter_map(name => name.map(text => Expression.word(text)))
  expect Set.of(symbols + named).size == symbols.size + named.size
  expect named.is_empty() == (with_core is none)
  reading
}

// Lists the symbols that a line declares, other than sorts.
fn declared_in(line: Text) -> List<Expression> {
  match expression(line) {
    :list([:word("declare-fun"), name, ..]) => [name]
    :list([:word("declare-datatype"), _, :list(constructors)]) => constructors.map(head_of)
    else => []
  }
}

fn Reading.add_rule(edit self, rule: Expression, take name: Text?) {
  @rules.push(@formula(rule, []))
  @rule_names.push(name)
}

fn Reading.add_sort(edit self, sort: Str) {
  expect not @sorts.has(sort)
  @sorts.push(sort)
}

fn Reading.add_datatype(edit self, sort: Str, constructors: [Expression]) {
  expect not constructors.is_empty()
  @add_sort(sort)
  for constructor in constructors {
    :list([word]) = constructor else panic("expected a constructor with no fields")
    name = name_after("$", word)
    expect @declaration(name) is none
    @values.get_or_insert(sort, []).push(name)
  }
}

fn Reading.sort(self, word: Expression) -> Text {
  name = name_after("$", word)
  expect @sorts.has(name)
  name
}

fn Reading.declaration(self, name: Str) -> Declaration? {
  for sort, listed in @values {
    if listed.has(name) { return Declaration { name, kind: :function(sort) } }
  }

  @declarations.first_where(each => each.name == name)
}

fn Reading.formula(self, text: Expression, around: [Binder]) -> Formula {
  match text {
    :word("true") => :junction(:all, [])
    :word("false") => :junction(:any, [])
    :list([:word("not"), inner]) => :negation(@formula(inner, around))
    :list([:word("=>"), left, right]) => :implies(@formula(left, around), @formula(right, around))
    :list([:word("="), left, right]) if @is_term(left) => {
      (a, b) = (@term(left, around), @term(right, around))
      expect a.1 == b.1
      :atom("=", [a.0, b.0])
    }
    :list([:word("="), left, right]) => :iff(@formula(left, around), @formula(right, around))
    :list(items) if items is [:word("and") | :word("or"), _, _, ..] => :junction(
      if items[0] == :word("and") { :all } else { :any },
      items[1..].map(part => @formula(part, around)),
    )
    :list([:word(keyword), :list(declared), body]) if keyword is "forall" | "exists" => {
      prefix = declared.map(pair => @binder(keyword, pair))
      expect Set.of(prefix.map(binder => binder.name)).size == prefix.size > 0
      :quantified(prefix, @formula(body, around + prefix))
    }
    else => {
      (declaration, arguments) = @call(text, around)
      expect declaration.kind == :predicate
      :atom(declaration.name, arguments)
    }
  }
}

fn Reading.binder(self, keyword: Str, pair: Expression) -> Binder {
  :list([name, sort]) = pair else panic("expected a variable and its sort")
  Binder {
    quantifier: if keyword == "forall" { :for_all } else { :exists },
    name: "variable {name_after("?", name)}",
    sort: @sort(sort),
  }
}

fn head_of(text: Expression) -> Expression {
  if text is :list(items) { items[0] } else { text }
}

fn Reading.is_term(self, text: Expression) -> Bool {
  :word(head) = head_of(text) else return false
  head.starts_with("?")
    or (head.starts_with("$") and @declaration(name_after("$", :word(head)))?.kind != :predicate)
}

// Returns a term with its sort.
fn Reading.term(self, text: Expression, around: [Binder]) -> (Term, Text) {
  if text is :word(word) and word.starts_with("?") {
    name = "variable {name_after("?", text)}"
    binder = around.last_where(each => each.name == name) else panic("{word} isn't bound")
    return (Term { name }, binder.sort)
  }

  (declaration, arguments) = @call(text, around)
  :function(sort) = declaration.kind else panic("a predicate is used as a term")
  (Term { name: declaration.name, arguments }, sort)
}

fn Reading.call(self, text: Expression, around: [Binder]) -> (Declaration, List<Term>) {
  declaration = @declaration(name_after("$", head_of(text))) else panic("a name isn't declared")
  var arguments = List<(Term, Text)>()
  if text is :list(items) {
    expect items.size > 1
    arguments = items[1..].map(item => @term(item, around))
  }

  expect arguments.map(each => each.1) == declaration.arguments
  (declaration, arguments.map(each => each.0))
}
