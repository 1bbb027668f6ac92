// Reads formulas from text. README.md gives the grammar.

import scan { ParseError, Scanner }
import ./printer { is_keyword, name_bytes }
import ./syntax { Binder, Formula, Quantifier, Term, equality, quantify }

// Reading is recursive, so a limit keeps hostile text from overflowing the stack.
data Nesting { limit: Size, depth: Size = 0 }

fn Nesting.room(self) -> Int { max(@limit - @depth, 0) }

fn Nesting.deeper(self, input: Scanner) -> Nesting {
  if @depth >= @limit {
    fail input.error("over max_nesting: nested more than {@limit} levels deep")
  }

  Nesting { limit: @limit, depth: @depth + 1 }
}

// How tightly an operator holds its operands, loosest first.
type Level = iff | implies | any | all | unary

pub fn parse(text: Str, max_nesting: Size) -> Formula fails ParseError {
  claim terminates

  var input = scan.new(text)
  formula = read_formula(edit input, :iff, Nesting { limit: max_nesting })
  skip_to_token(edit input)
  input.expect_end()
  formula
}

// Reads as much as it can without passing an operator that's looser than `level`.
// allow(deep-input): `Nesting` limits the depth.
fn read_formula(edit input: Scanner, level: Level, outer: Nesting) -> Formula {
  claim terminates
  claim input.remaining() <= (old input).remaining()
  decreases (outer.room(), 0)

  nesting = outer.deeper(input)
  var left = read_operand(edit input, nesting)
  if Int(level) <= Int(Level.all) and eat_keyword(edit input, "and") {
    left = :junction(:all, read_parts(edit input, left, "and", :unary, nesting))
  }

  if Int(level) <= Int(Level.any) and eat_keyword(edit input, "or") {
    left = :junction(:any, read_parts(edit input, left, "or", :all, nesting))
  }

  if Int(level) <= Int(Level.implies) and eat_token(edit input, "->") {
    left = :implies(left, read_formula(edit input, :implies, nesting))
  }

  if level == :iff and eat_token(edit input, "<->") {
    left = :iff(left, read_formula(edit input, :iff, nesting))
  }

  left
}

// Reads the rest of a junction, whose first part and first keyword have been read.
fn read_parts(
  edit input: Scanner,
  take first: Formula,
  keyword: Str,
  level: Level,
  nesting: Nesting,
) -> List<Formula> {
  claim input.remaining() <= (old input).remaining()
  require not keyword.is_empty()
  decreases (nesting.room(), 1)

  var parts: List<Formula> = [first]
  loop {
    decreases input.remaining()

    parts.push(read_formula(edit input, level, nesting))
    if not eat_keyword(edit input, keyword) { return parts }
  }
}

fn read_operand(edit input: Scanner, nesting: Nesting) -> Formula {
  claim input.remaining() <= (old input).remaining()
  decreases (nesting.room(), 1)

  if eat_keyword(edit input, "true") { return :junction(:all, []) }
  if eat_keyword(edit input, "false") { return :junction(:any, []) }
  if eat_keyword(edit input, "not") { return :negation(read_formula(edit input, :unary, nesting)) }

  if eat_token(edit input, "(") {
    inner = read_formula(edit input, :iff, nesting)
    expect_token(edit input, ")")
    return inner
  }

  prefix = read_prefix(edit input)
  if not prefix.is_empty() {
    return quantify(prefix, read_formula(edit input, :iff, nesting))
  }

  // Terms hold no formulas, so their levels are counted apart.
  read_atom(edit input, Nesting { limit: nesting.limit })
}

fn read_atom(edit input: Scanner, nesting: Nesting) -> Formula {
  left = read_term(edit input, "a formula", nesting)
  if eat_token(edit input, "=") {
    return :atom(equality, [left, read_term(edit input, "a term", nesting)])
  }

  if eat_token(edit input, "!=") {
    return :negation(:atom(equality, [left, read_term(edit input, "a term", nesting)]))
  }

  :atom(left.name, left.arguments)
}

fn read_prefix(edit input: Scanner) -> List<Binder> {
  claim input.remaining() <= (old input).remaining()

  var prefix = List<Binder>()
  while read_quantifier(edit input) is some(quantifier) {
    decreases input.remaining()

    loop {
      decreases input.remaining()

      var names: List<Text> = [read_name(edit input, "a variable")]
      while eat_token(edit input, ",") {
        decreases input.remaining()

        names.push(read_name(edit input, "a variable"))
      }

      sort: Text = if eat_token(edit input, ":") { read_name(edit input, "a sort") } else { "" }
      for name in take names { prefix.push(Binder { quantifier, name, sort }) }
      if not eat_token(edit input, ",") { break }
    }

    expect_token(edit input, ".")
  }

  prefix
}

fn read_quantifier(edit input: Scanner) -> Quantifier? {
  claim input.remaining() <= (old input).remaining()
  claim if result is not none { input.remaining() < (old input).remaining() }

  for quantifier in Quantifier.all {
    if eat_keyword(edit input, quantifier.keyword) { return quantifier }
  }

  none
}

// allow(deep-input): `Nesting` limits the depth.
fn read_term(edit input: Scanner, wanted: Str, outer: Nesting) -> Term {
  claim terminates
  claim input.remaining() <= (old input).remaining()
  decreases outer.room()

  nesting = outer.deeper(input)
  name = read_name(edit input, wanted)
  var arguments = List<Term>()
  if eat_token(edit input, "(") {
    arguments.push(read_term(edit input, "a term", nesting))
    while eat_token(edit input, ",") { arguments.push(read_term(edit input, "a term", nesting)) }
    expect_token(edit input, ")")
  }

  Term { name, arguments }
}

fn read_name(edit input: Scanner, wanted: Str) -> Text {
  claim input.remaining() <= (old input).remaining()

  skip_to_token(edit input)
  start = input.offset()
  if input.eat("\"") { return read_quoted(edit input, start) }

  word = input.eat_while(name_bytes)
  if word.is_empty() or is_keyword(word) { fail input.error_at(start, "expected {wanted}") }
  word
}

const quote_or_backslash = ascii_set(`"\`)

// Reads the rest of a name whose opening quote is at `start`.
fn read_quoted(edit input: Scanner, start: Size) -> Text {
  var name = ""
  loop {
    name.add(input.eat_until_one_of(quote_or_backslash))
    if input.eat(`"`) { return name }

    if input.eat(`\"`) {
      name.add(`"`)
    } else if input.eat(`\\`) {
      name.add(`\`)
    } else if input.is_at_end() {
      fail input.error_at(start, "this quote is never closed")
    } else {
      fail input.error("expected a quote or a backslash after this backslash")
    }
  }
}

fn eat_keyword(edit input: Scanner, keyword: Str) -> Bool {
  claim input.remaining() <= (old input).remaining() - if result { keyword.size } else { 0 }

  skip_to_token(edit input)
  input.eat_keyword(keyword, name_bytes)
}

fn eat_token(edit input: Scanner, token: Str) -> Bool {
  claim input.remaining() <= (old input).remaining() - if result { token.size } else { 0 }

  skip_to_token(edit input)
  input.eat(token)
}

fn expect_token(edit input: Scanner, token: Str) {
  skip_to_token(edit input)
  input.expect_token(token)
}

const line_ends = ascii_set("\r\n")

// Skips spaces and comments. A Scanner's own comments won't do, since they run past a lone "\r".
fn skip_to_token(edit input: Scanner) {
  claim input.remaining() <= (old input).remaining()

  while input.eat_token("#") {
    decreases input.remaining()

    _ = input.eat_until_one_of(line_ends)
  }
}
