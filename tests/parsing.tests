import quantifiers {
  Formula, ParseError, Term, all_of, any_of, atom, exists, for_all, miniscope, parse, term,
}
import random
import ./helpers/fixtures { comma_list }
import ./helpers/samples

fn reprinted(text: Str) -> Text { "{parse(text)}" }

fn complaint(text: Str) -> Text {
  _ = parse(text) catch e { return "{e.line}:{e.column} {e.message}" }
  "none"
}

test "a rule is read" {
  approves = atom("approves", [term("a"), term("o")])
  expect parse("forall o: Order.  # Every one.\n exists a: Person. approves(a, o)")
    == for_all("o", "Order", exists("a", "Person", approves))
}

test "not binds tightest, then and, or, -> and <->" {
  expect reprinted("not a and b or c -> d <-> e") == "((not a and b) or c -> d) <-> e"
  expect reprinted("a <-> b -> c or d and not e") == "a <-> (b -> c or (d and not e))"
  expect reprinted("a -> b -> c") == "a -> (b -> c)"
  expect parse("a or b or true") == any_of([atom("a"), atom("b"), all_of([])])
}

test "a quantifier reaches as far right as it can" {
  expect reprinted("a and forall x. p(x) or b -> c") == "a and (forall x. p(x) or b -> c)"
  expect reprinted("not exists x. p(x) and b") == "not (exists x. p(x) and b)"
}

test "a sort covers the names since the last sort" {
  expect reprinted("forall x, y: S, z: T, w. p") == "forall x: S, y: S, z: T, w. p"
}

test "a name may begin with a keyword" {
  expect parse("notified or order") == any_of([atom("notified"), atom("order")])
}

test "a mistake is reported with its place" {
  expect complaint("") == "1:1 expected a formula"
  expect complaint("p and\n  or q") == "2:3 expected a formula"
  expect complaint("forall . p") == "1:8 expected a variable"
  expect complaint("forall x: . p") == "1:11 expected a sort"
  expect complaint("p(x,)") == "1:5 expected a term"
  expect complaint(`p("Ann)`) == "1:3 this quote is never closed"
  expect complaint(`"a\n"`) == "1:3 expected a quote or a backslash after this backslash"
  expect parse(each("forall x p", "(p", "p q", "p(x", "a = b = c")) fails ParseError { .. }
}

test "a comment ends at a carriage return or a line feed" {
  expect parse(each("p # c\rand q", "p # c\r\nand q", "p # c\nand q")) == parse("p and q")
  expect parse(each("# c\rp", "p # c\r")) == atom("p")
  expect parse(each("p # c\rd\nand q", "p d and q")) fails ParseError { .. }
}

test "a quoted name has no comment in it, and a carriage return and a line feed end one line" {
  expect parse("p(\"a#\rb\") and q") == all_of([atom("p", [term("a#\rb")]), atom("q")])
  expect complaint("p # c\r\nand (q").starts_with("2:7 ")
}

test "a carriage return alone ends no line, and counts as a column" {
  expect complaint("p # c\rand (q").starts_with("1:13 ")
}

test "deep nesting is refused, and doesn't overflow the stack" {
  opening = each("(", "not ", "f(", "a -> ", "a <-> ", "a and forall x. ")
  expect complaint(opening.repeat(100_000)).ends_with("nested more than 1000 levels deep")
}

test "nesting up to the limit is read" {
  expect parse("(".repeat(999) + "p" + ")".repeat(999)) == atom("p")
}

test "the caller can choose the limit, for formulas and for terms" {
  text = each("((p))", "not not p", "a -> b -> c", "a or b and c", "p(f(x))", "x = f(g(y))")
  expect parse(text, max_nesting: 3) == parse(text)
  expect parse(text, max_nesting: 2) fails ParseError {
    message: "over max_nesting: nested more than 2 levels deep",
    ..,
  }
}

// A flat text, whose quantifiers end up one inside another when they're pushed in.
fn chain_of_links(count: Int) -> Text {
  variables = comma_list("x#", count)
  "forall {variables}. " + List.filled_by(count - 1, at => "r(x{at}, x{at + 1})").join(" or ")
}

test "a result that's deeper than its input reads back, with its size as the limit" {
  pushed = miniscope(parse(chain_of_links(2000))).formula
  text = "{pushed}"
  expect parse(text) fails ParseError { .. }
  expect parse(text, max_nesting: text.size) == pushed
}

test "so does a formula that's printed with more parentheses than it was read with" {
  formula = parse(each("a -> ", "a <-> ").repeat(999) + "a")
  text = "{formula}"
  expect parse(text, max_nesting: text.size) == formula
}

test "any names read back as they were printed" (predicate: Text, sort: Text, argument: Term) {
  formula = exists(argument.name, sort, atom(predicate, [argument, argument]))
  expect parse("{formula}") == formula
}

// Text has no way to write a junction of one part, or to tell how a prefix is split.
fn as_text_has_it(formula: Formula) -> Formula {
  match formula {
    :atom(_, _) => formula
    :negation(inner) => :negation(as_text_has_it(inner))
    :junction(_, [only]) => as_text_has_it(only)
    :junction(connective, parts) => :junction(connective, parts.map(as_text_has_it))
    :implies(left, right) => :implies(as_text_has_it(left), as_text_has_it(right))
    :iff(left, right) => :iff(as_text_has_it(left), as_text_has_it(right))
    :quantified([], body) => as_text_has_it(body)
    :quantified(prefix, body) => match as_text_has_it(body) {
      :quantified(inner, rest) => :quantified(prefix + inner, rest)
      other => :quantified(prefix, other)
    }
  }
}

test "a formula reads back as it was printed" (seed: u64) {
  for formula in samples.formulas(seed, 20, 5) {
    text = "{formula}"
    expect parse(text) == as_text_has_it(formula)
    expect parse(text, max_nesting: text.size) == parse(text)
  }
}

fn outcome(text: Str) -> Text {
  "{parse(text)}" catch _ { complaint(text) }
}

const remarks: List<Text> = ["", " and q", "# ", `"`, "\t) é"]
const line_ends: List<Text> = ["\r", "\n", "\r\n", "\n\r", "\r\r"]

// Now and then a token is left out, so that mistakes are compared too.
test "a comment before any token reads as spaces do, however its line ends" (seed: u64) {
  var rng = random.new(seed)
  for formula in samples.formulas(seed, 20, 4) {
    var spaced = "{formula}", commented = "", blanked = ""
    for mark in ["(", ")", ",", ":", "."] { spaced = spaced.replace(mark, " {mark} ") }
    for token in spaced.words().list() + [""] {
      for _ in 0..rng.below(3) {
        (remark, end) = (remarks[rng.below(remarks.size)], line_ends[rng.below(line_ends.size)])
        commented.add("#{remark}{end}")
        blanked.add(" ".repeat(1 + remark.char_count()) + end)
      }

      if rng.below(50) == 0 { continue }

      commented.add("{token} ")
      blanked.add("{token} ")
    }

    expect outcome(commented + "# the end") == outcome(blanked + " ".repeat(9))
  }
}

test "any text is read or refused" (text: Text) { _ = complaint(text) }
