// Random calls of `smt_script`. About half have a script, and the rest are refused for each of
// the reasons.

import quantifiers {
  Binder, Declaration, Domains, Formula, Introduced, Parameter, Script, Term, smt_script,
}
import random { Rng }
import ./endings { Ending, ending_of }
import ./samples

pub data Request {
  rules: List<Formula>,
  rows: List<Introduced> = [],
  domains: Domains = Map(),
  declarations: List<Declaration> = [],
  labels: List<Text> = [],
}

pub fn Request.script(self) -> Script {
  smt_script(@rules, @rows, @domains, @declarations, @labels)
}

pub fn Request.ending(self) -> Ending { ending_of(() => @script()) }

const sorts: List<Text> = ["", "S", "S", "é ("]

// Many of these are also the names of predicates, functions, constants, values, variables or sorts.
const labels: List<Text> = ["", "", "x", "x.2", "z", "fx", "p0", "a", "$", "S", "=", "é )\n"]

pub fn requests(seed: u64, count: Int) -> List<Request> {
  var rng = random.new(seed), all = List<Request>()
  for at in 0..count {
    formulas = samples.formulas(seed +% u64(at), 1 + rng.below(5), 3)
    var request = Request { rules: formulas.map(formula => varied(edit rng, formula)) }
    for _ in 0..rng.below(3) { request.rows.push(random_row(edit rng)) }
    for _ in 0..rng.below(3) { request.declarations.push(random_declaration(edit rng)) }
    for _ in 0..rng.below(3) {
      request.domains[pick(edit rng, sorts)] = picks(edit rng, samples.names + ["a", "$"], 4)
    }

    request.labels = picks(edit rng, labels, 7)
    all.push(request)
  }

  all
}

fn pick(edit rng: Rng, choices: [Text]) -> Text { choices[rng.below(choices.size)] }

fn picks(edit rng: Rng, choices: [Text], limit: Int) -> List<Text> {
  var picked = List<Text>()
  for _ in 0..rng.below(limit) { picked.push(pick(edit rng, choices)) }
  picked
}

fn random_row(edit rng: Rng) -> Introduced {
  name = pick(edit rng, ["x", "z", "z", "fx"])
  sort = pick(edit rng, sorts)
  parameters = picks(edit rng, sorts, name.size).map(each => Parameter { name: "v", sort: each })
  Introduced {
    name,
    variable: "v",
    sort,
    role: if rng.below(4) == 0 { :renamed } else { :witness(parameters) },
  }
}

fn random_declaration(edit rng: Rng) -> Declaration {
  (first, second) = (pick(edit rng, sorts), pick(edit rng, sorts))
  match rng.below(4) {
    0 => Declaration { name: pick(edit rng, samples.names), kind: :function(first) }
    1 => Declaration { name: "fx", arguments: [first], kind: :function(second) }
    2 => Declaration { name: "r0", arguments: [first, second], kind: :predicate }
    else => Declaration { name: "p0", arguments: picks(edit rng, sorts, 3), kind: :predicate }
  }
}

// The samples use each name in every way, and nearly all would be refused. This gives most of their
// predicates and functions names of their own, and some of their variables a third sort.
fn varied(edit rng: Rng, formula: Formula) -> Formula {
  match formula {
    :atom(name, terms) => {
      arguments = terms.map(term => varied_term(edit rng, term))
      :atom(if name == "=" or rng.below(9) == 0 { name } else { "{name}{rng.below(3)}" }, arguments)
    }
    :negation(inner) => :negation(varied(edit rng, inner))
    :junction(connective, parts) => :junction(connective, parts.map(part => varied(edit rng, part)))
    :implies(left, right) => :implies(varied(edit rng, left), varied(edit rng, right))
    :iff(left, right) => :iff(varied(edit rng, left), varied(edit rng, right))
    :quantified(prefix, body) => :quantified(
      prefix.map(binder => Binder { ..binder, sort: pick(edit rng, sorts) }),
      varied(edit rng, body),
    )
  }
}

fn varied_term(edit rng: Rng, term: Term) -> Term {
  if term.arguments.is_empty() { return term }

  name = if rng.below(20) == 0 { term.name } else { "f{term.name}" }
  Term { name, arguments: term.arguments.map(each => varied_term(edit rng, each)) }
}
