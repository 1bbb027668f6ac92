// How large a formula is, and the limit on a result's size.

import ./meaning { size_of, term_size }
import ./syntax { Formula, Term }

// A rewrite's result would be larger than the caller allows.
pub data TooBig { max_size: Size }

pub TooBig is Shown {
  fn text(self) -> Text {
    "the result would be larger than max_size, which is {@max_size}"
  }
}

pub fn check_size(size: Int, max_size: Size) fails TooBig {
  claim fails == (size > max_size)

  if size > max_size { fail TooBig { max_size } }
}

pub fn measure(formula: Formula) -> Int {
  claim result == size_of(formula)

  match formula {
    :atom(_, arguments) => 1 + measure_terms(arguments)
    :negation(inner) => 1 + measure(inner)
    :junction(_, []) => 1
    :junction(_, parts) => parts.sum(measure)
    :implies(left, right) | :iff(left, right) => measure(left) + measure(right)
    :quantified(prefix, body) => prefix.size + measure(body)
  }
}

fn measure_terms(terms: [Term]) -> Int {
  claim result == terms.sum(term => term_size(term))

  var size = 0
  for term in terms {
    size += if term.arguments.is_empty() { 1 } else { 1 + measure_terms(term.arguments) }
  }

  size
}
