// Negation normal form, which has no implications, and negates only atoms. In it, a quantifier
// means what it says wherever it stands, except inside an iff.

import ../proofs/forecasting { is_as_forecast, signed_extent, variable_count }
import ../proofs/prefixes
import ../proofs/sizing { capped, junction_extent }
import ./extent { Count, Extent }
import ./meaning {
  adds_no_name, always_agree, has_plain_quantifiers, is_normal, is_quantifier_free,
}
import ./sizes { measure }
import ./syntax { Binder, Connective, Formula, join, quantify }

// What to do with an iff that holds a quantifier. That quantifier acts as both a for-all and a
// there-exists, so to pull it out or replace it, the iff has to be split into two implications.
// That doubles its size, so any other iff is always kept.
pub type Iffs = keep | split

pub fn normalize(formula: Formula, iffs: Iffs) -> Formula {
  claim always_agree(result, formula) and adds_no_name(result, formula) and is_normal(result)
  claim if iffs == :split {
    has_plain_quantifiers(result) and is_as_forecast(result, formula, true)
  }

  with_sign(formula, true, iffs)
}

spec fn is_normal_form(normal: Formula, formula: Formula, sign: Bool, iffs: Iffs) -> Bool {
  always_agree(normal, if sign { formula } else { :negation(formula) })
    and (iffs == :keep or has_plain_quantifiers(normal))
    and (is_quantifier_free(normal) or not is_quantifier_free(formula))
}

// Returns the normal form of a formula, or of its negation if `sign` is false.
fn with_sign(formula: Formula, sign: Bool, iffs: Iffs) -> Formula {
  claim is_normal_form(result, formula, sign, iffs)
  claim adds_no_name(result, formula) and is_normal(result)
  claim if iffs == :split { is_as_forecast(result, formula, sign) }

  match formula {
    :atom(_, _) => if sign { formula } else { :negation(formula) }
    :negation(inner) => with_sign(inner, not sign, iffs)
    :junction(connective, parts) => {
      var normal = List<Formula>()
      for done, part in parts {
        invariant normal.size == done
          and every at in 0..done { is_normal_form(normal[at], parts[at], sign, iffs) }
        invariant every each in normal { adds_no_name(each, formula) and is_normal(each) }
        invariant if iffs == :split {
          normal.sum(each => variable_count(each))
              == parts[..done].sum(each => variable_count(each))
            and every at in 0..done { is_as_forecast(normal[at], parts[at], sign) }
        }

        normal.push(with_sign(part, sign, iffs))
      }

      // This step keeps the search for this proof short.
      proof prefixes.same_parts(connective, signed(connective, sign), normal, parts, sign)
      proof if iffs == :split {
        forecasting.joining(
          signed(connective, sign),
          normal,
          parts.map(part => signed_extent(part, sign)),
        )
      }

      join(signed(connective, sign), normal)
    }
    :implies(left, right) => {
      (a, b) = (with_sign(left, not sign, iffs), with_sign(right, sign, iffs))
      proof forecasting.pairing(signed(:any, sign), a, b)
      join(signed(:any, sign), [a, b])
    }
    :iff(left, right) if iffs == :split and formula.has_quantifier() => {
      (a, b) = (with_sign(left, false, iffs), with_sign(right, sign, iffs))
      (c, d) = (with_sign(left, true, iffs), with_sign(right, not sign, iffs))
      proof forecasting.pairing(:any, a, b)
      proof forecasting.pairing(:any, c, d)
      (forward, backward) = (join(:any, [a, b]), join(:any, [c, d]))
      proof forecasting.pairing(:all, forward, backward)
      join(:all, [forward, backward])
    }
    :iff(left, right) => :iff(with_sign(left, true, iffs), with_sign(right, sign, iffs))
    :quantified(prefix, body) => {
      inner = with_sign(body, sign, iffs)
      if sign {
        proof prefixes.same_body(prefix, inner, body)
        return quantify(copy prefix, inner)
      }

      flipped = prefix.map(dual)
      proof prefixes.opposite_body(flipped, inner, prefix, body)
      quantify(flipped, inner)
    }
  }
}

pub table signed(connective: Connective, sign: Bool) -> Connective {
  :all | true  => :all
  :any | true  => :any
  :all | false => :any
  :any | false => :all
}

fn dual(binder: Binder) -> Binder {
  Binder { ..binder, quantifier: if binder.quantifier == :for_all { :exists } else { :for_all } }
}

// What a formula's normal form will hold, once its iffs are split. Its matrix is what's left
// without the quantifiers, and `negated` is the same for the formula's negation.
pub data Forecast { matrix: Extent, negated: Extent, variables: Count = 0 }

// Follows `with_sign`, but takes both signs at once, so one walk is enough however iffs are nested.
pub fn forecast(formula: Formula) -> Forecast {
  claim result.matrix == signed_extent(formula, true)
    and result.negated == signed_extent(formula, false)
  claim result.variables == capped(variable_count(formula))

  match formula {
    :atom(_, _) => {
      atom = Extent.other(measure(formula))
      Forecast { matrix: atom, negated: atom.plus(1) }
    }
    :negation(inner) => forecast(inner).opposite()
    :junction(connective, parts) => {
      var whole = Forecast {
        matrix: :truth(connective),
        negated: :truth(signed(connective, false)),
      }

      for done, part in parts {
        invariant whole.matrix
          == junction_extent(connective, parts.map(each => signed_extent(each, true))[..done])
        invariant whole.negated == junction_extent(
          signed(connective, false),
          parts.map(each => signed_extent(each, false))[..done],
        )
        invariant whole.variables == capped(parts[..done].sum(each => variable_count(each)))

        whole = whole.joined(connective, forecast(part))
      }

      whole
    }
    :implies(left, right) => forecast(left).opposite().joined(:any, forecast(right))
    :iff(left, right) => forecast(left).iff(forecast(right))
    :quantified(prefix, body) => {
      inner = forecast(body)
      Forecast { ..inner, variables: inner.variables.saturating_add(prefix.size) }
    }
  }
}

fn Forecast.opposite(self) -> Forecast { Forecast { ..self, matrix: @negated, negated: @matrix } }

fn Forecast.joined(self, connective: Connective, other: Forecast) -> Forecast {
  Forecast {
    matrix: @matrix.joined(connective, other.matrix),
    negated: @negated.joined(signed(connective, false), other.negated),
    variables: @variables.saturating_add(other.variables),
  }
}

fn Forecast.iff(self, right: Forecast) -> Forecast {
  Forecast {
    matrix: @iff_matrix(right),
    negated: @iff_matrix(right.opposite()),
    variables: @variables.saturating_add(right.variables).saturating_mul(2),
  }
}

fn Forecast.iff_matrix(self, right: Forecast) -> Extent {
  if @variables == 0 and right.variables == 0 { return @matrix.plus(right.matrix.size()) }
  @negated.joined(:any, right.matrix).joined(:all, @matrix.joined(:any, right.negated))
}
