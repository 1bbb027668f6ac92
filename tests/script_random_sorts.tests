// Compares the declarations and the refusals of random calls with those of the plain way.

import quantifiers { ScriptError }
import ./helpers/plain_sorts {
  declared, has_two_rows, is_listed_witness, lists_of, needs_empty, needs_of,
}
import ./helpers/requests { Request, requests }

fn check_refusal(request: Request, error: ScriptError) {
  match error.reason {
    :two_declarations(first, second) => {
      expect first != second and needs_of(request, error.rule else 0).is_torn(error.name)
      if error.rule is some(rule) { expect needs_of(request, rule - 1).can_be_met() }
    }
    :two_lists(_, _) => expect lists_of(request, error.name) > 1
    :two_rows => expect has_two_rows(request, error.name)
    :empty_list => expect needs_empty(request, error.name)
    :listed_witness => expect is_listed_witness(request, error.name) and error.rule is none
  }
}

test "rules get the plain way's declarations, or a refusal that it agrees with" (seed: u64) {
  for request in requests(seed, 20) {
    script = request.script() catch ScriptError(error) {
      check_refusal(request, error)
      continue
    }

    expect needs_of(request, request.rules.size).can_be_met()
    expect script.declarations == declared(request)
    expect not request.rows.any(row => has_two_rows(request, row.name))
    expect not request.rows.any(row => is_listed_witness(request, row.name))
    for sort, listed in request.domains {
      expect not needs_empty(request, sort) and listed.all(name => lists_of(request, name) == 1)
    }
  }
}

test "the rules' order changes no declaration" (seed: u64) {
  for request in requests(seed, 20) {
    script = request.script() catch ScriptError(_) { continue }
    reversed = Request { ..request, rules: request.rules.reversed() }
    expect reversed.script().declarations == script.declarations
  }
}
