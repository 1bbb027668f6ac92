// Reads random scripts back as a solver would, and compares them with their rules.

import quantifiers { Declaration, ScriptError, all_of }
import ./helpers/model
import ./helpers/requests { requests }
import ./helpers/solver

test "a script is well sorted, and each assertion is true just when its rule is" (seed: u64) {
  for request in requests(seed, 20) {
    script = request.script() catch ScriptError(_) { continue }
    reading = solver.read(script.text)
    expect reading.declarations == script.declarations
    expect reading.rules.size == request.rules.size
    for world in model.worlds(seed) {
      for at, rule in request.rules {
        expect world.satisfies(reading.rules[at]) == world.satisfies(rule)
      }
    }
  }
}

test "a script declares each witness that the rules use as a function of its own" (seed: u64) {
  for request in requests(seed, 20) {
    script = request.script() catch ScriptError(_) { continue }
    (reading, used) = (solver.read(script.text), model.symbols(all_of(request.rules)))
    for row in request.rows.filter(each => each.role is :witness(_) and used.has(each.name)) {
      expect reading.declarations.any(each => each.name == row.name)
    }
  }
}

fn sorts_of(declaration: Declaration) -> List<Text> {
  if declaration.kind is :function(sort) {
    declaration.arguments + [sort]
  } else {
    declaration.arguments
  }
}

test "a script declares the lists that have values, and no sort that it doesn't need" (seed: u64) {
  for request in requests(seed, 20) {
    script = request.script() catch ScriptError(_) { continue }
    reading = solver.read(script.text)
    for sort, listed in request.domains {
      var once = List<Text>()
      for value in listed { once.push_unique(value) }
      expect (reading.values.get(sort) else []) == once
    }

    needed = request.domains.filter((_, listed) => not listed.is_empty()).keys()
      + model.binders(all_of(request.rules)).map(binder => binder.sort)
      + script.declarations.flat_map(sorts_of)
    expect reading.sorts == Set.of(needed).keys().sorted()
    expect reading.values.keys() == reading.sorts.filter(sort => request.domains.has(sort))
  }
}

test "the random requests end in every way" {
  var counts = Map<Text, Int>()
  for request in requests(1, 1000) {
    match request.ending() {
      :script(_) => counts.increment("script")
      :refusal(error) => counts.increment("{error.reason}".cut('(').0)
    }
  }

  expect counts.size == 6 and counts["script"] >= 250 and counts.all((_, count) => count >= 10)
}
