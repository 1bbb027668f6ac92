// Compares each random call with the same call without its labels.

import quantifiers { ScriptError }
import ./helpers/model
import ./helpers/requests { Request, requests }
import ./helpers/solver

fn Request.unlabeled(self) -> Request { Request { ..self, labels: [] } }

fn Request.label_of(self, number: Int) -> Text? {
  if number <= @labels.size and @labels[number - 1] != "" { @labels[number - 1] } else { none }
}

fn spelled(label: Str) -> Text {
  var out = "$"
  for byte in label.bytes {
    is_plain = byte is 'a'..='z' | 'A'..='Z' | '0'..='9' | '_'
    out.add(if is_plain { "{Char(byte)}" } else { "%{byte.hex(2).upper_ascii()}" })
  }

  out
}

// Works out the symbol that names a rule, from the call alone.
fn Request.name_of(self, number: Int) -> Text? {
  label = try @label_of(number)
  is_taken = @labels[..number - 1].has(label)
    or @domains.any((_, listed) => listed.has(label))
    or (label != "=" and model.symbols(:junction(:all, @rules)).has(label))
  if is_taken { "{spelled(label)}.{number}" } else { spelled(label) }
}

test "labels name the rules in their places, and change nothing else in a script" (seed: u64) {
  for request in requests(seed, 20) {
    :script(plain) = request.unlabeled().ending() else continue
    script = request.script()
    names = List.filled_by(request.rules.size, at => request.name_of(at + 1))
    expect solver.read(script.text)
      == solver.Reading { ..solver.read(plain.text), rule_names: names }
    expect script.declarations == plain.declarations
    if names.all(name => name is none) { expect script == plain }
  }
}

test "a refusal gains the label of the rule that it blames, and nothing else" (seed: u64) {
  for request in requests(seed, 20) {
    :refusal(plain) = request.unlabeled().ending() else continue
    :refusal(error) = request.ending() else panic("labels did away with a refusal")
    if plain.rule is some(number) and request.label_of(number) is some(label) {
      expect error == ScriptError { ..plain, label }
      expect "{error}" == "{plain}".replace("rule {number} ", "rule {number} ({label}) ")
    } else {
      expect error == plain
    }
  }
}

test "the random requests have labels that are free, taken, missing and blamed" {
  var counts = Map<Text, Int>()
  for request in requests(1, 1000) {
    match request.ending() {
      :script(script) => {
        names = solver.read(script.text).rule_names.filter_map(name => name)
        if names.is_empty() { counts.increment("missing") }
        for name in names {
          counts.increment(if name.has('.') { "taken" } else { "free" })
        }
      }
      :refusal(error) => if error.label is not none { counts.increment("blamed") }
    }
  }

  expect counts.size == 4 and counts.all((_, count) => count >= 50)
}
