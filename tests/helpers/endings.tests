// Catches a script's refusal, so that a test can look at it.

import quantifiers { Script, ScriptError }

pub type Ending = script(Script) | refusal(ScriptError)

pub fn ending_of(call: fn() -> Script fails ScriptError) -> Ending {
  script = call() catch error { return :refusal(error) }
  :script(script)
}

pub fn refusal_of(call: fn() -> Script fails ScriptError) -> ScriptError {
  :refusal(error) = ending_of(call) else panic("the rules weren't refused")
  error
}
