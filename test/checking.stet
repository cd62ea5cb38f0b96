// How the scripts report a rule that's broken. This has no `main`, so it isn't run as a script.

pub data Broken { rule: Text }

pub fn check(holds: Bool, rule: Str) {
  if not holds { fail Broken { rule } }
}
