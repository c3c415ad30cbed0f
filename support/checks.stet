// How a script in test/ fails.

pub data Broken { rule: Text }

pub fn check(holds: Bool, rule: Str) fails Broken {
  if not holds { fail Broken { rule } }
}
