// A script isn't a test, so it can't use `expect`. It fails through this instead.

pub data Wrong { check: Text }

pub fn verify(holds: Bool, check: Str) {
  if not holds { fail Wrong { check } }
}
