// Measures and checks rules. A script fails by panicking.

import shortrule { Rule }

// A rule's number of terms, and its number of literals.
pub type Length = (Int, Int)

pub fn length_of(rule: Rule) -> Length { (rule.terms.size, rule.terms.sum(term => term.size)) }

pub fn check(name: Str, rule: Rule, is_as_expected: Bool) {
  Console.print("{name}: {rule.terms.size} terms")
  if not is_as_expected { panic("that isn't the expected rule") }
}

// Returns what `work` does, which has to take less than `limit`.
pub fn timed<T, E>(name: Str, limit: Duration, work: fn() -> T fails E) -> T fails E {
  start = Clock.monotonic()
  answer = work()
  elapsed = Clock.monotonic() - start
  Console.print("{name}: {elapsed}")
  if elapsed >= limit { panic("that took too long") }
  answer
}
