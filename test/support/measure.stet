// What the programs in test/ use to time their parts and to check their results.

pub fn timed(label: Str, work: fn()) {
  start = Clock.monotonic()
  work()
  Console.print("{label}: {Clock.monotonic() - start}")
}

pub fn check(is_right: Bool) {
  if not is_right { panic("the ordering is wrong") }
}
