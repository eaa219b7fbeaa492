// What the scripts that are written in Stet share.

pub fn check(is_right: Bool, what: Str = "answer") {
  if not is_right { panic("wrong {what}") }
}

// Takes the best of several tries, so that a busy machine doesn't matter.
pub fn best_time<E>(tries: Int, run: fn() fails E) -> Duration fails E {
  best_time_with(tries, () => (), _ => run())
}

// The same, where each try uses up an input. Making that isn't timed.
pub fn best_time_with<Input: Owned, E>(
  tries: Int,
  make_input: fn() -> Input,
  run: fn(take Input) fails E,
) -> Duration fails E {
  var best = 1h
  for _ in 0..tries {
    input = make_input()
    start = Clock.monotonic()
    run(input)
    best = min(best, Clock.monotonic() - start)
  }

  best
}
