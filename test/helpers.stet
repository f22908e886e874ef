// What the scripts in this folder share. It has no `main`, so it isn't one itself.

import games { Player }

pub const million = 1_000_000

// The states 0, 1, 2 and so on.
pub fn numbers(count: Size) -> List<Int> { List.filled_by(count, n => n) }

// The hero owns the even states, and the rival the odd ones.
pub fn alternate(state: Int) -> Player {
  if state % 2 == 0 { :hero } else { :rival }
}

pub fn time_taken<E>(run: fn() fails E) -> Duration fails E {
  began = Clock.monotonic()
  run()
  Clock.monotonic() - began
}

// Prints how long a call took, even if it fails, and panics if that's over the limit.
pub fn timed<R, E>(name: Str, run: fn() -> R fails E, limit: Duration? = none) -> R fails E {
  began = Clock.monotonic()
  answer = run() catch failure {
    report(name, Clock.monotonic() - began, limit)
    fail failure
  }

  report(name, Clock.monotonic() - began, limit)
  answer
}

fn report(name: Str, taken: Duration, limit: Duration?) {
  Console.print("{name}: {taken.ms()} ms")
  if limit is some(most) and taken > most { panic("it should take {most} at most") }
}
