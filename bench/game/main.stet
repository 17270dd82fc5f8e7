// Times a minute of a large game on each console. The arguments are their heaps in MB, and are 60
// and 256 if they're left out. What the game saw goes to standard output, and the times to the log.
import ./game { Game, Phase, Scale, frames }

type Stopwatch { last: MonotonicTime }

// Returns the time since the last lap.
fn Stopwatch.lap(edit self) -> Duration {
  now = Clock.monotonic()
  now - replace(edit @last, now)
}

fn play(megabytes: Int) {
  var stopwatch = Stopwatch { last: Clock.monotonic() }, totals = Phase.all.map(_ => 0s)
  var game = Game.new(megabytes * 1_000_000, Scale {})
  world = stopwatch.lap()
  for frame in 1..=frames {
    for phase in Phase.all {
      game.play_phase(phase, frame)
      totals[Int(phase)] += stopwatch.lap()
    }
  }

  Console.print("{game.outcome}")
  phases = Phase.all.map(phase => "{phase.name} {totals[Int(phase)].ms()}").join(", ")
  times = "world {world.ms()}, {phases}"
  Log.line("{megabytes} MB, in ms: {times}; {game.collections()}")
}

fn main() -> u8 {
  if Env.args().is_empty() {
    play(60)
    play(256)
  }

  for arg in Env.args() {
    if arg.to_int() is some(megabytes) and 0 <= megabytes <= 32_000 {
      play(megabytes)
    } else {
      Log.line("give heap sizes in MB, up to 32000, or nothing")
      return 2
    }
  }

  0
}
