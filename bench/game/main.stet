// Times a minute of a large game on each console. The arguments are their heaps in MB, and are 60
// and 256 if they're left out. What the game saw goes to standard output, and the times to the log.
import ./game { Game, Scale }

const frames = 3600

type Phase = world | temporaries | visits | replacements | checksums | checkpoints

type Stopwatch { last: MonotonicTime, totals: List<Duration> }

fn Stopwatch.new() -> Stopwatch {
  Stopwatch { last: Clock.monotonic(), totals: Phase.all.map(_ => 0s) }
}

fn Stopwatch.end(edit self, phase: Phase) {
  now = Clock.monotonic()
  @totals[Int(phase)] += now - @last
  @last = now
}

fn play(megabytes: Int) {
  var stopwatch = Stopwatch.new(), game = Game.new(megabytes * 1_000_000, Scale {})
  stopwatch.end(:world)
  for frame in 1..=frames {
    game.make_temporaries()
    stopwatch.end(:temporaries)
    game.visit_rivals()
    stopwatch.end(:visits)
    game.replace_units()
    stopwatch.end(:replacements)
    game.checksum_if_due(frame)
    stopwatch.end(:checksums)
    game.checkpoint_if_due(frame)
    stopwatch.end(:checkpoints)
  }

  Console.print("{game.outcome}")
  times = Phase.all.map(phase => "{phase.name} {stopwatch.totals[Int(phase)].ms()}").join(", ")
  Log.line("{megabytes} MB, in ms: {times}; {game.collections()}")
}

fn main() -> u8 {
  if Env.args().is_empty() {
    play(60)
    play(256)
  }

  for arg in Env.args() {
    if arg.to_int() is some(megabytes) and 0 <= megabytes <= 32_000 {
      play(megabytes)
    } else {
      Log.line("give heap sizes in MB, up to 32000, or nothing")
      return 2
    }
  }

  0
}
