// Times a minute of the large game, with each frame ending in `checkpoint_if_over`. Its live
// objects take 48.8 MB. It's played with its usual checkpoints too, and then with the limit's
// alone.
import lockstep { Limit }
import ../times { ms }
import ./game { Game, Scale, frames }

const megabyte = 1_000_000

fn play(memory: Int, limit: Limit?, checkpoint_every: Size) {
  start = Clock.monotonic()
  var game = Game.new(memory, Scale { checkpoint_every })
  var in_calls = 0s, slowest = 0s, checkpoints = 0
  for frame in 1..=frames {
    game.play_frame(frame)

    bytes = limit else continue
    called = Clock.monotonic()
    checkpoints += Int(game.checkpoint_if_over(bytes))
    took = Clock.monotonic() - called
    (in_calls, slowest) = (in_calls + took, max(slowest, took))
  }

  name = if limit is some(bytes) { "a limit of {bytes / megabyte} MB" } else { "no limit" }
  Console.print("  {name}: {ms(Clock.monotonic() - start)}, with {game.collections()}")
  if limit is none { return }
  Console.print("    {ms(in_calls)} in the calls, slowest {ms(slowest)}, {checkpoints} checkpoints")
}

fn main() {
  for memory in [60 * megabyte, 256 * megabyte] {
    Console.print("{memory / megabyte} MB, with a checkpoint every 600 frames")
    play(memory, none, checkpoint_every: 600)
    for limit in [100, 56] { play(memory, limit * megabyte, checkpoint_every: 600) }

    Console.print("{memory / megabyte} MB, with no other checkpoints")
    for limit in [56, 52, 50] { play(memory, limit * megabyte, checkpoint_every: frames + 1) }
  }
}
