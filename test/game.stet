// Plays the benchmark's whole game on a tight and a roomy console, and then moves from one to the
// other by a save. The outcome is written out, because a change to it would part old consoles from
// new ones.
import ../bench/game/game { Game, Outcome, Scale, frames }

const expected = Outcome {
  checksums: 9855275386491751457,
  notices: 35723,
  tags: -5500663699216216742,
  hits: 70138449,
}

const tight = 60_000_000
const roomy = 256_000_000

// This is halfway between two checkpoints.
const moving_frame = 1500

fn play(memory: Int, moves_to: Int?) {
  var game = Game.new(memory, Scale {})
  for frame in 1..=frames {
    game.play_frame(frame)
    if frame == moving_frame and moves_to is some(other) { game.move_to(other) }
  }

  if game.outcome != expected { panic("the game had a different outcome") }
  Console.print("{moves_to else memory} bytes: the same outcome, after {game.collections()}")
}

fn main() {
  play(tight, moves_to: none)
  play(roomy, moves_to: none)
  play(roomy, moves_to: tight)
}
