// Plays the benchmark's whole game on a tight and a roomy console. The outcome is written out,
// because a change to it would part old consoles from new ones.
import ../bench/game/game { Game, Outcome, Scale }

const expected = Outcome {
  checksums: 9855275386491751457,
  notices: 35723,
  tags: -5500663699216216742,
  hits: 70138449,
}

fn main() {
  for memory in [60_000_000, 256_000_000] {
    var game = Game.new(memory, Scale {})
    for frame in 1..=3600 {
      game.make_temporaries()
      game.visit_rivals()
      game.replace_units()
      game.checksum_if_due(frame)
      game.checkpoint_if_due(frame)
    }

    if game.outcome != expected { panic("the game had a different outcome") }
    Console.print("{memory} bytes: the same outcome, after {game.collections()}")
  }
}
