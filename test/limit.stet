// Plays the benchmark's game with no checkpoints but a limit's. A tight console, a roomy one and
// one that moves by a save have to have them in the same frames, and to see the same things.
import lockstep { OutOfMemory }
import ../bench/game/game { Game, Outcome, Scale }

const frames = 1800
const roomy = 256_000_000
const moving_frame = 700

// With a limit, the game has none of its usual checkpoints. Also returns the frames that had the
// limit's.
fn play(scale: Scale, memory: Int, limit: Int?, moves_to: Int? = none) -> (Outcome, List<Int>) {
  checkpoint_every = if limit is none { scale.checkpoint_every } else { frames + 1 }
  var game = Game.new(memory, Scale { ..scale, checkpoint_every }), checkpoints = List<Int>()
  for frame in 1..=frames {
    game.play_frame(frame)
    if limit is some(bytes) and game.checkpoint_if_over(bytes) { checkpoints.push(frame) }
    if frame == moving_frame and moves_to is some(other) { game.move_to(other) }
  }

  (game.outcome, checkpoints)
}

fn compare(scale: Scale, tight: Int, limit: Int) {
  seen = play(scale, tight, limit)
  if seen.1.is_empty() { panic("the game was meant to pass its limit") }
  if play(scale, roomy, limit) != seen { panic("a roomy console saw another game") }
  if play(scale, roomy, limit, moves_to: tight) != seen { panic("a loaded heap saw another game") }
  Console.print("{tight} bytes: in step, with checkpoints in frames {seen.1}")
}

fn runs_out(scale: Scale, memory: Int) -> Bool {
  _ = play(scale, memory, limit: none) catch OutOfMemory(_) { return true }
  false
}

fn main() {
  // Its live objects take 6.2 MB.
  small = Scale { units: 56_000, checkpoint_every: 600 }
  if not runs_out(small, 8_000_000) { panic("its dead units were meant to pile up") }
  compare(small, tight: 7_000_000, limit: 6_900_000)
  compare(Scale {}, tight: 54_000_000, limit: 53_000_000)
}
