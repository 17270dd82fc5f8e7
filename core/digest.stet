// A hash of a series of words, which is the same on every machine. It's for catching accidents, and
// wouldn't stop a cheat.
import splitmix

pub type Digest { state: u64 }

pub fn Digest.new() -> Digest { Digest { state: splitmix.increment } }

// Every step here can be undone, so two series that differ in just one word never collide. The slow
// step doesn't depend on the state, which lets the processor work on several words at once.
pub fn Digest.add(edit self, word: u64) {
  @state = (@state.rotate_left(27) ^ splitmix.mix(word)) *% splitmix.increment
}

pub fn Digest.add_int(edit self, n: Int) { @add(u64.wrap(n)) }

pub fn Digest.finish(self) -> u64 { splitmix.mix(@state) }
