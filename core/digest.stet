// A hash of a series of words, which is the same on every machine. It's for catching accidents, and
// wouldn't stop a cheat.
import splitmix

pub type Digest { state: u64 }

pub fn Digest.new() -> Digest { Digest { state: splitmix.increment } }

// Every step can be undone, so two series that differ in just one word never collide. This step is
// the slow one, and doesn't depend on the state, so it can be done ahead of time.
pub inline fn scrambled(word: u64) -> u64 { splitmix.mix(word) }

inline fn absorbed(state: u64, scrambled_word: u64) -> u64 {
  (state.rotate_left(27) ^ scrambled_word) *% splitmix.increment
}

spec fn after_absorbing(state: u64, words: [u64], count: Int) -> u64 {
  require count <= words.size

  if count <= 0 {
    state
  } else {
    absorbed(after_absorbing(state, words, count - 1), words[count - 1])
  }
}

pub fn Digest.add(edit self, word: u64) { @state = absorbed(@state, scrambled(word)) }

pub fn Digest.add_scrambled(edit self, words: [u64]) {
  claim @state == after_absorbing(old @state, words, words.size)

  var state = @state
  for at in 0..words.size by 8 {
    words.prefetch(at + 256)  // Another core has just written them.
    for done, word in words[at..min(at + 8, words.size)] {
      invariant state == after_absorbing(old @state, words, at + done)

      state = absorbed(state, word)
    }
  }

  @state = state
}

pub fn Digest.add_int(edit self, n: Int) { @add(u64.wrap(n)) }

pub fn Digest.finish(self) -> u64 { splitmix.mix(@state) }
