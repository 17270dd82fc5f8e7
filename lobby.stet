// Runs one game on several simulated consoles, and compares them after each frame. It's for testing
// that a game stays in step before it meets real machines.

pub module

import ./lockstep { BadSave, Memory, OutOfMemory, ScriptHeap, default_nursery }

// `game` is whatever the host keeps outside the heap, such as its roots and its score.
pub data SimulatedConsole<Game: Owned> { heap: ScriptHeap, game: Game, has_run_out: Bool = false }

pub type Lobby<Game: Owned> { pub readonly consoles: List<SimulatedConsole<Game>>, frames: Int }

// Two consoles ended a frame with different checksums or games. Frames and consoles count from 0.
pub data Desync { frame: Int, first: Int, second: Int }

Desync is Shown {
  fn text(self) -> Text {
    "consoles {@first} and {@second} are out of step after frame {@frame}"
  }
}

// Makes a console for each heap, with its own copy of `game`.
pub fn Lobby.new<Game: Owned + Copy>(take heaps: List<ScriptHeap>, game: Game) -> Lobby<Game> {
  require not heaps.is_empty()

  var consoles = List<SimulatedConsole<Game>>()
  for heap in take heaps { consoles.push(SimulatedConsole { heap, game }) }
  Lobby { consoles, frames: 0 }
}

spec fn Lobby.is_playing(self, at: Int) -> Bool {
  0 <= at < @consoles.size and not @consoles[at].has_run_out
}

spec fn Lobby.is_deserted(self) -> Bool {
  every console in @consoles { console.has_run_out }
}

// Some console is still playing, and all that are have this checksum and that console's game.
spec fn Lobby.agrees_on<Game: Owned + Equal>(self, checksum: u64) -> Bool {
  any first in 0..@consoles.size {
    @is_playing(first) and every at in 0..@consoles.size { @is_in_step(at, first, checksum) }
  }
}

spec fn Lobby.is_in_step<Game: Owned + Equal>(self, at: Int, first: Int, checksum: u64) -> Bool {
  opaque
  if @is_playing(at) and @is_playing(first) {
    @consoles[at].heap.checksum() == checksum
      and (at == first or @consoles[at].game == @consoles[first].game)
  }
}

spec fn Lobby.are_out_of_step<Game: Owned + Equal>(self, first: Int, second: Int) -> Bool {
  @is_playing(first)
    and @is_playing(second)
    and (@consoles[second].heap.checksum() != @consoles[first].heap.checksum()
      or @consoles[second].game != @consoles[first].game)
}

// Runs `frame` on each console, and returns the checksum that they agree on.
//
// A console whose frame fails with OutOfMemory leaves the game for good, and this only fails with
// that when none is left. Any other failure ends the frame at once, before the later consoles have
// played it, so it should end the game too.
pub fn Lobby.play<Game: Owned + Equal, E>(
  edit self,
  frame: fn(edit ScriptHeap, edit Game) fails OutOfMemory | E,
) -> u64 fails Desync | OutOfMemory | E {
  claim if succeeds { @agrees_on(result) }
  claim if fails Desync(desync) { @are_out_of_step(desync.first, desync.second) }
  claim if fails OutOfMemory { @is_deserted() }

  // A console that has left is never played again.
  claim @consoles.size == old @consoles.size
  claim every at, console in old @consoles {
    if console.has_run_out { identical(@consoles[at], console) }
  }

  for edit console in @consoles {
    if console.has_run_out { continue }
    frame(edit console.heap, edit console.game) catch OutOfMemory(_) { console.has_run_out = true }
  }

  @frames += 1
  @compare()
}

// Adds a console that starts from the save and the game of the first one that's still playing, and
// returns its number. It fails with OutOfMemory if that save doesn't fit, or nobody is playing.
// The save is only bad if its heap has made over 2^62 roots or watches, which takes a forgery.
pub fn Lobby.join<Game: Owned + Copy>(
  edit self,
  memory: Memory,
  nursery: Memory = default_nursery,
) -> Int fails BadSave | OutOfMemory {
  claim if (old self).is_deserted() { fails OutOfMemory }
  claim if fails { identical(self, old self) }
  claim if succeeds {
    result == old @consoles.size and @consoles.size == result + 1 and @is_playing(result)
  }

  claim every at, console in old @consoles { identical(@consoles[at], console) }

  host = @consoles.first_where(console => not console.has_run_out) else fail OutOfMemory {}
  heap = ScriptHeap.load(host.heap.save(), memory, nursery)
  @consoles.push(SimulatedConsole { heap, game: host.game })
  @consoles.size - 1
}

fn Lobby.compare<Game: Owned + Equal>(self) -> u64 fails Desync | OutOfMemory {
  claim if succeeds { @agrees_on(result) }
  claim if fails Desync(desync) { @are_out_of_step(desync.first, desync.second) }
  claim (fails OutOfMemory) == @is_deserted()

  first = @consoles.find_where(console => not console.has_run_out) else fail OutOfMemory {}
  checksum = @consoles[first].heap.checksum()
  for second in first + 1..@consoles.size {
    invariant every at in 0..second { @is_in_step(at, first, checksum) }

    other = @consoles[second]
    if other.has_run_out { continue }
    if other.heap.checksum() != checksum or other.game != @consoles[first].game {
      fail Desync { frame: @frames - 1, first, second }
    }
  }

  checksum
}
