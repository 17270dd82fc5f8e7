// Plays a game with a million live objects on a tight, a middling and a roomy console, and on one
// that joins late. They have to stay in step, and to get the weak reads and the notices that the
// game works out for itself.
import lockstep { Root, ScriptHeap }
import random
import ../lobby { Lobby }

const size = 1_000_000
const kills_per_frame = 50_000

// Each entity is in `world`, and `radar` has a weak link to the one that was first in its place.
// `dying` has the ids that the next checkpoint should give notices for.
data Game { world: Root, radar: Root, next_id: Int = 0, dying: List<Int> = [] }

fn spawn(edit heap: ScriptHeap, edit game: Game, place: Int) {
  entity = heap.allocate(numbers: 1)
  heap.set_number(entity, 0, game.next_id)
  heap.set_link(game.world, place, entity)
  if game.next_id < size { heap.set_weak_link(game.radar, place, entity) }
  _ = heap.watch(entity, tag: game.next_id)
  heap.release(entity)
  game.next_id += 1
}

fn id_at(edit heap: ScriptHeap, list: Root, place: Int) -> Int? {
  entity = try heap.follow(list, place)
  id = heap.number(entity, 0)
  heap.release(entity)
  id
}

fn play_frame(edit heap: ScriptHeap, edit game: Game, frame: Int) {
  var rng = random.new(u64(frame))
  for _ in 0..kills_per_frame {
    place = rng.below(size)
    id = id_at(edit heap, game.world, place) else panic("an entity was lost")
    game.dying.push(id)
    spawn(edit heap, edit game, place)
    for _ in 0..10 { heap.release(heap.allocate(links: 1, numbers: 2)) }
  }

  for id in game.dying {
    if id < size and id_at(edit heap, game.radar, id) != id { panic("a link was cleared early") }
  }

  if frame % 4 != 0 { return }
  if heap.checkpoint().map(notice => notice.tag) != game.dying.sorted() { panic("wrong notices") }
  game.dying.clear()
  for place in 0..size {
    is_first = id_at(edit heap, game.world, place) == place
    if id_at(edit heap, game.radar, place) != if is_first { some(place) } else { none } {
      panic("a weak link is wrong after a checkpoint")
    }
  }
}

fn main() {
  var heaps = [35_000_000, 40_000_000, 200_000_000].map(memory => ScriptHeap.new(memory))

  // The same calls give the same roots, so one Game fits all the heaps.
  var games = List<Game>()
  for edit heap in heaps {
    var game = Game { world: heap.allocate(links: size), radar: heap.allocate(links: size) }
    for place in 0..size { spawn(edit heap, edit game, place) }
    games.push(game)
  }

  var lobby = Lobby.new(heaps, games[0])
  for frame in 1..=8 {
    if frame == 3 { _ = lobby.join(36_000_000) }
    _ = lobby.play((edit heap, edit game) => play_frame(edit heap, edit game, frame))
  }

  if lobby.consoles.any(console => console.has_run_out) { panic("a console ran out of memory") }
  full = lobby.consoles.map(console => console.heap.full_collections)
  if full[0] == full[2] {
    panic("the consoles were meant to collect at different times")
  }

  Console.print("in step, after {full} full private collections")
}
