// A small sea battle, played on four consoles at once. A radar has weak links to three ships, and
// each frame makes a spray of short-lived objects. The consoles collect at very different times,
// and still see each ship vanish in the same frame.
import lockstep { Root, ScriptHeap }
import ../lobby { Lobby }

const names: List<Text> = ["Gull", "Tern", "Heron"]
const memories = [64, 256, 20_000, 4_000_000]

// `ships` has a root for each ship that's afloat, by its number. `report` is what the player saw in
// the latest frame.
data Game { radar: Root? = none, ships: Map<Int, Root> = Map(), report: Text = "" }

fn set_up(edit heap: ScriptHeap, edit game: Game) {
  radar = heap.allocate(links: names.size)
  for number in 0..names.size {
    ship = heap.allocate(numbers: 1)
    heap.set_number(ship, 0, number)
    heap.set_weak_link(radar, number, ship)
    _ = heap.watch(ship, tag: number)
    game.ships[number] = ship
  }

  game.radar = radar
}

// The ship each frame sinks, if it sinks one.
table sinking(frame: Int) -> Int? {
  2    => 2
  3    => 0
  6    => 1
  else => none
}

fn play_frame(edit heap: ScriptHeap, edit game: Game, frame: Int) {
  var events = List<Text>()
  if sinking(frame) is some(number) and game.ships.swap_remove(number) is some(ship) {
    heap.release(ship)
    events.push("{names[number]} sinks")
  }

  for _ in 0..10_000 { heap.release(heap.allocate(numbers: 3)) }

  // Every console has a checkpoint in the same frames.
  if frame % 4 == 0 {
    events.push("checkpoint")
    for notice in heap.checkpoint() { events.push("notice for {names[notice.tag]}") }
  }

  radar = game.radar else panic("set_up comes first")
  game.report = "{scan(edit heap, radar).pad_end(17)}{events.join(", ")}".trim_end()
}

fn scan(edit heap: ScriptHeap, radar: Root) -> Text {
  var blips = List<Text>()
  for index in 0..heap.link_count(radar) {
    ship = heap.follow(radar, index) else continue
    blips.push(names[heap.number(ship, 0)])
    heap.release(ship)
  }

  blips.join(" ")
}

fn main() {
  var lobby = Lobby.new(memories.map(memory => ScriptHeap.new(memory)), Game {})
  _ = lobby.play((edit heap, edit game) => set_up(edit heap, edit game))

  Console.print("frame  checksum          radar            events")
  for frame in 1..=8 {
    // This would fail if the consoles disagreed, so any one of them can give the report.
    checksum = lobby.play((edit heap, edit game) => play_frame(edit heap, edit game, frame))
    Console.print(
      "{frame}      {checksum.hex(16)}  {lobby.consoles[memories.size - 1].game.report}"
    )
  }

  Console.print("")
  for at, console in lobby.consoles {
    collections = console.heap.young_collections + console.heap.full_collections
    outcome = if console.has_run_out {
      "ran out of memory, and left"
    } else {
      "stayed in step, with {collections} private collections"
    }

    Console.print("The console with {memories[at]} bytes {outcome}.")
  }
}
