import crc
import ./lockstep { NoSuchSlot }

fn lobby_of(memories: [Int]) -> Lobby<Int> {
  Lobby.new(memories.map(memory => ScriptHeap.new(memory)), 0)
}

fn churn(edit heap: ScriptHeap) {
  for tag in 0..100 {
    object = heap.allocate(numbers: 2)
    _ = heap.watch(object, tag)
    heap.release(object)
  }
}

test "consoles that collect at different times stay in step" {
  var lobby = lobby_of([24, 1000, 1 << 20])
  for _ in 0..3 {
    _ = lobby.play((edit heap, edit _) => churn(edit heap))
    checksum = lobby.play((edit heap, edit notices) => { notices += heap.checkpoint().size })
    expect lobby.consoles.all(console => console.heap.checksum() == checksum)
  }

  expect lobby.consoles.map(console => console.game) == [300, 300, 300]
}

test "a game that looks at its console's memory is caught" {
  var lobby = lobby_of([1 << 20, 1 << 19, 1000])
  _ = lobby.play((edit heap, edit _) => churn(edit heap))
  leaks_into_heap = each(false, true)
  expect lobby.play((edit heap, edit score) => {
    used = heap.used_bytes()
    if leaks_into_heap { heap.set_number(heap.allocate(numbers: 1), 0, used) } else { score = used }
  }) fails Desync { frame: 1, first: 0, second: 2 }
}

fn grow(edit lobby: Lobby<Int>) {
  _ = lobby.play((edit heap, edit frames) => {
    frames += 1
    _ = heap.allocate()
  })
}

test "a console that runs out of memory leaves, and the others play on" {
  var lobby = lobby_of([8, 24, 16])
  for _ in 0..3 { grow(edit lobby) }
  expect lobby.consoles.map(console => console.has_run_out) == [true, false, true]
  expect lobby.consoles.map(console => console.game) == [2, 3, 3]
  expect grow(edit lobby) fails OutOfMemory {}
}

test "a script's own failure is passed on before the later consoles play" {
  var lobby = lobby_of([100, 200])
  expect lobby.play((edit heap, edit score) => {
    score += 1
    _ = heap.number(heap.allocate(), 0)
  }) fails NoSuchSlot.number(0)

  expect lobby.consoles.map(console => console.game) == [1, 0]
  expect lobby.consoles.all(console => not console.has_run_out)
}

test "a desync names two consoles that are still playing" {
  var lobby = lobby_of([0, 16, 1000])
  _ = lobby.play((edit heap, edit _) => { _ = heap.allocate() })
  expect lobby.consoles.map(console => console.has_run_out) == [true, false, false]

  _ = lobby.play((edit heap, edit score) => {
    for _ in 0..3 { heap.release(heap.allocate()) }
    score = heap.used_bytes()
  }) catch desync {
    expect "{desync}" == "consoles 1 and 2 are out of step after frame 1"
    return
  }

  panic("the scores were meant to differ")
}

fn counts(lobby: Lobby<Int>) -> List<Int?> {
  lobby.consoles.map(console => if console.has_run_out { none } else { some(console.game) })
}

test "a player whose console ran out of memory joins as a new one" {
  var lobby = lobby_of([16, 1000])
  for _ in 0..3 { grow(edit lobby) }
  expect lobby.join(16) fails OutOfMemory {}
  expect counts(lobby) == [none, 3]

  expect lobby.join(32) == 2
  expect counts(lobby) == [none, 3, 3]
  grow(edit lobby)
  expect counts(lobby) == [none, 4, 4]
  grow(edit lobby)
  expect counts(lobby) == [none, 5, none]
}

test "a small console joins a long game, and keeps up" {
  var lobby = lobby_of([100, 1 << 20])
  for frame in 0..2000 {
    if frame == 1000 { expect lobby.join(40) == 2 }
    _ = lobby.play((edit heap, edit count) => {
      count += 1
      heap.release(heap.allocate(numbers: 4))
    })
  }

  expect counts(lobby) == [2000, 2000, 2000]
}

test "nobody can join once all the consoles have left" {
  var lobby = lobby_of([0])
  expect grow(edit lobby) fails OutOfMemory {}
  expect lobby.join(1000) fails OutOfMemory {}
  expect lobby.consoles.size == 1
}

test "a console joins from the first one that's playing, with its own nursery" {
  var lobby = lobby_of([0, 1000, 2000])
  grow(edit lobby)
  lobby.consoles[2].game = 9
  expect lobby.join(1 << 20, nursery: 80) == 3 and lobby.join(1 << 20) == 4
  expect counts(lobby) == [none, 1, 9, 1, 1]

  lobby.consoles[2].game = 1
  _ = lobby.play((edit heap, edit _) => churn(edit heap))
  expect lobby.consoles[3].heap.young_collections > 0
  expect lobby.consoles[4].heap.young_collections == 0
}

test "a forged count of roots can't crash a later join" {
  var bytes = ScriptHeap.new(0).save()
  bytes.truncate(bytes.size - 8)
  bytes.store_le64(16, 1 << 62)
  bytes.put_le64(crc.crc64(0, bytes))

  var lobby = Lobby.new([ScriptHeap.load(bytes, 1000)], 0)
  grow(edit lobby)
  expect lobby.join(1000) fails BadSave {}
  expect counts(lobby) == [1]
}
