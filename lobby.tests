import ./lockstep { NoSuchSlot }

fn lobby_of(memories: [Int]) -> Lobby<Int> {
  Lobby.new(memories.map(memory => ScriptHeap.new(memory)), 0)
}

fn churn(edit heap: ScriptHeap) {
  for tag in 0..100 {
    object = heap.allocate(numbers: 2)
    _ = heap.watch(object, tag)
    heap.release(object)
  }
}

test "consoles that collect at different times stay in step" {
  var lobby = lobby_of([24, 1000, 1 << 20])
  for _ in 0..3 {
    _ = lobby.play((edit heap, edit _) => churn(edit heap))
    checksum = lobby.play((edit heap, edit notices) => { notices += heap.checkpoint().size })
    expect lobby.consoles.all(console => console.heap.checksum() == checksum)
  }

  expect lobby.consoles.map(console => console.game) == [300, 300, 300]
}

test "a game that looks at its console's memory is caught" {
  var lobby = lobby_of([1 << 20, 1 << 19, 1000])
  _ = lobby.play((edit heap, edit _) => churn(edit heap))
  leaks_into_heap = each(false, true)
  expect lobby.play((edit heap, edit score) => {
    used = heap.used_bytes()
    if leaks_into_heap { heap.set_number(heap.allocate(numbers: 1), 0, used) } else { score = used }
  }) fails Desync { frame: 1, first: 0, second: 2 }
}

fn grow(edit lobby: Lobby<Int>) {
  _ = lobby.play((edit heap, edit frames) => {
    frames += 1
    _ = heap.allocate()
  })
}

test "a console that runs out of memory leaves, and the others play on" {
  var lobby = lobby_of([8, 24, 16])
  for _ in 0..3 { grow(edit lobby) }
  expect lobby.consoles.map(console => console.has_run_out) == [true, false, true]
  expect lobby.consoles.map(console => console.game) == [2, 3, 3]
  expect grow(edit lobby) fails OutOfMemory {}
}

test "a script's own failure is passed on" {
  var lobby = lobby_of([100, 200])
  expect lobby.play((edit heap, edit score) => {
    score = heap.number(heap.allocate(), 0)
  }) fails NoSuchSlot.number(0)

  expect lobby.consoles.all(console => not console.has_run_out)
}
