import lockstep { Notice, OutOfMemory, Root, ScriptHeap }
import ../lobby { Lobby }
import ./helpers { labeled, labels_after, make_garbage, radar_and_lost_ship }

// Returns the notices' tags, or none if there was no checkpoint.
fn tags_over(edit heap: ScriptHeap, limit: Int) -> List<Int>? {
  notices = try heap.checkpoint_if_over(limit)
  notices.map(notice => notice.tag)
}

test "exactly the limit isn't over it, and a checkpoint may have no notices" {
  var heap = ScriptHeap.new(64 * 1024)
  expect heap.checkpoint_if_over(0) is none
  _ = heap.allocate()
  expect heap.checkpoint_if_over(8) is none
  expect heap.checkpoint_if_over(7) == some(List<Notice>())
}

test "a dead object behind a weak link counts until its checkpoint" {
  var heap = ScriptHeap.new(64 * 1024)
  (radar, _) = radar_and_lost_ship(edit heap)
  before = heap.checksum()
  expect tags_over(edit heap, 32) is none
  expect heap.checksum() == before
  ship = heap.follow(radar, 0) else panic("there hasn't been a checkpoint")
  expect heap.number(ship, 0) == 100
  heap.release(ship)

  expect tags_over(edit heap, 31) == some([7])
  expect heap.follow(radar, 0) is none
  expect tags_over(edit heap, 31) is none
}

test "the checkpoint is an ordinary one, and comes every time if the live objects are over" {
  var heap = ScriptHeap.new(64 * 1024)
  radar = heap.allocate(links: 3)
  (a, b, c) = (heap.allocate(numbers: 1), heap.allocate(numbers: 1), heap.allocate(numbers: 1))
  for index, ship in [a, b, c] { heap.set_weak_link(radar, index, ship) }
  for (ship, tag) in [(c, 3), (a, 1), (b, 2)] { _ = heap.watch(ship, tag) }
  for ship in [a, c] { heap.release(ship) }
  var ordinary = copy heap
  _ = ordinary.checkpoint()

  expect tags_over(edit heap, 80) is none
  expect tags_over(edit heap, 79) == some([3, 1])
  expect heap.checksum() == ordinary.checksum()
  for _ in 0..2 { expect tags_over(edit heap, 47) == some([]) }
  expect tags_over(edit heap, 48) is none
  expect heap.is_same_object(heap.follow(radar, 1) else panic("B is alive"), b)
}

test "a limit makes room in a full heap, unless it's larger than the heap" {
  var heap = ScriptHeap.new(32)
  _ = radar_and_lost_ship(edit heap)
  expect heap.allocate() fails OutOfMemory {}
  expect tags_over(edit heap, each(1_000_000, Int.max_value())) is none
  expect tags_over(edit heap, 24) == some([7])
  _ = heap.allocate()
}

// `tags` is what the latest frame's limit gave.
data Game { radar: Root? = none, tags: List<Int>? = none }

test "consoles of different sizes have their checkpoints in the same frames" {
  var lobby = Lobby.new([ScriptHeap.new(136), ScriptHeap.new(1 << 20)], Game {})
  _ = lobby.play((edit heap, edit game) => { game.radar = heap.allocate(links: 10) })
  for k in 1..=30 {
    _ = lobby.play((edit heap, edit game) => {
      ship = heap.allocate(numbers: 1)
      heap.set_weak_link(game.radar else panic("the first frame made it"), k % 10, ship)
      _ = heap.watch(ship, tag: k)
      heap.release(ship)
      game.tags = tags_over(edit heap, 130)
    })

    expected: List<Int>? = if k % 3 == 0 { [k - 2, k - 1, k] } else { none }
    expect lobby.consoles.all(console => console.game.tags == expected)
  }

  expect lobby.consoles.all(console => not console.has_run_out)
}

test "garbage doesn't count, whether it's young, old, watched or already freed" {
  var heap = ScriptHeap.new(each(104, 1 << 20))
  (radar, _) = radar_and_lost_ship(edit heap)
  (holder, held) = (labeled(edit heap, 0), labeled(edit heap, 1))
  heap.set_link(holder, 0, held)
  _ = heap.watch(held, tag: 8)
  if each(false, true) { heap.collect() }
  for root in [holder, held] { heap.release(root) }
  make_garbage(edit heap, 100)
  if each(false, true) { heap.collect() }

  expect tags_over(edit heap, 32) is none
  make_garbage(edit heap, 100)
  expect tags_over(edit heap, 31) == some([7, 8])
  expect heap.follow(radar, 0) is none
}

test "a chain of weak links counts to its end, with wide objects at their usual size" {
  var heap = ScriptHeap.new(1000)
  objects = List.filled_by(3, at => labeled(edit heap, at << 40))
  for at in 1..3 { heap.set_weak_link(objects[at - 1], 0, objects[at]) }
  for object in objects[1..] { heap.release(object) }

  expect tags_over(edit heap, 72) is none
  expect labels_after(edit heap, objects[0]) == [1 << 40, 2 << 40]
  expect tags_over(edit heap, 71) == some([])
  expect labels_after(edit heap, objects[0]) == []
}
