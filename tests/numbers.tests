// Roots and watches as the plain numbers that a game sends with a save.
import lockstep { Released, ScriptHeap }
import ./helpers { every_kind_of_word, labeled }

const odd_numbers: List<Int> = [
  Int.min_value(),
  -(1 << 32),
  1 << 32,
  (1 << 32) + 1,
  Int.max_value(),
]

test "the same calls give the same numbers, which later releases keep" {
  var heap = ScriptHeap.new(each(16, 1 << 20))
  for _ in 0..100 { heap.release(heap.allocate()) }
  (first, second) = (heap.allocate(), heap.allocate())
  expect first.to_numbers() == (0, 101) and second.to_numbers() == (1, 102)
  expect heap.watch(first, tag: 9).to_number() == 1
}

test "a released root stays released, even when its entry is used again" {
  var heap = ScriptHeap.new(1000)
  released = labeled(edit heap, 1)
  heap.release(released)
  var loaded = ScriptHeap.load(heap.save(), 1000)
  root = try loaded.root_from(released.to_numbers())
  expect loaded.number(root, 0) fails Released {}
  _ = labeled(edit loaded, 2)
  expect loaded.number(root, 0) fails Released {}
}

test "a canceled or delivered watch stays finished, and a waiting one can be canceled" {
  var heap = ScriptHeap.new(1000)
  (kept, dead) = (heap.allocate(), heap.allocate())
  watches = [heap.watch(kept, 1), heap.watch(dead, 2), heap.watch(kept, 3)]
  heap.release(dead)
  expect heap.checkpoint().size == 1 and heap.cancel(watches[0])

  var loaded = ScriptHeap.load(heap.save(), 1000)
  for at, watch in watches {
    expect loaded.cancel(try loaded.watch_from(watch.to_number())) == (at == 2)
  }
}

test "made-up numbers never give a root that isn't held, now or later" {
  var heap = every_kind_of_word()
  if each(false, true) { heap = ScriptHeap.load(heap.save(), 1000) }
  numbers = odd_numbers + List.filled_by(40, n => n - 20)
  made_up = numbers.flat_map(index => numbers.filter_map(serial => heap.root_from((index, serial))))

  for _ in 0..2 {
    working = made_up.filter(root => heap.is_same_object(root, root) catch Released(_) { false })
    expect working.map(root => root.to_numbers()) == [(1, 2), (4, 5)]
    for _ in 0..10 { _ = heap.allocate() }
  }
}

test "made-up numbers never give a watch that's yet to be made" {
  heap = every_kind_of_word()
  numbers = odd_numbers + List.filled_by(40, n => n - 20)
  expect numbers.filter(number => heap.watch_from(number) is not none) == [1, 2, 3]
}
