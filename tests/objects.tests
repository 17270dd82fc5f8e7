import lockstep { NoSuchSlot, OutOfMemory, Released, ScriptHeap }

test "a new object has empty links and zeros" {
  var heap = ScriptHeap.new(1024)
  object = heap.allocate(links: 2, numbers: 3)
  expect heap.link_count(object) == 2 and heap.number_count(object) == 3
  expect heap.follow(object, each(0..2)) is none
  expect heap.number(object, each(0..3)) == 0
}

test "a number keeps all 64 bits" (value: Int) {
  var heap = ScriptHeap.new(1024)
  object = heap.allocate(links: 1, numbers: 2)
  heap.set_number(object, 0, value)
  expect heap.number(object, 0) == value
  expect heap.number(object, 1) == 0 and heap.follow(object, 0) is none
}

test "a link leads to its target until it's emptied" {
  var heap = ScriptHeap.new(1024)
  holder = heap.allocate(links: 1)
  target = heap.allocate()
  heap.set_link(holder, 0, target)
  found = heap.follow(holder, 0) else panic("the link was just set")
  expect heap.is_same_object(found, target) and not heap.is_same_object(found, holder)

  heap.set_link(holder, 0, none)
  expect heap.follow(holder, 0) is none
}

test "an index outside the object is refused" {
  var heap = ScriptHeap.new(1024)
  object = heap.allocate(links: 2, numbers: 2)
  index = each(Int.min_value(), -1, 2, Int.max_value())
  expect heap.follow(object, index) fails NoSuchSlot.link(_)
  expect heap.set_link(object, index, object) fails NoSuchSlot.link(_)
  expect heap.number(object, index) fails NoSuchSlot.number(_)
  expect heap.set_number(object, index, 1) fails NoSuchSlot.number(_)
}

test "a released root is refused, and its duplicate still works" {
  var heap = ScriptHeap.new(1024)
  first = heap.allocate(links: 1, numbers: 1)
  second = heap.duplicate(first)
  heap.release(first)
  expect heap.number(first, 0) fails Released {}
  expect heap.set_link(second, 0, first) fails Released {}
  expect heap.release(first) fails Released {}
  expect heap.number(second, 0) == 0
}

test "objects can fill the memory to its last word" {
  var heap = ScriptHeap.new(80)
  _ = heap.allocate(links: 3, numbers: 5)
  expect heap.allocate(numbers: 1) fails OutOfMemory {}
  _ = heap.allocate()
  expect heap.allocate() fails OutOfMemory {}
}

test "a huge object is refused" {
  var heap = ScriptHeap.new(each(0, 1024))
  expect heap.allocate(
    links: each(1 << 32, 1 << 56),
    numbers: each(0, 1 << 56),
  ) fails OutOfMemory {}
}

fn failure_of<E: Shown>(call: fn() fails E) -> Text {
  call() catch e { return "{e}" }
  "no failure"
}

test "a failed call says why, and uses up no room, root or watch" {
  var heap = ScriptHeap.new(1000)
  (a, b) = (heap.allocate(links: 1, numbers: 1), heap.allocate())
  heap.release(b)
  before = heap.checksum()

  expect failure_of(() => heap.set_weak_link(a, 1, a)) == "the object has no link 1"
  expect failure_of(() => heap.set_weak_link(a, 1, b)) == "the root has been released"
  expect failure_of(() => { _ = heap.duplicate(b) }) == "the root has been released"
  expect failure_of(() => { _ = heap.watch(b, tag: 0) }) == "the root has been released"
  expect failure_of(() => { _ = heap.number(a, -1) }) == "the object has no number -1"
  expect failure_of(() => { _ = heap.allocate(numbers: 122) }) == "the script heap is out of memory"
  expect failure_of(() => { _ = ScriptHeap.load([], 1000) })
    == "the save is damaged, or has an unknown version"

  expect heap.checksum() == before
  expect heap.allocate(numbers: 121).to_numbers() == (1, 3)
  expect heap.watch(a, tag: 0).to_number() == 1
}
