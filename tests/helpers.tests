import lockstep { Root, ScriptHeap, Watch }

// Makes an object of three words, which has one link and has `label` as its number.
pub fn labeled(edit heap: ScriptHeap, label: Int) -> Root {
  object = heap.allocate(links: 1, numbers: 1)
  heap.set_number(object, 0, label)
  object
}

// Follows first links from `start` until one is empty, and returns the labels that it comes to.
pub fn labels_after(edit heap: ScriptHeap, start: Root) -> List<Int> {
  var labels = List<Int>(), at = heap.duplicate(start)
  while heap.follow(at, 0) is some(next) {
    labels.push(heap.number(next, 0))
    heap.release(at)
    at = next
  }

  heap.release(at)
  labels
}

pub fn make_garbage(edit heap: ScriptHeap, objects: Int) {
  for _ in 0..objects { heap.release(labeled(edit heap, -1)) }
}

// Returns a radar, whose one link leads weakly to a released ship, and the watch on that ship. The
// two objects take 32 bytes.
pub fn radar_and_lost_ship(edit heap: ScriptHeap) -> (Root, Watch) {
  (radar, ship) = (heap.allocate(links: 1), heap.allocate(numbers: 1))
  heap.set_number(ship, 0, 100)
  heap.set_weak_link(radar, 0, ship)
  watch = heap.watch(ship, tag: 7)
  heap.release(ship)
  (radar, watch)
}

// A small heap whose save has every kind of word that the format does.
pub fn every_kind_of_word() -> ScriptHeap {
  var heap = ScriptHeap.new(1000)
  freed = heap.allocate(numbers: 5)
  holder = heap.allocate(links: 3, numbers: 2)
  (strong, weak) = (heap.allocate(), heap.allocate(numbers: 1))
  _ = heap.duplicate(holder)
  heap.set_link(holder, 0, strong)
  heap.set_weak_link(holder, 1, weak)
  heap.set_number(holder, 0, -2)
  heap.set_number(weak, 0, 1 << 40)
  _ = heap.watch(freed, tag: -7)
  _ = heap.cancel(heap.watch(holder, tag: 8))
  _ = heap.watch(weak, tag: 9)
  for root in [strong, freed, weak] { heap.release(root) }
  heap
}
