import lockstep { Root, ScriptHeap }

// Makes an object of three words, which has one link and has `label` as its number.
pub fn labeled(edit heap: ScriptHeap, label: Int) -> Root {
  object = heap.allocate(links: 1, numbers: 1)
  heap.set_number(object, 0, label)
  object
}

// Follows first links from `start` until one is empty, and returns the labels that it comes to.
pub fn labels_after(edit heap: ScriptHeap, start: Root) -> List<Int> {
  var labels = List<Int>(), at = heap.duplicate(start)
  while heap.follow(at, 0) is some(next) {
    labels.push(heap.number(next, 0))
    heap.release(at)
    at = next
  }

  heap.release(at)
  labels
}

pub fn make_garbage(edit heap: ScriptHeap, objects: Int) {
  for _ in 0..objects { heap.release(labeled(edit heap, -1)) }
}
