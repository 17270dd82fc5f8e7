import lockstep { ScriptHeap }
import ./helpers { labeled, make_garbage }

// Each case but the first makes `scene` differ in one way that a script could find out about.
type Difference =
  | nothing
  | number_behind_weak_link
  | shape
  | link_target
  | link_strength
  | root_target
  | released_root
  | tag
  | watch_target
  | canceled_watch
  | watched_object_lives

fn scene(memory: Int, difference: Difference) -> ScriptHeap {
  var heap = ScriptHeap.new(memory)
  make_garbage(edit heap, 10)
  (a, b) = (labeled(edit heap, 1), labeled(edit heap, 1))
  hidden = labeled(edit heap, if difference == :number_behind_weak_link { 3 } else { 2 })
  doomed = labeled(edit heap, 4)
  _ = if difference == :shape { heap.allocate(links: 1) } else { heap.allocate(numbers: 1) }

  heap.set_link(hidden, 0, if difference == :link_target { a } else { b })
  heap.set_weak_link(a, 0, hidden)
  if difference == :link_strength { heap.set_link(a, 0, hidden) }
  if difference == :watched_object_lives { heap.set_link(b, 0, doomed) }

  _ = heap.watch(if difference == :watch_target { a } else { b }, 0)
  watch = heap.watch(doomed, if difference == :tag { 8 } else { 7 })
  if difference == :canceled_watch { _ = heap.cancel(watch) }

  extra = heap.duplicate(if difference == :root_target { a } else { b })
  if difference == :released_root { heap.release(extra) }
  heap.release(hidden)
  heap.release(doomed)
  make_garbage(edit heap, 10)
  heap
}

test "the checksum doesn't depend on memory, or on what has been collected" {
  difference = each(Difference.all)
  var small = scene(136, difference), large = scene(1 << 20, difference)
  expect small.used_bytes() != large.used_bytes()
  expect small.checksum() == large.checksum()

  large.collect()
  expect small.checksum() == large.checksum()
}

test "each difference that a script could see changes the checksum" {
  checksums = Difference.all.map(difference => scene(1000, difference).checksum())
  expect Set.of(checksums).size == checksums.size
}

test "what's in the garbage doesn't count" {
  checksums = [1, 200].map(numbers => {
    var heap = ScriptHeap.new(1 << 20)
    heap.release(heap.allocate(numbers: numbers))
    kept = labeled(edit heap, 1)
    heap.set_link(kept, 0, kept)
    heap.checksum()
  })

  expect checksums[0] == checksums[1]
}

test "a console that misses a checkpoint is found out" {
  var punctual = scene(1000, :nothing)
  _ = punctual.checkpoint()
  expect punctual.checksum() != scene(1000, :nothing).checksum()
}

test "a copy of a heap is a snapshot, in which the same roots work" {
  var heap = ScriptHeap.new(1000)
  object = labeled(edit heap, 1)
  snapshot = copy heap
  heap.set_number(object, 0, 2)
  expect snapshot.number(object, 0) == 1 and snapshot.checksum() != heap.checksum()

  heap.set_number(object, 0, 1)
  expect snapshot.checksum() == heap.checksum()
}
