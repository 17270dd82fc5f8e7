// Saves and loads at sizes that take a built program. A Stet test counts a step for each word of a
// new heap, though the system only provides the pages that are used.
import lockstep { ScriptHeap }

const memory = 1 << 30

// This takes a fraction of a second. Going through the whole heap each time would take an hour.
fn move_a_small_game() {
  var heap = ScriptHeap.new(memory)
  _ = heap.allocate(links: 1, numbers: 1)
  start = Clock.monotonic()
  for _ in 0..10_000 {
    heap = ScriptHeap.load(heap.save(), memory)
    if Clock.monotonic() - start > 60s { panic("the time goes with the heap's size") }
  }
}

// Returns the best of several times for that many rollbacks, since a busy machine can hold up any
// one. `numbers` is the size of the heap's one object.
fn time_rollbacks(size: Int, numbers: Size, count: Int) -> Duration {
  var heap = ScriptHeap.new(size), best = 1h
  object = heap.allocate(numbers: numbers)
  heap.set_number(object, 0, 100)
  for _ in 0..5 {
    start = Clock.monotonic()
    for _ in 0..count { heap = ScriptHeap.load(heap.save(), size) }
    best = min(best, Clock.monotonic() - start)
  }

  if heap.number(object, 0) != 100 { panic("a rollback changed a number") }
  best
}

fn roll_back_one_object() {
  for megabytes in [7, 42, 60, 256] {
    took = time_rollbacks(megabytes * 1_000_000, numbers: 1, count: 1000)
    if took > 30ms { panic("1,000 rollbacks took {took} in {megabytes} MB") }
  }
}

// A heap of any size should take about as long as one that the save fills.
fn roll_back_at_every_size() {
  for numbers in [1, 100, 10_000] {
    var size = 8 * (1 + numbers)
    exact_fit = time_rollbacks(size, numbers, count: 20)
    while size < 1 << 35 {
      took = time_rollbacks(size, numbers, count: 20)
      if took > exact_fit * 5 + 500us { panic("{took} in {size} bytes, against {exact_fit}") }
      size += size / 2
    }
  }
}

// Neither of its counts fits in a header.
fn move_a_huge_object() {
  var heap = ScriptHeap.new(memory)
  (links, numbers) = ((1 << 23) + 1, 300)
  object = heap.allocate(links, numbers)
  heap.set_weak_link(object, links - 1, object)
  heap.set_number(object, numbers - 1, Int.min_value())

  bytes = heap.save()
  var loaded = ScriptHeap.load(bytes, heap.used_bytes())
  is_intact = loaded.save() == bytes
    and loaded.link_count(object) == links
    and loaded.number(object, numbers - 1) == Int.min_value()
    and loaded.follow(object, links - 1) is not none
  if not is_intact { panic("a huge object was changed") }
}

fn main() {
  move_a_small_game()
  roll_back_one_object()
  roll_back_at_every_size()
  move_a_huge_object()
}
