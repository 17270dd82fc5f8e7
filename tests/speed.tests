// What a game did earlier mustn't slow down the recovery of its garbage. A test is stopped after 60
// billion steps, which these reach if each collection looks at all that a past has left behind. So
// don't give them a time limit, which would lift that.
import lockstep { ScriptHeap }

const past_size = 100_000
const collections = 100_000

// Something that a game has done `past_size` times.
type Past =
  | kept_objects
  | kept_roots
  | released_roots
  | linked_to_young_objects
  | watched_living_objects
  | watched_garbage
  | watched_old_garbage
  | canceled_watches
  | canceled_some_watches
  | received_notices

fn live_through(edit heap: ScriptHeap, past: Past) {
  match past {
    :kept_objects => for _ in 0..past_size { _ = heap.allocate() }
    :kept_roots => {
      object = heap.allocate()
      for _ in 0..past_size { _ = heap.duplicate(object) }
    }
    :released_roots => for root in List.filled_by(past_size, _ => heap.allocate()) {
      heap.release(root)
    }
    :linked_to_young_objects => {
      holder = heap.allocate(links: past_size)
      heap.collect()
      target = heap.allocate()
      for index in 0..past_size { heap.set_weak_link(holder, index, target) }
    }
    :watched_living_objects => for tag in 0..past_size { _ = heap.watch(heap.allocate(), tag) }
    :watched_garbage => watch_garbage(edit heap)
    :watched_old_garbage => {
      object = heap.allocate()
      for tag in 0..past_size { _ = heap.watch(object, tag) }
      heap.collect()
      heap.release(object)
    }
    :canceled_watches => {
      object = heap.allocate()
      for watch in List.filled_by(past_size, tag => heap.watch(object, tag)) {
        _ = heap.cancel(watch)
      }

      heap.release(object)
    }
    :canceled_some_watches => {
      watch_garbage(edit heap)
      object = heap.allocate()
      for tag in 0..past_size { _ = heap.cancel(heap.watch(object, tag)) }
    }
    :received_notices => {
      watch_garbage(edit heap)
      _ = heap.checkpoint()
    }
  }
}

fn watch_garbage(edit heap: ScriptHeap) {
  for tag in 0..past_size {
    object = heap.allocate()
    _ = heap.watch(object, tag)
    heap.release(object)
  }
}

fn heap_after(past: Past, has_old_object: Bool) -> ScriptHeap {
  var heap = ScriptHeap.new(1 << 20)
  if has_old_object { _ = heap.watch(heap.allocate(), tag: 0) }
  live_through(edit heap, past)
  heap.collect()
  heap
}

test "a young collection's time doesn't depend on the game's past" {
  var heap = heap_after(each(Past.all), has_old_object: each(false, true))
  used = heap.used_bytes()
  for _ in 0..collections {
    heap.release(heap.allocate())
    heap.collect_young()
  }

  expect heap.used_bytes() == used
}

// It does look at each living object and its watches, and at the whole table of roots.
test "a full collection's time doesn't depend on canceled watches, or those on freed objects" {
  past = each(
    Past.watched_garbage, :watched_old_garbage, :canceled_watches, :canceled_some_watches,
    :received_notices,
  )
  var heap = heap_after(past, has_old_object: each(false, true))
  used = heap.used_bytes()
  for _ in 0..collections {
    heap.release(heap.allocate())
    heap.collect()
  }

  expect heap.used_bytes() == used
}
