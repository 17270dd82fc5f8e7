import lockstep { ScriptHeap }
import ./helpers { labeled, labels_after, make_garbage }

test "a young object survives if only an old one links to it" {
  var heap = ScriptHeap.new(1000)
  holder = labeled(edit heap, 0)
  heap.collect()

  // The link is set several times, and must still be moved only once.
  is_weak = each(false, true)
  for label in 1..=3 {
    make_garbage(edit heap, 1)
    target = labeled(edit heap, label)
    heap.set_link(holder, 0, none)
    if is_weak { heap.set_weak_link(holder, 0, target) } else { heap.set_link(holder, 0, target) }
    heap.release(target)
  }

  heap.collect_young()
  expect heap.used_bytes() == 48
  expect labels_after(edit heap, holder) == [3]
}

test "an old object that has died keeps nothing from a full collection" {
  var heap = ScriptHeap.new(1000)
  holder = labeled(edit heap, 0)
  heap.collect()
  target = labeled(edit heap, 1)
  heap.set_link(holder, 0, target)
  heap.release(target)
  heap.release(holder)
  heap.collect()
  expect heap.used_bytes() == 0
}

test "short-lived garbage is recovered without collecting the old objects" {
  var heap = ScriptHeap.new(each(8_100, 1 << 20), nursery: 1000)
  _ = heap.allocate(numbers: 1000)
  make_garbage(edit heap, 10_000)
  expect heap.full_collections <= 1
  expect heap.used_bytes() <= 8008 + 1024
}

test "temporaries that are in use during a collection don't become old" {
  var heap = ScriptHeap.new(12_000, nursery: 1000)
  holder = heap.allocate(links: 1, numbers: 1000)
  heap.collect()
  for label in 0..10_000 {
    latest = labeled(edit heap, label)
    heap.set_link(holder, 0, latest)
    heap.release(latest)
    make_garbage(edit heap, label % 3)
    expect labels_after(edit heap, holder) == [label]
  }

  expect heap.young_collections > 100 and heap.full_collections == 1
}

// Both would take billions of steps, and exceed a test's limit, if each collection read the table.
test "garbage is recovered quickly after a level's objects have all been released" {
  var heap = ScriptHeap.new(1 << 20, nursery: 0)
  for root in List.filled_by(100_000, _ => heap.allocate()) { heap.release(root) }
  heap.collect()
  make_garbage(edit heap, 100_000)
  expect heap.full_collections == 1
}

test "watched garbage is recovered quickly when no object is old" {
  var heap = ScriptHeap.new(8)
  for tag in 0..300_000 {
    object = heap.allocate()
    _ = heap.watch(object, tag)
    heap.release(object)
  }

  expect heap.checkpoint().size == 300_000
}
