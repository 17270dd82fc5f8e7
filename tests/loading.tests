import lockstep { BadSave, Notice, OutOfMemory, Released, Root, ScriptHeap, Watch }
import ./helpers { every_kind_of_word, radar_and_lost_ship }
import ./model { sealed }

fn expect_ship_to_die(take heap: ScriptHeap, radar: Root, watch: Watch) {
  ship = heap.follow(radar, 0) else panic("the ship was lost")
  expect heap.number(ship, 0) == 100
  heap.release(ship)
  expect heap.checkpoint() == [Notice { watch, tag: 7 }]
  expect heap.follow(radar, 0) is none
}

test "an object that only a weak link leads to is saved, and needs room" {
  var heap = ScriptHeap.new(64 * 1024)
  (radar, watch) = radar_and_lost_ship(edit heap)
  expect ScriptHeap.load(heap.save(), 31) fails OutOfMemory {}
  loaded = ScriptHeap.load(heap.save(), 32)
  expect loaded.checksum() == heap.checksum()
  sent_radar = try loaded.root_from(radar.to_numbers())
  sent_watch = try loaded.watch_from(watch.to_number())
  expect_ship_to_die(loaded, sent_radar, sent_watch)
  expect_ship_to_die(heap, radar, watch)
}

// Returns a save of three dead objects' watches, and the one of those that was canceled.
fn save_owed_notices(memory: Int, collects: Bool) -> (List<u8>, Watch) {
  var heap = ScriptHeap.new(memory)
  (a, b, c) = (heap.allocate(), heap.allocate(), heap.allocate())
  watches = [heap.watch(c, 3), heap.watch(a, 1), heap.watch(b, 2), heap.watch(a, 4)]
  expect heap.cancel(watches[2])
  for root in [a, b, c] { heap.release(root) }
  if collects { heap.collect() }
  (heap.save(), watches[2])
}

test "notices that are owed are saved, whether or not their objects have been freed" {
  (bytes, canceled) = save_owed_notices(24, collects: true)
  expect bytes == save_owed_notices(1 << 20, collects: false).0

  var loaded = ScriptHeap.load(bytes, 0)
  expect not loaded.cancel(canceled)
  expect loaded.checkpoint().map(notice => notice.tag) == [3, 1, 4]
  expect loaded.checkpoint().is_empty()
}

fn make_four_and_watch(edit heap: ScriptHeap) -> (List<Root>, Watch) {
  roots = List.filled_by(4, _ => heap.allocate())
  (roots, heap.watch(roots[3], tag: 0))
}

test "a loaded heap hands out the same roots and watches" {
  var heap = ScriptHeap.new(1000)
  (a, b, c, d) = (heap.allocate(), heap.allocate(), heap.allocate(), heap.allocate())
  for root in [b, d, a] { heap.release(root) }
  var loaded = ScriptHeap.load(heap.save(), 40)

  expect make_four_and_watch(edit loaded) == make_four_and_watch(edit heap)
  expect loaded.checksum() == heap.checksum() and loaded.save() == heap.save()
  for either in [heap, loaded] {
    expect either.link_count(c) == 0
    expect either.link_count(b) fails Released {}
  }
}

test "a full heap saves, and loads into one of just its size" {
  var heap = ScriptHeap.new(2056)
  object = heap.allocate(links: 1, numbers: 255)
  heap.set_link(object, 0, object)
  numbers = [Int.min_value(), Int.max_value(), -1, 1 << 31] + List.filled(251, 0)
  for index in 0..4 { heap.set_number(object, index, numbers[index]) }
  expect ScriptHeap.load(heap.save(), 2048) fails OutOfMemory {}

  var loaded = ScriptHeap.load(heap.save(), 2056)
  for index, number in numbers { expect loaded.number(object, index) == number }
  target = try loaded.follow(object, 0)
  expect loaded.is_same_object(target, object)
  expect loaded.allocate() fails OutOfMemory {}
  for root in [object, target] { loaded.release(root) }
  _ = loaded.allocate()
}

test "an empty heap saves and loads" {
  expect ScriptHeap.load(ScriptHeap.new(0).save(), 0).checksum() == ScriptHeap.new(8).checksum()
}

test "a save that's cut short, added to or changed is bad, on a console of any size" {
  var heap = ScriptHeap.new(64 * 1024)
  _ = radar_and_lost_ship(edit heap)
  (bytes, memory) = (heap.save(), each(64 * 1024, 0))
  for size in 0..bytes.size {
    expect ScriptHeap.load(bytes[..size], memory) fails BadSave {}
  }

  for extra in [1, 8] {
    expect ScriptHeap.load(bytes + List.filled(extra, u8(0)), memory) fails BadSave {}
  }

  // These changes include each single bit's.
  for at in 0..bytes.size {
    for change in 1..256 {
      var damaged = copy bytes
      damaged[at] ^= u8(change)
      expect ScriptHeap.load(damaged, memory) fails BadSave {}
    }
  }
}

// The words between a save's first letters and its seal.
fn words_of(bytes: [u8]) -> List<Int> {
  bytes[8..bytes.size - 8].load_le64s(word => Int.wrap(word))
}

// Returns whether the bytes load. Either way, they have to keep the rules.
fn try_forgery(bytes: [u8]) -> Bool {
  var heap = ScriptHeap.load(bytes, 1000) catch BadSave(_) {
    expect ScriptHeap.load(bytes, 0) fails BadSave {}
    return false
  }

  expect heap.save() == bytes
  (used, checksum) = (heap.used_bytes(), heap.checksum())
  if used > 0 { expect ScriptHeap.load(bytes, used - 1) fails OutOfMemory {} }
  heap.collect()
  expect heap.used_bytes() == used and heap.checksum() == checksum

  for index in 0..5 {
    for serial in 1..8 {
      root = heap.root_from((index, serial)) else continue
      links = heap.link_count(root) catch Released(_) { continue }
      for link in 0..links {
        if heap.follow(root, link) is some(target) { _ = heap.number_count(target) }
      }
    }
  }

  roots = List.filled_by(8, _ => heap.allocate())
  for at, root in roots {
    expect roots.find_where(other => heap.is_same_object(root, other)) == at
  }

  _ = heap.checkpoint()
  expect heap.checkpoint().is_empty()
  true
}

test "a forgery of any one word is refused, or saves as the same bytes" {
  genuine = words_of(every_kind_of_word().save())
  var values = [Int.min_value(), Int.max_value(), 1 << 32, (1 << 32) + 4, 1 << 62]
    + List.filled_by(50, n => n - 5)
  var loaded = 0
  for at, word in genuine {
    for value in values + List.filled_by(64, bit => word ^ (1 <<% bit)) {
      var words = copy genuine
      words[at] = value
      if try_forgery(sealed(words)) and value != word { loaded += 1 }
    }
  }

  expect loaded > 500
}

type Tampering = set(u8, u8) | insert(u8, u8) | remove(u8) | swap(u8, u8)

test "a forgery of several words is refused, or saves as the same bytes" (
  changes: List<Tampering>,
) {
  var words = words_of(every_kind_of_word().save())
  for change in changes {
    if words.is_empty() { break }
    match change {
      :set(at, word) => words[at % words.size] = word % 40
      :insert(at, word) => words.insert(at % words.size, word % 40)
      :remove(at) => words.remove(at % words.size)
      :swap(a, b) => words.swap(a % words.size, b % words.size)
    }

    _ = try_forgery(sealed(words))
  }
}

test "a loaded heap grows to its whole size, and keeps what it had" {
  (memory, shift) = (each(16_000, 3_200_000, 20_000_000), each(0, 40))
  var heap = ScriptHeap.new(memory), last = heap.allocate(links: 1, numbers: 998)
  heap.set_number(last, 0, 1 << 40)
  var loaded = ScriptHeap.load(heap.save(), memory, nursery: each(0, 80_000))
  for at in 1..memory / 8000 {
    next = add_ship(edit heap, last, at << shift)
    expect add_ship(edit loaded, last, heap.number(next, 997)) == next
    last = next
  }

  expect loaded.allocate() fails OutOfMemory {}
  expect loaded.checksum() == heap.checksum()
}

// It takes 8,000 bytes.
fn add_ship(edit heap: ScriptHeap, rival: Root, health: Int) -> Root {
  ship = heap.allocate(links: 1, numbers: 998)
  heap.set_weak_link(ship, 0, rival)
  heap.set_number(ship, 997, health)
  ship
}
