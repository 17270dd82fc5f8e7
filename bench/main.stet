// Times the collector beside a long-lived world, on consoles with little and much memory to spare.
// The one argument is the number of objects in the world, and is a million if it's left out. It
// exits with 1 if the consoles' checksums differ.
import lockstep { Root, ScriptHeap }
import random
import ./times { ms }

const frames = 1000
const entity_bytes = 40  // An entity takes four words, and one in the world's table.

// What a script does with its objects in each frame.
type Load = temporaries | trees | replacements | watched

// A table of entities, each with a strong and a weak link to others that are chosen at random.
fn make_world(edit heap: ScriptHeap, size: Size) -> Root {
  var rng = random.new(1)
  world = heap.allocate(links: size)
  for at in 0..size {
    entity = heap.allocate(links: 2, numbers: 1)
    heap.set_link(world, at, entity)
    for index in 0..2 {
      other = heap.follow(world, rng.below(at + 1)) else panic("the table is full up to here")
      if index == 0 {
        heap.set_link(entity, 0, other)
      } else {
        heap.set_weak_link(entity, 1, other)
      }

      heap.release(other)
    }

    heap.release(entity)
  }

  world
}

fn make_tree(edit heap: ScriptHeap, depth: Int) -> Root {
  max_depth 10

  node = heap.allocate(links: 2)
  if depth > 1 {
    for side in 0..2 {
      child = make_tree(edit heap, depth - 1)
      heap.set_link(node, side, child)
      heap.release(child)
    }
  }

  node
}

// `recent` is a table of objects that last for some frames.
fn play_frame(edit heap: ScriptHeap, load: Load, recent: Root, objects: Int, edit rng: random.Rng) {
  match load {
    :temporaries => for n in 0..objects {
      object = heap.allocate(links: 1, numbers: 2)
      heap.set_number(object, 0, n)
      heap.release(object)
    }
    :trees => for _ in 0..objects / 1023 { heap.release(make_tree(edit heap, 10)) }
    :replacements => for n in 0..objects {
      object = heap.allocate(links: 1, numbers: 2)
      if n % 16 == 0 {
        heap.set_link(recent, rng.below(heap.link_count(recent)), object)
      }

      heap.release(object)
    }
    :watched => for n in 0..objects {
      object = heap.allocate(links: 1, numbers: 2)
      if n % 16 == 0 { _ = heap.watch(object, n) }
      heap.release(object)
    }
  }
}

fn time_save(heap: ScriptHeap, memory: Int) {
  start = Clock.monotonic()
  bytes = heap.save()
  saved = Clock.monotonic()
  loaded = ScriptHeap.load(bytes, memory)
  Console.print("  load         {ms(Clock.monotonic() - saved)}, {loaded.used_bytes()} bytes")
  Console.print("  save         {ms(saved - start)}, {bytes.size} bytes")
}

fn run_console(size: Size, spare_percent: Int) -> u64 {
  memory = size * entity_bytes * (100 + spare_percent) / 100
  Console.print(
    "{memory / 1_000_000} MB, of which the world leaves {spare_percent}% of its size spare"
  )
  var heap = ScriptHeap.new(memory), rng = random.new(2)
  _ = make_world(edit heap, size)
  recent = heap.allocate(links: size / 100)
  objects = 20 * 1023

  for load in Load.all {
    var slowest = 0s, total = 0s
    for _ in 0..frames {
      start = Clock.monotonic()
      play_frame(edit heap, load, recent, objects, edit rng)
      took = Clock.monotonic() - start
      (slowest, total) = (max(slowest, took), total + took)
    }

    each_ns = total.float_seconds() * 1e9 / F64(frames * objects)
    Console.print(
      "  {load.name.pad_end(13)}{each_ns.to_fixed(1)} ns an object, slowest frame {ms(slowest)}"
    )
  }

  start = Clock.monotonic()
  checksum = heap.checksum()
  summed = Clock.monotonic()
  heap.collect()
  collected = Clock.monotonic()
  notices = heap.checkpoint()
  Console.print("  checkpoint   {ms(Clock.monotonic() - collected)}, with {notices.size} notices")
  Console.print("  collect      {ms(collected - summed)}")
  Console.print("  checksum     {ms(summed - start)}, {checksum.hex(16)}")
  time_save(heap, memory)
  checksum
}

// The worst case for marking is a graph whose links go all over memory, with no table of its nodes.
fn time_tangle(size: Size) {
  var heap = ScriptHeap.new(size * 32), rng = random.new(3)
  nodes = List.filled_by(size, _ => heap.allocate(links: 3))
  for node in nodes {
    for index in 0..3 { heap.set_link(node, index, nodes[rng.below(size)]) }
  }

  for node in nodes[1..] { heap.release(node) }
  start = Clock.monotonic()
  heap.collect()
  Console.print("A random graph of {size} objects is collected in {ms(Clock.monotonic() - start)}")
  time_save(heap, size * 32)
}

// One table has weak links to dead units. A limit has to mark them all to find that it's passed,
// where an ordinary checkpoint only looks at what's alive.
fn heap_with_radar(size: Size) -> ScriptHeap {
  var heap = ScriptHeap.new(2 * size * entity_bytes)
  radar = heap.allocate(links: size)
  for at in 0..size {
    unit = heap.allocate(links: 1, numbers: 2)
    heap.set_weak_link(radar, at, unit)
    heap.release(unit)
  }

  heap
}

fn time_radar(size: Size) {
  var plain = heap_with_radar(size), limited = heap_with_radar(size)
  start = Clock.monotonic()
  _ = plain.checkpoint()
  middle = Clock.monotonic()
  _ = limited.checkpoint_if_over(0)
  at_limit = Clock.monotonic() - middle
  Console.print(
    "Clearing {size} weak links takes {ms(middle - start)}, or {ms(at_limit)} at a limit"
  )
}

fn main() -> u8 {
  size = match Env.args() {
    [] => 1_000_000
    [count] if count.to_int() is some(n) and 100_000 <= n <= 100_000_000 => n
    else => {
      Log.line("give a number of objects from 100000 to 100000000, or nothing")
      return 2
    }
  }

  time_tangle(size)
  time_radar(size)
  checksums = [5, 50, 1000].map(spare_percent => run_console(size, spare_percent))
  if checksums.all(checksum => checksum == checksums[0]) { return 0 }
  Log.line("the consoles disagree")
  1
}
