// Makes short-lived garbage beside a million live objects, where a full collection takes most of a
// frame.
import lockstep { Root, ScriptHeap, default_nursery }
import random
import ../tests/temporaries { FrameEnd, Plan, Upset, Use, full_collections_in }

const unit_count = 1_000_000
const objects_in_frame = 20_000
const roomy = 440_000_000

// `units` is the table of live objects, which take 40,000,008 bytes with it.
type World { heap: ScriptHeap, units: Root, memory: Int, most_full_collections: Int = 0 }

fn new_object(edit heap: ScriptHeap) -> Root { heap.allocate(links: 1, numbers: 2) }

fn filled_list(edit heap: ScriptHeap, size: Size) -> Root {
  list = heap.allocate(links: size)
  for at in 0..size {
    item = new_object(edit heap)
    heap.set_link(list, at, item)
    heap.release(item)
  }

  list
}

fn World.new(memory: Int, nursery: Int = default_nursery) -> World {
  var heap = ScriptHeap.new(memory, nursery)
  units = filled_list(edit heap, unit_count)
  World { heap, units, memory }
}

fn World.play<E>(edit self, frames: Int, play_frame: fn(edit ScriptHeap, Int) fails E) {
  before = @heap.full_collections
  for frame in 1..=frames {
    play_frame(edit @heap, frame)
    count = @heap.full_collections - before
    if count > @most_full_collections { panic("{frame} frames had {count} full collections") }
  }
}

// The game has to end with the same checksum as in a roomy heap.
fn check<E>(name: Str, memory: Int, most_full_collections: Int, game: fn(edit World) fails E) {
  Log.line("{name}, in {memory} bytes")
  var checksums = List<u64>()
  for size in [memory, roomy] {
    var world = World { ..World.new(size), most_full_collections }
    _ = world.heap.checkpoint()
    game(edit world)
    checksums.push(world.heap.checksum())
  }

  if checksums[0] != checksums[1] { panic("a roomy heap has another checksum") }
}

// What becomes of the link by which a message is handed to a unit.
type Delivery = emptied | emptied_for_each_unit | left_with_many_roots

fn send_messages(edit world: World, delivery: Delivery) {
  units = world.units
  var messages = List.filled_by(10, _ => new_object(edit world.heap))
  world.play(600, (edit heap, frame) => {
    for n in 0..objects_in_frame {
      at = if delivery == :emptied_for_each_unit { frame * objects_in_frame + n } else { 0 }
      unit = heap.follow(units, at % unit_count) else panic("the table is full")
      message = new_object(edit heap)
      heap.set_link(unit, 0, message)
      if delivery != :left_with_many_roots { heap.set_link(unit, 0, none) }
      heap.release(unit)
      heap.release(replace(edit messages[n % 10], message))
    }

    if delivery == :left_with_many_roots {
      held = List.filled_by(10_000, at => heap.follow(units, at) else panic("the table is full"))
      for unit in held { heap.release(unit) }
    }
  })
}

fn check_messages() {
  for delivery in Delivery.all {
    check("messages, {delivery.name}", 40_010_000, 2, (edit world) => {
      send_messages(edit world, delivery)
    })
  }
}

// `length` events are held between one's being added and the next. The first ones are held across
// the upset.
data Queue {
  length: Size,
  upset: Upset = :checkpoint,
  frames: Int = 600,
  limit: Int = Int.max_value(),
  checkpoint_every: Int = Int.max_value(),
}

fn run_queue(edit world: World, queue: Queue) {
  var events = List.filled_by(queue.length, _ => new_object(edit world.heap))
  for at in 1..queue.length { world.heap.set_link(events[at - 1], 0, events[at]) }
  queue.upset.apply(edit world.heap, world.memory)

  var last = events[queue.length - 1]
  world.play(queue.frames, (edit heap, frame) => {
    for n in 0..objects_in_frame {
      event = new_object(edit heap)
      heap.set_link(last, 0, event)
      heap.release(replace(edit events[n % queue.length], event))
      last = event
    }

    if heap.checkpoint_if_over(queue.limit) is not none { panic("the queue passed its limit") }
    if frame % queue.checkpoint_every == 0 { _ = heap.checkpoint() }
  })
}

fn check_queue(memory: Int, most_full_collections: Int, queue: Queue) {
  check("{queue}", memory, most_full_collections, (edit world) => run_queue(edit world, queue))
}

fn check_queues() {
  for length in [1, 100] {
    for upset in Upset.all {
      for memory in [42_000_000, 40_010_000] { check_queue(memory, 5, Queue { length, upset }) }
    }

    check_queue(256_000_000, 5, Queue { length, limit: 50_000_000 })
    check_queue(42_000_000, 30, Queue { length, frames: 3600, checkpoint_every: 600 })
  }
}

// Each heap has 21 times a list's size to spare.
fn check_lists() {
  for (size, memory) in [(5000, 44_200_176), (2000, 41_680_176)] {
    check("lists of {size}", memory, 5, (edit world) => {
      world.play(3600, (edit heap, _) => {
        for _ in 0..objects_in_frame / size { heap.release(filled_list(edit heap, size)) }
      })
    })
  }
}

// The rule is the same for temporaries that outlast the nursery several times over.
fn check_drawn_games() {
  var rng = random.new(1)
  for _ in 0..16 {
    plan = Plan {
      uses: Use.all.filter(_ => rng.below(3) == 0),
      lifetime: rng.between(2000, 50_000),
      is_in_batches: rng.below(2) == 0,
      room: 20,
      frame_end: FrameEnd.all[rng.below(FrameEnd.all.size)],
      upsets: [Upset.all[rng.below(Upset.all.size)]],
    }

    counts = full_collections_in(plan)
    if counts.any(count => count > 2) { panic("{plan} had {counts} full collections") }
  }
}

// This goes by the best of each ten frames, since a busy machine can hold up any one frame.
fn check_large_nursery() {
  var world = World.new(roomy, nursery: roomy), times = List<Duration>()
  world.play(600, (edit heap, frame) => {
    start = Clock.monotonic()
    for _ in 0..objects_in_frame { heap.release(new_object(edit heap)) }
    heap.collect_young()
    if frame > 10 { times.push(Clock.monotonic() - start) }
  })

  for some_times in times.chunks(10) {
    if some_times.min() is some(best) and best > 1ms { panic("a frame took {best}") }
  }
}

fn main() {
  check_messages()
  check_queues()
  check_lists()
  check_drawn_games()
  check_large_nursery()
}
