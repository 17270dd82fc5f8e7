// Runs the same calls on consoles of many sizes, and checks each answer against the model's.
import lockstep { Notice, OutOfMemory, Root, ScriptHeap, Watch }
import random
import ./model { Model, Watching }

type Few = Int where 0 <= it <= 3

// Each u8 picks one of the roots that are held, the watches so far, or an object's slots.
type Step =
  | allocate(Few, Few)
  | allocate_large(u8, u8)
  | release(u8)
  | release_if_many(u8)
  | duplicate(u8)
  | set_number(u8, u8, Int)
  | set_link(u8, u8, u8)
  | set_weak_link(u8, u8, u8)
  | empty_link(u8, u8)
  | follow(u8, u8)
  | watch(u8, Int)
  | cancel(u8)
  | checkpoint
  | limit(u16)
  // The limit is this many bytes above what the objects take, or below it.
  | limit_near(i8)
  | collect
  | collect_young
  | save

// `roots` and `watches` line up with the model's.
type Trial {
  heap: ScriptHeap,
  memory: Int,
  // If there's one, each save is loaded with this nursery, and the script goes on in the new heap.
  reload_nursery: Int?,
  skips_collects: Bool,
  model: Model = Model {},
  roots: List<Root> = [],
  watches: List<Watch> = [],
  most_roots: Int = 0,
  has_run_out: Bool = false,
}

fn pick(choice: u8, count: Int) -> Int? {
  if count == 0 { none } else { Int(choice) % count }
}

fn Trial.apply(edit self, step: Step) {
  match step {
    :allocate(links, numbers) => @allocate(links, numbers)
    :allocate_large(links, numbers) => @allocate(links, numbers)
    :release(root) => if pick(root, @roots.size) is some(at) {
      @heap.release(@roots.remove(at))
      @model.release(at)
    }
    :release_if_many(root) => if @roots.size > 8 { @apply(:release(root)) }
    :duplicate(root) => if pick(root, @roots.size) is some(at) {
      @hold(@heap.duplicate(@roots[at]), @model.roots[at])
    }
    :set_number(root, slot, value) => {
      at = pick(root, @roots.size) else return
      edit numbers = @model.objects[@model.roots[at]].numbers
      index = pick(slot, numbers.size) else return
      numbers[index] = value
      @heap.set_number(@roots[at], index, value)
    }
    :set_link(root, slot, target) => if @pick_link(root, slot) is some((at, index)) {
      to = Int(target) % @roots.size
      @heap.set_link(@roots[at], index, @roots[to])
      @model.objects[@model.roots[at]].links[index] = :strong(@model.roots[to])
    }
    :set_weak_link(root, slot, target) => if @pick_link(root, slot) is some((at, index)) {
      to = Int(target) % @roots.size
      @heap.set_weak_link(@roots[at], index, @roots[to])
      @model.objects[@model.roots[at]].links[index] = :weak(@model.roots[to])
    }
    :empty_link(root, slot) => if @pick_link(root, slot) is some((at, index)) {
      @heap.set_link(@roots[at], index, none)
      @model.objects[@model.roots[at]].links[index] = :empty
    }
    :follow(root, slot) => if @pick_link(root, slot) is some((at, index)) { @follow(at, index) }
    :watch(root, tag) => if pick(root, @roots.size) is some(at) {
      @watches.push(@heap.watch(@roots[at], tag))
      @model.watches.push(Watching { object: @model.roots[at], tag })
    }
    :cancel(watch) => if pick(watch, @watches.size) is some(back) {
      at = @watches.size - 1 - back
      expect @heap.cancel(@watches[at]) == @model.watches[at].is_waiting
      @model.watches[at].is_waiting = false
    }
    :checkpoint => {
      expect @heap.checksum() == @model.checksum()
      due = @model.checkpoint()
      expect @heap.checkpoint() == @notices(due)
      expect @heap.used_bytes() == @model.observable_bytes()
    }
    :limit(limit) => @checkpoint_if_over(limit)
    :limit_near(gap) => @checkpoint_if_over(max(@model.observable_bytes() + gap, 0))
    :collect_young => if not @skips_collects { @heap.collect_young() }
    :collect => if not @skips_collects {
      @heap.collect()
      expect @heap.used_bytes() == @model.observable_bytes()
    }
    :save => @save()
  }

  @most_roots = max(@most_roots, @roots.size)
}

fn Trial.notices(self, due: [Int]) -> List<Notice> {
  due.map(at => Notice { watch: @watches[at], tag: @model.watches[at].tag })
}

fn Trial.checkpoint_if_over(edit self, limit: Int) {
  due = @model.checkpoint_if_over(limit)
  expect @heap.checkpoint_if_over(limit) == due.map(places => @notices(places))
  expect @heap.checksum() == @model.checksum()
}

fn Trial.save(edit self) {
  bytes = @heap.save()
  expect bytes == @model.save()
  waiting = @model.watches.count(watch => watch.is_waiting)
  expect bytes.size <= @model.observable_bytes() + 32 * waiting + 32 * @most_roots + 256

  nursery = @reload_nursery else return
  needed = @model.observable_bytes()
  if needed > 0 {
    expect ScriptHeap.load(bytes, needed - 1) fails OutOfMemory {}
  }

  expect ScriptHeap.load(bytes, needed).save() == bytes
  @heap = ScriptHeap.load(bytes, @memory, nursery)
  expect @heap.young_collections == 0 and @heap.full_collections == 0
  for root in @roots { expect @heap.root_from(root.to_numbers()) == root }
  for watch in @watches { expect @heap.watch_from(watch.to_number()) == watch }
}

fn Trial.pick_link(self, root: u8, slot: u8) -> (Int, Int)? {
  at = try pick(root, @roots.size)
  (at, try pick(slot, @model.objects[@model.roots[at]].links.size))
}

fn Trial.allocate(edit self, links: Size, numbers: Size) {
  if @model.observable_bytes() + 8 * (1 + links + numbers) > @memory {
    before = @heap.checksum()
    expect @heap.allocate(links, numbers) fails OutOfMemory {}
    expect @heap.checksum() == before
    @has_run_out = true
  } else {
    @roots.push(@heap.allocate(links, numbers))
    @model.allocate(links, numbers)
  }
}

fn Trial.follow(edit self, at: Int, index: Int) {
  found = @heap.follow(@roots[at], index)
  match @model.objects[@model.roots[at]].links[index] {
    :empty => expect found is none
    :strong(id) | :weak(id) => @hold(found else panic("a link was lost"), id)
  }
}

fn Trial.hold(edit self, root: Root, id: Int) {
  for at, other in @roots {
    expect @heap.is_same_object(root, other) == (@model.roots[at] == id)
  }

  @roots.push(root)
  @model.hold(id)
}

// Reads all that a script could, and compares it with the model.
fn Trial.read_everything(edit self) {
  var seen = Set<Int>(), at = 0
  while at < @roots.size {
    id = @model.roots[at]
    if not seen.has(id) {
      seen.add(id)
      object = copy @model.objects[id]
      expect @heap.link_count(@roots[at]) == object.links.size
      expect @heap.number_count(@roots[at]) == object.numbers.size
      for index, number in object.numbers { expect @heap.number(@roots[at], index) == number }
      for index in 0..object.links.size { @follow(at, index) }
    }

    at += 1
  }
}

// Returns the checksum after each step, for as long as the console had enough memory. It's still
// compared with the model after that.
fn run(
  steps: [Step],
  memory: Int,
  nursery: Int,
  skips_collects: Bool,
  reloads: Bool = false,
) -> List<u64> {
  reload_nursery = if reloads { some(nursery) } else { none }
  var trial = Trial {
    heap: ScriptHeap.new(memory, nursery),
    memory,
    reload_nursery,
    skips_collects,
  }

  var checksums = List<u64>()
  for step in steps {
    trial.apply(step)
    if not trial.has_run_out { checksums.push(trial.heap.checksum()) }
  }

  expect trial.heap.checksum() == trial.model.checksum()
  trial.save()
  trial.read_everything()
  checksums
}

fn expect_agreement(steps: [Step], memories: [Int]) {
  never_collects = run(steps, 1 << 18, 1 << 18, skips_collects: true)
  for memory in memories {
    for nursery in [0, 200, 1600, 1 << 18] {
      for reloads in [false, true] {
        checksums = run(steps, memory, nursery, skips_collects: memory % 16 == 0, reloads)
        expect never_collects.starts_with(checksums)
      }
    }
  }
}

test "consoles agree with the model, and with each other" (steps: List<Step>, memory: u8) {
  expect_agreement(steps, [memory, 8 * Int(memory)])
}

// Generated lists are short, and seldom build much. This keeps eight roots, and has long
// stretches between checkpoints.
fn long_script(seed: u64, size: Int) -> List<Step> {
  var rng = random.new(seed), steps = List<Step>()
  for at in 0..size {
    (a, b, c) = (u8(rng.below(256)), u8(rng.below(256)), u8(rng.below(256)))
    step: Step = match rng.below(100) {
      0..=21 => :allocate(1 + b % 3, c % 4)
      22 => :allocate_large(b % 80, c % 80)
      23..=24 => :duplicate(a)
      25..=36 => :follow(a, b)
      37..=42 => :set_number(a, b, rng.below(1000) - 500)
      43..=44 => :set_number(a, b, Int.wrap(rng.next()) >> (c % 40))
      45..=64 => :set_link(a, b, c)
      65..=79 => :set_weak_link(a, b, c)
      80..=82 => :empty_link(a, b)
      83..=92 => :watch(a, rng.below(1000))
      93..=96 => :cancel(a % 8)
      97 => :collect_young
      98 => :collect
      else => :checkpoint
    }

    steps.push(step)
    if at % 50 == 49 { steps.push(:save) }
    steps.push(:release_if_many(u8(rng.below(256))))
  }

  steps
}

test "consoles agree through long scripts" {
  set_time_limit(120s)
  expect_agreement(long_script(u64(each(0..40)), 1000), [400, 808, 1600, 2408, 4000, 40_000])
}

test "consoles agree through long scripts whose frames end with a limit" {
  set_time_limit(120s)
  seed = u64(each(40..50))
  var rng = random.new(seed), steps = List<Step>()
  for frame in long_script(seed, 1000).chunks(20) {
    steps.extend(frame)
    steps.push(match rng.below(4) {
      0 => :limit_near(i8(rng.between(-2, 9)))
      else => :limit(u16(rng.below(4000)))
    })
  }

  expect_agreement(steps, [400, 808, 1600, 2408, 4000, 40_000])
}
