// A large heap is worked on in stretches, which the short scripts of agreement.tests never fill.
// These compare heaps of over a million words with the model.
import lockstep { Root, ScriptHeap }
import random
import ./model { Model, Object, Watching }

// Where most links lead.
type Pattern = forward | backward | nearby | anywhere

// `roots` has a root for each of the model's objects, until they're released.
type Scene { heap: ScriptHeap, model: Model = Model {}, roots: List<Root> = [], rng: random.Rng }

// Most objects are small. The others have counts that don't fit a header, or span several
// stretches.
fn Scene.add_objects(edit self, words: Int) {
  while @heap.used_bytes() < 8 * words {
    (links, numbers) = match @rng.below(1000) {
      0 => (@rng.below(20_000), @rng.below(3))
      1..=3 => (1 + @rng.below(3), @rng.below(20_000))
      4..=30 => (@rng.below(100), @rng.below(500))
      else => (@rng.below(4), @rng.below(4))
    }

    root = @heap.allocate(links, numbers)
    @model.allocate(links, numbers)
    for index in 0..numbers by 1 + numbers / 8 {
      value = Int.wrap(@rng.next()) >> if @rng.below(8) == 0 { 0 } else { 32 }
      @heap.set_number(root, index, value)
      @model.objects[@roots.size].numbers[index] = value
    }

    if @rng.below(20) == 0 {
      _ = @heap.watch(root, @roots.size)
      @model.watches.push(Watching { object: @roots.size, tag: @roots.size })
    }

    @roots.push(root)
  }
}

fn Scene.add_links(edit self, pattern: Pattern) {
  for id, root in copy @roots {
    links = @model.objects[id].links.size
    for index in 0..links by 1 + links / 100 {
      step = match pattern {
        _ if links > 3 => @rng.below(@roots.size)
        :forward => 1 + @rng.below(3)
        :backward => -1 - @rng.below(3)
        :nearby => @rng.between(-200, 200)
        :anywhere => @rng.below(@roots.size)
      }

      target = (id + step).floor_mod(@roots.size)
      if @rng.below(4) == 0 {
        @heap.set_weak_link(root, index, @roots[target])
        @model.objects[id].links[index] = :weak(target)
      } else {
        @heap.set_link(root, index, @roots[target])
        @model.objects[id].links[index] = :strong(target)
      }
    }
  }
}

fn Scene.release_roots(edit self, keep_one_in: Int) {
  for id in reverse 0..@roots.size {
    if @rng.below(keep_one_in) == 0 { continue }
    @heap.release(@roots[id])
    @model.release(id)
  }
}

test "a large heap agrees with the model" {
  set_time_limit(120s)
  pattern = each(Pattern.all)
  var scene = Scene { heap: ScriptHeap.new(12_000_000), rng: random.new(Int(pattern)) }
  scene.add_objects(1_200_000)
  scene.add_links(pattern)

  // With many roots, a crowd of objects is waiting from the start. With few, it takes a large
  // table.
  scene.release_roots(keep_one_in: each(2, 200))
  checksum = scene.model.checksum()
  expect scene.heap.checksum() == checksum

  var collected = copy scene.heap
  collected.collect()
  expect collected.used_bytes() == scene.model.observable_bytes()
  expect collected.checksum() == checksum

  due = scene.model.checkpoint()
  expect scene.heap.checkpoint().map(notice => notice.tag)
    == due.map(at => scene.model.watches[at].tag)
  expect scene.heap.used_bytes() == scene.model.observable_bytes()
  expect scene.heap.checksum() == scene.model.checksum()
}

// A stretch is 8192 words, and the first object is at word 1.
test "objects can start and end on the edge of a stretch, or a word to either side" {
  (edge, offset, overhang) = (each(8192, 3 * 8192), each(-3..=1), each(-1..=1))
  end = 16 * 8192 + overhang
  var heap = ScriptHeap.new(8 * end), model = Model {}
  shapes = [(1, edge + offset - 3), (1, 1), (end - edge - offset - 4, 0)]
  roots = shapes.map(((links, numbers)) => {
    model.allocate(links, numbers)
    heap.allocate(links, numbers)
  })

  // Only the table keeps its root.
  for (id, target) in [(0, 1), (2, 0)] {
    heap.set_link(roots[id], 0, roots[target])
    model.objects[id].links[0] = :strong(target)
  }

  for id in reverse 0..2 {
    heap.release(roots[id])
    model.release(id)
  }

  _ = heap.checkpoint()
  expect heap.used_bytes() == 8 * (end - 1)
  expect heap.checksum() == model.checksum()
}
