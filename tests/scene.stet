// Random heaps of over a million words, which are compared with the model. stretches.tests does
// that on one core, and cores.stet on several.
import lockstep { Root, ScriptHeap }
import random
import ./model { Model, Watching }

// Where most links lead.
pub type Pattern = forward | backward | nearby | anywhere

// `roots` has a root for each of the model's objects, until they're released.
type Scene { heap: ScriptHeap, model: Model = Model {}, roots: List<Root> = [], rng: random.Rng }

// Most objects are small. The others have counts that don't fit a header, or span several
// stretches.
fn Scene.add_objects(edit self, words: Int) {
  while @heap.used_bytes() < 8 * words {
    (links, numbers) = match @rng.below(1000) {
      0 => (@rng.below(20_000), @rng.below(3))
      1..=3 => (1 + @rng.below(3), @rng.below(20_000))
      4..=30 => (@rng.below(100), @rng.below(500))
      else => (@rng.below(4), @rng.below(4))
    }

    root = @heap.allocate(links, numbers)
    @model.allocate(links, numbers)
    for index in 0..numbers by 1 + numbers / 8 {
      value = Int.wrap(@rng.next()) >> if @rng.below(8) == 0 { 0 } else { 32 }
      @heap.set_number(root, index, value)
      @model.objects[@roots.size].numbers[index] = value
    }

    if @rng.below(20) == 0 {
      _ = @heap.watch(root, @roots.size)
      @model.watches.push(Watching { object: @roots.size, tag: @roots.size })
    }

    @roots.push(root)
  }
}

fn Scene.add_links(edit self, pattern: Pattern) {
  for id, root in copy @roots {
    links = @model.objects[id].links.size
    for index in 0..links by 1 + links / 100 {
      step = match pattern {
        _ if links > 3 => @rng.below(@roots.size)
        :forward => 1 + @rng.below(3)
        :backward => -1 - @rng.below(3)
        :nearby => @rng.between(-200, 200)
        :anywhere => @rng.below(@roots.size)
      }

      target = (id + step).floor_mod(@roots.size)
      if @rng.below(4) == 0 {
        @heap.set_weak_link(root, index, @roots[target])
        @model.objects[id].links[index] = :weak(target)
      } else {
        @heap.set_link(root, index, @roots[target])
        @model.objects[id].links[index] = :strong(target)
      }
    }
  }
}

fn Scene.release_roots(edit self, keep_one_in: Int) {
  for id in reverse 0..@roots.size {
    if @rng.below(keep_one_in) == 0 { continue }
    @heap.release(@roots[id])
    @model.release(id)
  }
}

fn insist(agrees: Bool, subject: Str) {
  if not agrees { panic("the heap and the model differ in {subject}") }
}

// Panics if the heap differs from the model. With many roots, a crowd of objects is waiting from
// the start. With few, it takes a large table.
pub fn compare_with_model(pattern: Pattern, keep_one_in: Int, seed: Int) {
  var scene = Scene { heap: ScriptHeap.new(12_000_000), rng: random.new(seed) }
  scene.add_objects(1_200_000)
  scene.add_links(pattern)
  scene.release_roots(keep_one_in)
  checksum = scene.model.checksum()
  insist(scene.heap.checksum() == checksum, "the first checksum")
  save = scene.model.save()
  insist(scene.heap.save() == save, "the save")
  var loaded = ScriptHeap.load(save, scene.model.observable_bytes())
  insist(loaded.save() == save, "a loaded heap's save")

  var collected = copy scene.heap
  collected.collect()
  insist(collected.used_bytes() == scene.model.observable_bytes(), "what a collection keeps")
  insist(collected.checksum() == checksum, "the checksum after a collection")

  tags = scene.model.checkpoint().map(at => scene.model.watches[at].tag)
  insist(scene.heap.checkpoint().map(notice => notice.tag) == tags, "the notices")
  insist(scene.heap.used_bytes() == scene.model.observable_bytes(), "what a checkpoint keeps")
  insist(scene.heap.checksum() == scene.model.checksum(), "the checksum after a checkpoint")
  insist(loaded.checkpoint().map(notice => notice.tag) == tags, "a loaded heap's notices")
  insist(loaded.checksum() == scene.heap.checksum(), "a loaded heap's checksum")
}
