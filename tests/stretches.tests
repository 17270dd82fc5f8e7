// A large heap is worked on in stretches, which the short scripts of agreement.tests never fill.
import lockstep { ScriptHeap }
import ./model { Model }
import ./scene { Pattern, compare_with_model }

test "a large heap agrees with the model" {
  set_time_limit(120s)
  pattern = each(Pattern.all)
  compare_with_model(pattern, keep_one_in: each(2, 200), seed: Int(pattern))
}

// A stretch is 8192 words, and the first object is at word 1.
test "objects can start and end on the edge of a stretch, or a word to either side" {
  (edge, offset, overhang) = (each(8192, 3 * 8192), each(-3..=1), each(-1..=1))
  end = 16 * 8192 + overhang
  var heap = ScriptHeap.new(8 * end), model = Model {}
  shapes = [(1, edge + offset - 3), (1, 1), (end - edge - offset - 4, 0)]
  roots = shapes.map(((links, numbers)) => {
    model.allocate(links, numbers)
    heap.allocate(links, numbers)
  })

  // Only the table keeps its root.
  for (id, target) in [(0, 1), (2, 0)] {
    heap.set_link(roots[id], 0, roots[target])
    model.objects[id].links[0] = :strong(target)
  }

  for id in reverse 0..2 {
    heap.release(roots[id])
    model.release(id)
  }

  _ = heap.checkpoint()
  expect heap.used_bytes() == 8 * (end - 1)
  expect heap.checksum() == model.checksum()
}
