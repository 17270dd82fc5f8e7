// Finds the objects that can be reached from a set of starting points. It doesn't recurse, so a
// chain can be as long as the heap.
import ./layout { Address, Shape, is_weak, target_of }
import ./marks { Marks }

// A pending object has only its header marked, and its links haven't been followed yet.
pub type Tracer { pub marks: Marks, pending: List<Address> }

pub fn Tracer.new(words: Size) -> Tracer { Tracer { marks: Marks.new(words), pending: [] } }

// Adds a starting point. An address before the marks' start is ignored, as `nowhere` always is.
pub inline fn Tracer.reach(edit self, object: Address) {
  if object >= @marks.start and not @marks.has(object) {
    @marks.add(object)
    @pending.push(object)
  }
}

// Marks all that a script could come to from the starting points. It can follow a weak link until a
// checkpoint clears it, so here a weak link is as good as a strong one.
pub fn Tracer.mark_observable(edit self, words: [u64]) {
  while @pending.pop() is some(object) {
    shape = Shape.of_header(words[object])
    @marks.add_range(object, shape.words())
    for link in words[object + 1..object + 1 + shape.links] { @reach(target_of(link)) }
  }
}

// Marks all that strong links lead to from the starting points, and returns the address of each
// weak link in those objects.
pub fn Tracer.mark_reachable(edit self, words: [u64]) -> List<Address> {
  var weak_slots = List<Address>()
  while @pending.pop() is some(object) {
    shape = Shape.of_header(words[object])
    @marks.add_range(object, shape.words())
    for slot in object + 1..object + 1 + shape.links {
      link = words[slot]
      if is_weak(link) { weak_slots.push(slot) } else { @reach(target_of(link)) }
    }
  }

  weak_slots
}
