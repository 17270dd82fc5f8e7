// What a script should see, written from the spec. The model has no addresses and never frees
// anything, and it calls none of the package's code.

// An object is named by its place in `Model.objects`.
pub type Link = empty | strong(Int) | weak(Int)
pub data Object { links: List<Link>, numbers: List<Int> }
pub data Watching { object: Int, tag: Int, is_waiting: Bool = true }

// `roots` has the object of each root that hasn't been released.
pub data Model { objects: List<Object> = [], roots: List<Int> = [], watches: List<Watching> = [] }

pub fn Model.allocate(edit self, links: Size, numbers: Size) {
  @roots.push(@objects.size)
  @objects.push(Object { links: List.filled(links, Link.empty), numbers: List.filled(numbers, 0) })
}

// Clears the weak links to dead objects, and returns the places of the watches that get notices.
pub fn Model.checkpoint(edit self) -> List<Int> {
  alive = @found_from_roots(follows_weak: false)
  for edit object in @objects {
    for edit link in object.links {
      if link is :weak(target) and not alive.has(target) { link = :empty }
    }
  }

  var due = List<Int>()
  for at in 0..@watches.size {
    if @watches[at].is_waiting and not alive.has(@watches[at].object) {
      @watches[at].is_waiting = false
      due.push(at)
    }
  }

  due
}

// The memory that a console can't do without.
pub fn Model.observable_bytes(self) -> Int {
  @found_from_roots(follows_weak: true).keys().sum(id => {
    8 * (1 + @objects[id].links.size + @objects[id].numbers.size)
  })
}

fn Model.found_from_roots(self, follows_weak: Bool) -> Set<Int> {
  var found = Set<Int>(), waiting = copy @roots
  while waiting.pop() is some(id) {
    if found.has(id) { continue }
    found.add(id)
    for link in @objects[id].links {
      match link {
        :empty => {}
        :strong(target) => waiting.push(target)
        :weak(target) => if follows_weak { waiting.push(target) }
      }
    }
  }

  found
}
