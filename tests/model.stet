// What a script should see, written from the spec. The model has no addresses and never frees
// anything, and it calls none of the package's code.
import splitmix

// An object is named by its place in `Model.objects`.
pub type Link = empty | strong(Int) | weak(Int)
pub data Object { links: List<Link>, numbers: List<Int> }
pub data Watching { object: Int, tag: Int, is_waiting: Bool = true }

// Roots are numbered from 1, and each takes the place in a table that was released last.
pub data Ticket { serial: Int, place: Int }

// `roots` has the object of each root that hasn't been released, and `tickets` lines up with it.
pub data Model {
  objects: List<Object> = [],
  roots: List<Int> = [],
  watches: List<Watching> = [],
  tickets: List<Ticket> = [],
  released_places: List<Int> = [],
  roots_made: Int = 0,
}

pub fn Model.allocate(edit self, links: Size, numbers: Size) {
  @hold(@objects.size)
  @objects.push(Object { links: List.filled(links, Link.empty), numbers: List.filled(numbers, 0) })
}

pub fn Model.hold(edit self, id: Int) {
  @roots_made += 1
  @tickets.push(Ticket { serial: @roots_made, place: @released_places.pop() else @roots.size })
  @roots.push(id)
}

pub fn Model.release(edit self, at: Int) {
  @roots.remove(at)
  @released_places.push(@tickets.remove(at).place)
}

// Clears the weak links to dead objects, and returns the places of the watches that get notices.
pub fn Model.checkpoint(edit self) -> List<Int> {
  alive = @found_from_roots(follows_weak: false)
  for edit object in @objects {
    for edit link in object.links {
      if link is :weak(target) and not alive.has(target) { link = :empty }
    }
  }

  var due = List<Int>()
  for at in 0..@watches.size {
    if @watches[at].is_waiting and not alive.has(@watches[at].object) {
      @watches[at].is_waiting = false
      due.push(at)
    }
  }

  due
}

// The memory that a console can't do without.
pub fn Model.observable_bytes(self) -> Int {
  @found_from_roots(follows_weak: true).keys().sum(id => {
    8 * (1 + @objects[id].links.size + @objects[id].numbers.size)
  })
}

fn Model.found_from_roots(self, follows_weak: Bool) -> Set<Int> {
  var found = Set<Int>(), waiting = copy @roots
  while waiting.pop() is some(id) {
    if found.has(id) { continue }
    found.add(id)
    for link in @objects[id].links {
      match link {
        :empty => {}
        :strong(target) => waiting.push(target)
        :weak(target) => if follows_weak { waiting.push(target) }
      }
    }
  }

  found
}

// The plain version of the checksum. Its exact value matters, because consoles that run different
// releases of the package compare it.
pub fn Model.checksum(self) -> u64 {
  observable = @found_from_roots(follows_weak: true).keys().sorted()

  // An object that can't be observed is named 0.
  var names = List.filled(@objects.size, 0), next_name = 1
  for id in observable {
    names[id] = next_name
    next_name += 1 + @objects[id].links.size + @objects[id].numbers.size
  }

  var places = List.filled(@roots.size + @released_places.size, (0, 0))
  for at, ticket in @tickets { places[ticket.place] = (ticket.serial, names[@roots[at]]) }

  var series: List<Int> = [@roots_made, places.size]
  for (serial, name) in places { series.extend([serial, name]) }
  series.extend(@released_places)

  series.extend([@watches.size, @watches.count(watch => watch.is_waiting)])
  for at, watch in @watches {
    if watch.is_waiting { series.extend([at + 1, watch.tag, names[watch.object]]) }
  }

  for id in observable {
    object = @objects[id]
    series.push(object.links.size + (object.numbers.size << 32))
    for link in object.links {
      series.push(match link {
        :empty => 0
        :strong(target) => 4 * names[target]
        :weak(target) => 4 * names[target] + 1
      })
    }

    series.extend(object.numbers)
  }

  var state = splitmix.increment
  for n in series {
    state = (state.rotate_left(27) ^ splitmix.mix(u64.wrap(n))) *% splitmix.increment
  }

  splitmix.mix(state)
}
