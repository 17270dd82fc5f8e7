// What a script should see, written from the spec. The model has no addresses and never frees
// anything, and it calls none of the package's code.
import crc
import splitmix

// An object is named by its place in `Model.objects`.
pub type Link = empty | strong(Int) | weak(Int)
pub data Object { links: List<Link>, numbers: List<Int> }
pub data Watching { object: Int, tag: Int, is_waiting: Bool = true }

// Roots are numbered from 1, and each takes the place in a table that was released last.
pub data Ticket { serial: Int, place: Int }

// `roots` has the object of each root that hasn't been released, and `tickets` lines up with it.
pub data Model {
  objects: List<Object> = [],
  roots: List<Int> = [],
  watches: List<Watching> = [],
  tickets: List<Ticket> = [],
  released_places: List<Int> = [],
  roots_made: Int = 0,
}

pub fn Model.allocate(edit self, links: Size, numbers: Size) {
  @hold(@objects.size)
  @objects.push(Object { links: List.filled(links, Link.empty), numbers: List.filled(numbers, 0) })
}

pub fn Model.hold(edit self, id: Int) {
  @roots_made += 1
  @tickets.push(Ticket { serial: @roots_made, place: @released_places.pop() else @roots.size })
  @roots.push(id)
}

pub fn Model.release(edit self, at: Int) {
  @roots.remove(at)
  @released_places.push(@tickets.remove(at).place)
}

// Clears the weak links to dead objects, and returns the places of the watches that get notices.
pub fn Model.checkpoint(edit self) -> List<Int> {
  alive = @found_from_roots(follows_weak: false)
  for edit object in @objects {
    for edit link in object.links {
      if link is :weak(target) and not alive.has(target) { link = :empty }
    }
  }

  var due = List<Int>()
  for at in 0..@watches.size {
    if @watches[at].is_waiting and not alive.has(@watches[at].object) {
      @watches[at].is_waiting = false
      due.push(at)
    }
  }

  due
}

pub fn Model.checkpoint_if_over(edit self, limit: Int) -> List<Int>? {
  if @observable_bytes() > limit { @checkpoint() } else { none }
}

// The memory that a console can't do without.
pub fn Model.observable_bytes(self) -> Int {
  @found_from_roots(follows_weak: true).keys().sum(id => {
    8 * (1 + @objects[id].links.size + @objects[id].numbers.size)
  })
}

fn Model.found_from_roots(self, follows_weak: Bool) -> Set<Int> {
  var found = Set<Int>(), waiting = copy @roots
  while waiting.pop() is some(id) {
    if found.has(id) { continue }
    found.add(id)
    for link in @objects[id].links {
      match link {
        :empty => {}
        :strong(target) => waiting.push(target)
        :weak(target) => if follows_weak { waiting.push(target) }
      }
    }
  }

  found
}

// The words that describe the roots and the watches, and those that describe the objects.
fn Model.words(self) -> (List<Int>, List<Int>) {
  observable = @found_from_roots(follows_weak: true).keys().sorted()

  // An object that can't be observed is named 0.
  var names = List.filled(@objects.size, 0), next_name = 1
  for id in observable {
    names[id] = next_name
    next_name += 1 + @objects[id].links.size + @objects[id].numbers.size
  }

  var places = List.filled(@roots.size + @released_places.size, (0, 0))
  for at, ticket in @tickets { places[ticket.place] = (ticket.serial, names[@roots[at]]) }

  var tables: List<Int> = [@roots_made, places.size]
  for (serial, name) in places { tables.extend([serial, name]) }
  tables.extend(@released_places)

  tables.extend([@watches.size, @watches.count(watch => watch.is_waiting)])
  for at, watch in @watches {
    if watch.is_waiting { tables.extend([at + 1, watch.tag, names[watch.object]]) }
  }

  var objects = List<Int>()
  for id in observable {
    object = @objects[id]
    objects.push(object.links.size + (object.numbers.size << 32))
    for link in object.links {
      objects.push(match link {
        :empty => 0
        :strong(target) => 4 * names[target]
        :weak(target) => 4 * names[target] + 1
      })
    }

    objects.extend(object.numbers)
  }

  (tables, objects)
}

// The plain version of the checksum. Its exact value matters, because consoles that run different
// releases of the package compare it.
pub fn Model.checksum(self) -> u64 {
  (tables, objects) = @words()
  var state = splitmix.increment
  for n in tables + objects {
    state = (state.rotate_left(27) ^ splitmix.mix(u64.wrap(n))) *% splitmix.increment
  }

  splitmix.mix(state)
}

// The plain version of a save.
pub fn Model.save(self) -> List<u8> {
  (tables, objects) = @words()
  sealed([1] + tables + [objects.size] + objects)
}

// Puts a save's first letters before some words, and their hash after them.
pub fn sealed(words: [Int]) -> List<u8> {
  var bytes = copy "lockstep".bytes
  for word in words { bytes.put_le_i64(word) }
  bytes.put_le64(crc.crc64(0, bytes))
  bytes
}
