// The objects of an ideal heap, which has no addresses and never frees anything.

// An object's id is its number in the order of birth. Id 0 stands for "no object".
pub spec data Link { target: Int = 0, is_weak: Bool = false }
pub spec data Object { links: List<Link> = [], numbers: List<Int> = [] }
pub spec data Objects { all: List<Object> = [Object {}] }

pub spec data IdSet { flags: List<Bool> }

pub spec fn IdSet.has(self, id: Int) -> Bool {
  opaque
  0 <= id < @flags.size and @flags[id]
}

pub spec fn Objects.next_id(self) -> Int { @all.size }

pub spec fn Objects.at(self, id: Int) -> Object {
  if 0 <= id < @all.size { @all[id] } else { Object {} }
}

pub spec fn Objects.link_count(self, id: Int) -> Int { @at(id).links.size }
pub spec fn Objects.number_count(self, id: Int) -> Int { @at(id).numbers.size }
pub spec fn Objects.words(self, id: Int) -> Int { 1 + @link_count(id) + @number_count(id) }

pub spec fn Objects.words_in(self, ids: IdSet) -> Int {
  opaque
  range_list(1, @next_id()).sum(id => if ids.has(id) { @words(id) } else { 0 })
}

pub spec fn Objects.link(self, id: Int, index: Int) -> Link {
  opaque
  if 0 <= index < @link_count(id) { @at(id).links[index] } else { Link {} }
}

pub spec fn Objects.number(self, id: Int, index: Int) -> Int {
  opaque
  if 0 <= index < @number_count(id) { @at(id).numbers[index] } else { 0 }
}

pub spec fn Objects.with_new(self, links: Int, numbers: Int) -> Objects {
  object = Object {
    links: range_list(0, links).map(_ => Link {}),
    numbers: range_list(0, numbers).map(_ => 0),
  }

  Objects { all: @all + [object] }
}

pub spec fn Objects.with_link(self, id: Int, index: Int, link: Link) -> Objects {
  if not 0 <= index < @link_count(id) { return self }
  Objects {
    all: @all.with_item_at(id, Object {
      ..@at(id),
      links: @at(id).links.with_item_at(index, link),
    }),
  }
}

pub spec fn Objects.with_number(self, id: Int, index: Int, value: Int) -> Objects {
  if not 0 <= index < @number_count(id) { return self }
  Objects {
    all: @all.with_item_at(id, Object {
      ..@at(id),
      numbers: @at(id).numbers.with_item_at(index, value),
    }),
  }
}

// Empties each weak link from a live object to a dead one. No script can read the dead ones' links.
pub spec fn Objects.without_dead_links(self, alive: IdSet) -> Objects {
  opaque

  claim result.next_id() == @next_id()
  claim every id in 0..@next_id() {
    result.at(id).numbers == @at(id).numbers
      and result.link_count(id) == @link_count(id)
      and every index in 0..@link_count(id) {
        result.link(id, index) == @link(id, index).unless_dead(id, alive)
      }
  }

  Objects {
    all: range_list(0, @next_id()).map(id => Object {
      ..@at(id),
      links: @at(id).links.map(link => link.unless_dead(id, alive)),
    }),
  }
}

pub spec fn Link.unless_dead(self, holder: Int, alive: IdSet) -> Link {
  if @is_weak and alive.has(holder) and not alive.has(@target) { Link {} } else { self }
}
