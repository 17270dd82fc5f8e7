// Fills a new Space with the objects of a save that has passed its checks.
part of space

// Puts each object at the address that it has in the save, and makes them all old.
pub fn Space.load(saved: SavedObjects, capacity: Size) -> Space {
  require saved.size() <= capacity
  proved require saved.are_linked_up_to(saved.top)
  claim result.is_loaded_from(saved) and result.young_start == result.top
  claim result.capacity == capacity

  var words = Words.new(first_address)
  words.skip_id()
  var space = Space {
    words,
    weak: WeakLinks.new(),
    capacity,
    objects: proof_only(Objects {}.with_new(0, 0)),
  }

  space.prepare(saved.size())
  while space.top < saved.top {
    invariant space.has_shapes_of(saved) and space.has_numbers_of(saved, space.top)
    invariant space.nursery_end == saved.top and space.capacity == capacity

    space.load_object(saved)
  }

  // A link may lead to a later object, so links wait until all the objects are there.
  var object = first_address
  while object < saved.top {
    invariant first_address <= object <= saved.top
      and (object == saved.top or saved.is_object(object))
    invariant space.has_shapes_of(saved) and space.has_numbers_of(saved, saved.top)
    invariant space.top == saved.top and space.has_links_of(saved, object)
    invariant space.capacity == capacity

    space.load_links(saved, object)
    object = u32(object + saved.shape(object).words())
  }

  space.promote(space.top)
  space
}

inline fn Space.load_object(edit self, saved: SavedObjects) {
  proved require @has_shapes_of(saved)
    and @has_numbers_of(saved, @top)
    and @top < saved.top == @nursery_end
  claim @has_shapes_of(saved) and @has_numbers_of(saved, @top) and @top > old @top

  shape = saved.shape(@top)
  object = @allocate(shape)
  prove @has_shapes_of(saved)
  proof earlier_objects_differ(@places(), object)
  for index in 0..Int(shape.numbers) {
    invariant @has_shapes_of(saved) and @has_numbers_of(saved, object)
    invariant every earlier in 0..index {
      @objects.number(@id(object), earlier) == saved.number(object, earlier)
    }

    spec before = @objects
    @set_number(object, index, saved.word(Int(object) + 1 + shape.links + index)) catch _ { never }
    prove every word in 0..object {
      every at: Int {
        @objects.number(@id(word), at) == before.number(@id(word), at)
      }
    }
  }
}

inline fn Space.load_links(edit self, saved: SavedObjects, object: Address) {
  proved require saved.are_linked_up_to(saved.top) and object != nowhere and saved.is_object(object)
  proved require @has_shapes_of(saved) and @top == saved.top
  proved require @has_numbers_of(saved, @top) and @has_links_of(saved, object)
  claim @has_shapes_of(saved) and @has_numbers_of(saved, @top) and @has_links_of(saved, object + 1)

  proof earlier_objects_differ(@places(), object)
  for index in 0..Int(saved.shape(object).links) {
    invariant @has_shapes_of(saved)
      and @has_numbers_of(saved, @top)
      and @has_links_of(saved, object)
    invariant every earlier in 0..index { @has_link_of(saved, object, earlier) }

    (target, is_weak) = saved.link(object, index)
    spec before = @objects
    @set_link(object, index, target, is_weak) catch _ { never }
    prove every word in 0..object {
      every at: Int { @objects.link(@id(word), at) == before.link(@id(word), at) }
    }
  }
}

// Memory has just the save's objects, with their links and numbers, at the same addresses.
pub spec fn Space.is_loaded_from(self, saved: SavedObjects) -> Bool {
  @top == saved.top
    and @has_shapes_of(saved)
    and @has_numbers_of(saved, @top)
    and @has_links_of(saved, @top)
}

spec fn Space.has_shapes_of(self, saved: SavedObjects) -> Bool {
  (@top == saved.top or saved.is_object(@top))
    and freed_id < @places().next_id
    and every word in 0..@top {
      @id(word) != freed_id
        and @places().is_object(word) == saved.is_object(word)
        and if word != nowhere and saved.is_object(word) {
          @places().at(word).links == saved.link_count(word)
            and @places().at(word).numbers == saved.number_count(word)
        }
    }
}

spec fn Space.has_numbers_of(self, saved: SavedObjects, end: Int) -> Bool {
  every object in first_address..end {
    every index in 0..saved.number_count(object) {
      if saved.is_object(object) {
        @objects.number(@id(object), index) == saved.number(object, index)
      }
    }
  }
}

spec fn Space.has_links_of(self, saved: SavedObjects, end: Int) -> Bool {
  every object in first_address..end {
    every index in 0..saved.link_count(object) {
      if saved.is_object(object) { @has_link_of(saved, object, index) }
    }
  }
}

spec fn Space.has_link_of(self, saved: SavedObjects, object: Int, index: Int) -> Bool {
  @objects.link(@id(object), index)
    == Link { target: @id(saved.target_of(object, index)), is_weak: saved.is_weak(object, index) }
}
