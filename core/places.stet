// What each word of memory is for. The code works that out from the headers as it goes, so this is
// only kept for proofs.

// A word is `offset` words into an object that has these counts. `id` is the object's number in the
// order of birth, which stays with it when it moves.
pub spec data Place { id: Int = 0, offset: Int = 0, links: Int = 0, numbers: Int = 0 }

// A place for each word that's in use. Word 0 counts as an object with id 0 and no slots, so an
// empty link needs no rule of its own.
pub spec data Places { list: List<Place> = [Place {}], next_id: Int = 1 }

// In a loaded heap, this stands for each watched object that had been freed or was garbage.
pub const freed_id = 1

pub spec fn Places.top(self) -> Int { @list.size }

pub spec fn Places.at(self, word: Int) -> Place {
  opaque
  if 0 <= word < @list.size { @list[word] } else { Place {} }
}

pub spec fn Places.id(self, word: Int) -> Int { @at(word).id }
pub spec fn Places.object_of(self, word: Int) -> Int { word - @at(word).offset }

pub spec fn Places.end_of(self, word: Int) -> Int {
  @object_of(word) + 1 + @at(word).links + @at(word).numbers
}

pub spec fn Places.is_object(self, word: Int) -> Bool {
  0 <= word < @top() and @at(word).offset == 0
}

pub spec fn Places.is_link(self, word: Int) -> Bool {
  0 <= word < @top() and 0 < @at(word).offset <= @at(word).links
}

pub spec fn Places.is_number(self, word: Int) -> Bool {
  0 <= word < @top() and @at(word).offset > @at(word).links
}

pub spec fn Places.number_slot(self, object: Int, index: Int) -> Int {
  object + 1 + @at(object).links + index
}

// Whether the object with this id is still in memory.
pub spec fn Places.holds(self, id: Int) -> Bool {
  opaque
  any word in 0..@top() { @id(word) == id }
}

pub spec fn Places.address_of(self, id: Int) -> Int {
  opaque

  claim if @holds(id) {
    0 <= result < @top() and @id(result) == id and every word in 0..result { @id(word) != id }
  }

  @list.find_where(place => place.id == id) else 0
}

// The objects lie end to end, and each has an id of its own.
pub spec fn Places.is_valid(self) -> Bool {
  opaque
  @top() > 0
    and @at(0) == Place {}
    and (every word in 0..@top() {
      0 <= @id(word) < @next_id
        and @at(word).links >= 0
        and @at(word).numbers >= 0
        and 0 <= @object_of(word) <= word < @end_of(word) <= @top()
    })
    and (every word in 0..@top() {
      every other in @object_of(word)..@end_of(word) {
        @at(other) == Place { ..@at(word), offset: other - @object_of(word) }
      }
    })
    and every word in 0..@top() {
      every other in 0..@top() {
        if @id(other) == @id(word) { @object_of(other) == @object_of(word) }
      }
    }
}

pub spec fn Places.with_object(self, links: Int, numbers: Int) -> Places {
  opaque

  require links >= 0, numbers >= 0
  claim result.top() == @top() + 1 + links + numbers and result.next_id == @next_id + 1
  claim every word in 0..result.top() {
    result.at(word)
      == if word < @top() {
        @at(word)
      } else {
        Place { id: @next_id, offset: word - @top(), links, numbers }
      }
  }

  claim if @is_valid() { result.is_valid() }

  added =
    range_list(0, 1 + links + numbers).map(offset => Place { id: @next_id, offset, links, numbers })
  Places { list: @list + added, next_id: @next_id + 1 }
}

pub proof fn words_of_object(places: Places, object: Int) {
  require places.is_valid(), places.is_object(object)
  claim object < places.end_of(object) <= places.top()
  claim every word in 0..places.top() {
    (places.object_of(word) == object) == (object <= word < places.end_of(object))
  }

  claim every word in object..places.end_of(object) {
    places.at(word) == Place { ..places.at(object), offset: word - object }
  }
}

pub proof fn addresses_are_found(places: Places) {
  require places.is_valid()
  claim every id in 0..places.next_id {
    if places.holds(id) { places.is_object(places.address_of(id)) }
  }

  claim every word in 0..places.top() {
    places.holds(places.id(word)) and places.address_of(places.id(word)) == places.object_of(word)
  }
}

pub proof fn earlier_objects_differ(places: Places, object: Int) {
  require places.is_valid(), places.is_object(object)
  claim every word in 0..object { places.id(word) != places.id(object) }
}
