// What a marking has to find. This is only used by proofs.
import ./marks { Marks }
import ./weak { WeakLinks }
import ./words { Words }

// `allowed` picks some objects, which no followed link leads out of. A marking that starts among
// them has to stay there. That holds for any such choice, so it marks nothing needless.
pub spec data Graph { words: Words, weak: WeakLinks, follows_weak: Bool, allowed: List<Bool> }

pub spec fn Graph.top(self) -> Int { @words.places.top() }
pub spec fn Graph.object_of(self, word: Int) -> Int { @words.places.object_of(word) }
pub spec fn Graph.target(self, word: Int) -> Int { @words.low_at(word) }

pub spec fn Graph.is_followed(self, word: Int) -> Bool {
  opaque
  @words.places.is_link(word) and (@follows_weak or not @weak.is_weak(word))
}

pub spec fn Graph.allows(self, object: Int) -> Bool {
  opaque

  claim if result { @words.places.is_object(object) }

  @words.places.is_object(object) and object < @allowed.size and @allowed[object]
}

pub spec fn Graph.is_valid(self) -> Bool {
  opaque

  claim if result { @words.is_valid() and @words.places.is_valid() }

  @words.is_valid() and every word: Int {
    if @is_followed(word) and @allows(@object_of(word)) { @allows(@target(word)) }
  }
}

pub spec fn Graph.is_of(self, words: Words, weak: WeakLinks, follows_weak: Bool) -> Bool {
  @words == words and @weak == weak and @follows_weak == follows_weak
}

// Only allowed objects are marked, and so is all that their followed links lead to.
pub spec fn Graph.is_traced_by(self, marks: Marks) -> Bool {
  marks.is_finished(@words.places) and every word in marks.start..marks.end {
    if marks.is_marked(word) {
      @allows(@object_of(word)) and if @is_followed(word) { marks.is_marked(@target(word)) }
    }
  }
}
