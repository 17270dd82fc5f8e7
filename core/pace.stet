// Decides how often a heap collects, and when its survivors become old. None of that can change an
// answer.
//
// Only a full collection frees an old object, or whatever a dead one links to. But it takes time to
// keep a survivor young, so they only have to wait once the heap has needed a full collection.
import ./layout { Address, first_address }
import ./marks { Marks }

// Small enough to stay in a processor's cache.
pub const default_nursery_words = 64 * 1024

// A young collection that only has this much to look at takes some tens of microseconds.
const small_backlog = default_nursery_words / 8

// A caller can ask for young collections far more often than the nursery fills. So unless the
// backlog is small, a survivor waits through this many calls, and at most twice as many.
const most_calls = 4

pub type Pace {
  nursery_words: Size,
  // If collecting the young objects leaves less than this free, the old ones are collected too.
  pub readonly low_words: Size = 0,
  // Objects lie in the order of their birth, and this many of the newest words wait to become old.
  wait_words: Size = 0,
  // The objects before `elders_end` have lasted through this many calls.
  calls: Int = 0,
  elders_end: Address = first_address,
}

pub fn Pace.new(nursery_words: Size, free_words: Size) -> Pace {
  var pace = Pace { nursery_words }
  pace.reset_low_words(free_words)
  pace
}

// How much is allocated between two young collections, if there's room. It's enough that at least
// half of the new objects don't have to wait for a second one.
pub fn Pace.window_words(self) -> Size { max(@nursery_words, 2 * @wait_words) }

// A heap that's nearly full of live objects waits until half of its spare room has gone, or it
// would be collected in full every time.
pub fn Pace.reset_low_words(edit self, free_words: Size) {
  @low_words = min(max(@nursery_words, @wait_words), free_words / 2)
}

// For a heap that has needed a full collection, since what filled it may have been temporaries.
// README.md promises a twentieth of the spare room, which counts theirs too. That room has been
// used by now, so a wider window takes no more memory. But it makes for longer pauses when
// everything survives, so the nursery bounds it.
pub fn Pace.start_waiting(edit self, spare_words: Size) {
  @wait_words = max(min(@nursery_words, spare_words) / 2, min(spare_words / 16, 8 * @nursery_words))
}

// Notes that a caller has asked for a young collection.
pub fn Pace.count_call(edit self) { @calls += 1 }

pub fn Pace.relocate(edit self, marks: Marks) { @elders_end = marks.destination(@elders_end) }

// Follows the young collection that had these marks. Returns the end of the objects that become
// old, if any do.
pub fn Pace.advance(edit self, marks: Marks, backlog: Int, spare_words: Size) -> Address? {
  ripe_end = marks.destination(u32(max(Int(marks.end) - @wait_words, marks.start)))
  if backlog <= small_backlog { @calls = 0 }
  if @calls >= most_calls {
    @calls = 0
    return max(ripe_end, replace(edit @elders_end, marks.destination(marks.end)))
  }

  // A few survivors are probably temporaries that happened to be in use. So they stay young for as
  // long as looking at them again is cheap beside the allocation that comes in between.
  if backlog > min(@nursery_words, spare_words) / 8 { ripe_end } else { none }
}
