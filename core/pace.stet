// Decides how often a heap collects, and when its survivors become old. None of that can change an
// answer. README.md's "Short-lived garbage" says what it comes to for a user.
//
// Only a full collection frees an old object, or whatever a dead one links to. But it takes time to
// keep a survivor young, so they only have to wait once the heap has needed a full collection.
//
// The backlog is how much the next young collection has to look at: the young objects' words, and
// the links, roots and watches that lead to them. The spare room is what the objects leave of the
// heap, or of a limit if that's less.
import ./layout { Address, first_address }
import ./marks { Marks }

// Small enough to stay in a processor's cache.
pub const default_nursery_words = 64 * 1024

// The wait is a sixteenth of the spare room. README.md only promises a twentieth, since the room
// that it means includes what the temporaries take.
const waits_in_spare_room = 16

// A longer wait makes for longer pauses when everything survives. This is README.md's eight
// nurseries, which are 4 MB by default.
const most_nurseries_in_wait = 8

// With this, at least half of the new objects don't have to wait for a second young collection. It
// turns the longest wait into README.md's sixteen nurseries between two collections.
const waits_in_window = 2

// A backlog is cheap beside the allocation that comes in between, if it's up to an eighth of that.
const cheap_backlogs_in_nursery = 8

// This is README.md's 64 KB, which a young collection looks at in some tens of microseconds.
const small_backlog = default_nursery_words / cheap_backlogs_in_nursery

// A caller can ask for young collections far more often than the nursery fills. So those calls are
// counted in rounds, and what lasts through a whole round becomes old. That takes more than four
// calls and at most eight, as README.md says.
const calls_in_round = 4

// Objects lie in the order of their birth, so an address is also an age.
pub type Pace {
  nursery_words: Size,
  // If collecting the young objects leaves less than this free, the old ones are collected too.
  pub readonly low_words: Size = 0,
  // This many of the newest words wait to become old. The objects before `ripe_end` had waited long
  // enough at the last collection.
  wait_words: Size = 0,
  ripe_end: Address = first_address,
  // How many calls this round has had. The objects before `elders_end` are from earlier rounds.
  calls: Int = 0,
  elders_end: Address = first_address,
}

pub fn Pace.new(nursery_words: Size, free_words: Size) -> Pace {
  var pace = Pace { nursery_words }
  pace.reset_low_words(free_words)
  pace
}

// How much is allocated between two young collections, if there's room.
pub fn Pace.window_words(self) -> Size { max(@nursery_words, waits_in_window * @wait_words) }

// A heap that's nearly full of live objects waits until half of its free words have gone, or it
// would be collected in full every time.
pub fn Pace.reset_low_words(edit self, free_words: Size) {
  @low_words = min(max(@nursery_words, @wait_words), free_words / 2)
}

// For a heap that has needed a full collection, since what filled it may have been temporaries. The
// spare room has been used by now, so a wider window takes no more memory.
pub fn Pace.start_waiting(edit self, spare_words: Size, free_words: Size) {
  within_nursery = min(@nursery_words, spare_words) / waits_in_window
  promised = min(spare_words / waits_in_spare_room, most_nurseries_in_wait * @nursery_words)
  @wait_words = max(within_nursery, promised)
  @reset_low_words(free_words)
}

// Follows a collection that has these marks, and notes which survivors have waited long enough.
pub fn Pace.age_survivors(edit self, marks: Marks) {
  @ripe_end = marks.destination(u32(max(Int(marks.end) - @wait_words, marks.start)))
  @elders_end = marks.destination(@elders_end)
}

// Returns the end of the objects that become old after a young collection, if any do.
pub fn Pace.promotion_end(self, backlog: Int, spare_words: Size) -> Address? {
  if @is_round_over(backlog) { return max(@ripe_end, @elders_end) }

  // A few survivors are probably temporaries that happened to be in use, so they stay young.
  cheap_backlog = min(@nursery_words, spare_words) / cheap_backlogs_in_nursery
  if backlog > cheap_backlog { @ripe_end } else { none }
}

// Notes that a caller has asked for a young collection.
pub fn Pace.count_call(edit self) { @calls += 1 }

fn Pace.is_round_over(self, backlog: Int) -> Bool {
  @calls >= calls_in_round and backlog > small_backlog
}

// Starts the next round if this one is over, with the objects before `top` as its elders. While the
// backlog is small, calls cost too little to count.
pub fn Pace.update_round(edit self, backlog: Int, top: Address) {
  if @is_round_over(backlog) { (@calls, @elders_end) = (0, top) }
  if backlog <= small_backlog { @calls = 0 }
}
