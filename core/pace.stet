// Decides how often a heap collects, and when its survivors become old. None of that can change an
// answer.

// Small enough to stay in a processor's cache.
pub const default_nursery_words = 64 * 1024

pub type Pace {
  nursery_words: Size,
  // If collecting the young objects leaves less than this free, the old ones are collected too.
  pub readonly low_words: Size = 0,
}

pub fn Pace.new(nursery_words: Size, free_words: Size) -> Pace {
  var pace = Pace { nursery_words }
  pace.reset_low_words(free_words)
  pace
}

// How much is allocated between two young collections, if there's room.
pub fn Pace.window_words(self) -> Size { @nursery_words }

// A heap that's nearly full of live objects waits until half of its spare room has gone, or it
// would be collected in full every time.
pub fn Pace.reset_low_words(edit self, free_words: Size) {
  @low_words = min(@nursery_words, free_words / 2)
}

// A few survivors are probably temporaries that happened to be in use. So they stay young for as
// long as looking at them again is cheap beside the allocation that comes in between.
pub fn Pace.should_promote(self, backlog: Int, spare_words: Size) -> Bool {
  backlog > min(@nursery_words, spare_words) / 8
}
