// Reads and writes the objects that layout.stet describes.
import parallel
import ./layout {
  Address, Header, Shape, first_address, high_half, is_wide, links_in, low_half, many_links,
  many_numbers, narrow_number, numbers_in, wide_number, widened,
}
import ./marks {
  Marks, moved_is_valid, object_moves_whole, order_is_kept, run_moves_whole, stretch_words,
}
import ./places { Places, freed_id }

part proofs/words

// The object doesn't have a link or a number with that index.
pub type NoSuchSlot = link(Int) | number(Int)

NoSuchSlot is Shown {
  fn text(self) -> Text {
    match self {
      :link(index) => "the object has no link {index}"
      :number(index) => "the object has no number {index}"
    }
  }
}

// The high halves only mean anything in a wide object. There, a count of numbers that's too large
// for the header is beside the header, and such a count of links is beside the first link.
pub type Words {
  pub low: List<u32>,
  high: List<u32>,
  pub readonly places: ProofOnly<Places> = proof_only(Places {}),
}

pub spec fn Words.low_at(self, word: Int) -> u32 {
  if 0 <= word < @low.size { @low[word] } else { 0 }
}

spec fn Words.high_at(self, word: Int) -> u32 {
  if 0 <= word < @high.size { @high[word] } else { 0 }
}

spec fn Words.is_in_wide(self, word: Int) -> Bool { is_wide(@low_at(@places.object_of(word))) }

pub spec fn Words.number_at(self, word: Int) -> Int {
  opaque
  if @is_in_wide(word) {
    wide_number(@low_at(word), @high_at(word))
  } else {
    narrow_number(@low_at(word))
  }
}

spec fn Words.holds_counts(self, object: Int) -> Bool {
  (header, place) = (@low_at(object), @places.at(object))
  links_in(header) == min(place.links, many_links)
    and numbers_in(header) == min(place.numbers, many_numbers)
    and (place.numbers < many_numbers or is_wide(header) and @high_at(object) == place.numbers)
    and (place.links < many_links or is_wide(header) and @high_at(object + 1) == place.links)
}

// Each object holds the counts that it was made with.
pub spec fn Words.is_valid(self) -> Bool {
  opaque
  @places.is_valid()
    and @places.top() <= @low.size
    and @low.size == @high.size
    and every object: Int {
      if @places.is_object(object) { @holds_counts(object) }
    }
}

// The system only provides a page of zeros when it's first used.
pub fn Words.new(size: Size) -> Words {
  proved require size > 0
  claim result.is_valid() and result.places == Places {} and result.low.size == size

  Words { low: List.filled(size, u32(0)), high: List.filled(size, u32(0)) }
}

// Moves to a larger memory.
pub fn Words.enlarge(edit self, size: Size) {
  proved require @is_valid() and size >= @low.size
  claim @is_valid() and @low.size == size
  claim every word: Int {
    @low_at(word) == (old self).low_at(word) and @number_at(word) == (old self).number_at(word)
  }

  @low = padded(@low, size)
  @high = padded(@high, size)
}

// Unlike `grow_to`, this doesn't use the pages that it adds.
fn padded(halves: [u32], size: Size) -> List<u32> {
  proved require size >= halves.size
  claim result.size == size
  claim every at, half in result {
    half == if at < halves.size { halves[at] } else { 0 }
  }

  var all = List.filled(size, u32(0))
  for at, half in halves { all[at] = half }
  all
}

// Uses up `freed_id`, on an object that memory doesn't hold. Only proofs can tell.
pub fn Words.skip_id(edit self) {
  proved require @is_valid() and @places == Places {}
  claim @is_valid() and @places == Places { next_id: freed_id + 1 }

  @places = proof_only(Places { next_id: freed_id + 1 })
}

// Makes an object whose links are empty and whose numbers are 0.
pub inline fn Words.start_object(edit self, object: Address, shape: Shape) {
  proved require @is_valid() and object == @places.top()
  claim @places == (old @places).with_object(shape.links, shape.numbers)
  claim @is_valid()
  claim every word in 0..object {
    @low_at(word) == (old self).low_at(word) and @number_at(word) == (old self).number_at(word)
  }

  claim every word in object + 1..@places.top() {
    @low_at(word) == 0 and if @places.is_number(word) { @number_at(word) == 0 }
  }

  header = shape.header()
  edit lows = @low[object..object + shape.words()]
  lows.fill(0)
  lows[0] = header
  if is_wide(header) { @start_large_object(object, shape) }
  @places = proof_only(@places.with_object(shape.links, shape.numbers))
}

fn Words.start_large_object(edit self, object: Int, shape: Shape) {
  @high[object + 1 + shape.links..object + shape.words()].fill(0)
  if shape.numbers >= many_numbers { @high[object] = shape.numbers }
  if shape.links >= many_links { @high[object + 1] = shape.links }
}

pub inline fn Words.shape(self, object: Int) -> Shape {
  // Every shape reads back exactly, however large its counts are.
  claim if @is_valid() and @places.is_object(object) {
    result.links == @places.at(object).links and result.numbers == @places.at(object).numbers
  }

  shape_of(object, @low[object], @high)
}

inline fn shape_of(object: Int, header: Header, high: [u32]) -> Shape {
  var shape = Shape { links: links_in(header), numbers: numbers_in(header) }
  if is_wide(header) {
    if shape.numbers == many_numbers { shape.numbers = high[object] }
    if shape.links == many_links { shape.links = high[object + 1] }
  }

  shape
}

pub inline fn Words.link_slot(self, object: Int, index: Int) -> Int fails NoSuchSlot {
  proved require @is_valid() and @places.is_object(object)
  claim succeeds == (0 <= index < @places.at(object).links)
  claim if succeeds {
    result == object + 1 + index and @places.is_link(result) and @places.object_of(result) == object
  }

  // The header's count is never too high, so it's nearly always all that has to be read.
  if not 0 <= index < links_in(@low[object]) and not 0 <= index < @shape(object).links {
    fail NoSuchSlot.link(index)
  }

  object + 1 + index
}

inline fn Words.number_slot(self, object: Int, index: Int) -> Int fails NoSuchSlot {
  proved require @is_valid() and @places.is_object(object)
  claim succeeds == (0 <= index < @places.at(object).numbers)
  claim if succeeds {
    result == @places.number_slot(object, index)
      and @places.is_number(result)
      and @places.object_of(result) == object
  }

  shape = @shape(object)
  if not 0 <= index < shape.numbers { fail NoSuchSlot.number(index) }
  object + 1 + shape.links + index
}

// Returns the number in one of a wide object's words.
pub inline fn Words.wide_number_at(self, slot: Int) -> Int { wide_number(@low[slot], @high[slot]) }

pub inline fn Words.number(self, object: Int, index: Int) -> Int fails NoSuchSlot {
  proved require @is_valid() and @places.is_object(object)
  claim succeeds == (0 <= index < @places.at(object).numbers)
  claim if succeeds { result == @number_at(@places.number_slot(object, index)) }

  if is_wide(@low[object]) { return @wide_number_at(@number_slot(object, index)) }
  narrow_number(@low[@number_slot(object, index)])
}

// This is `before`, with `value` as the number in one word.
pub spec fn Words.has_written(self, before: Words, slot: Int, value: Int) -> Bool {
  @is_valid() and every word: Int {
    (if @places.is_link(word) { @low_at(word) == before.low_at(word) })
      and if @places.is_number(word) {
        @number_at(word) == if word == slot { value } else { before.number_at(word) }
      }
  }
}

pub inline fn Words.set_number(edit self, object: Int, index: Int, value: Int) fails NoSuchSlot {
  proved require @is_valid() and @places.is_object(object)
  claim succeeds == (0 <= index < @places.at(object).numbers)
  claim if fails { self == old self }

  // The number reads back, and no other changes, even if its object turns wide.
  claim if succeeds {
    @has_written(old self, @places.number_slot(object, index), value)
  }

  if is_wide(@low[object]) or narrow_number(low_half(value)) != value {
    @set_wide_number(object, index, value)
  } else {
    @low[@number_slot(object, index)] = low_half(value)
  }
}

fn Words.set_wide_number(edit self, object: Int, index: Int, value: Int) fails NoSuchSlot {
  proved require @is_valid() and @places.is_object(object)
  claim succeeds == (0 <= index < @places.at(object).numbers)
  claim if fails { self == old self }
  claim if succeeds {
    @has_written(old self, @places.number_slot(object, index), value)
  }

  slot = @number_slot(object, index)
  header = @low[object]
  if not is_wide(header) {
    first = object + 1 + links_in(header)
    for at in first..first + numbers_in(header) { @high[at] = high_half(narrow_number(@low[at])) }
    @low[object] = widened(header)
  }

  @low[slot] = low_half(value)
  @high[slot] = high_half(value)
}

// A word's low half, with the new address of its target if it's a link that `compact` updates.
pub spec fn Words.relinked(self, word: Int, marks: Marks) -> Int {
  opaque
  is_updated = word >= marks.start and marks.is_marked(word) and @places.is_link(word)
  if is_updated { marks.rank(@low_at(word)) } else { @low_at(word) }
}

// Slides the marked objects down to where the marks say that they go, and points their links to
// their targets' new places.
pub fn Words.compact(edit self, marks: Marks) {
  proved require @is_valid() and marks.is_finished(@places)
  claim @places == marks.moved(old @places) and @is_valid()
  claim every word in 0..@places.top() {
    @low_at(word) == (old self).relinked(marks.source(word), marks)
      and if @places.is_number(word) {
        @number_at(word) == (old self).number_at(marks.source(word))
      }
  }

  if marks.is_worth_sharing() {
    have_wide = @relink_stretches(marks)
    @slide_stretches(have_wide, marks, proof_only(old self))
  } else {
    @compact_by_runs(marks)
  }

  spec slid = self
  @places = proof_only(marks.moved(@places))
  proof objects_are_intact(old self, slid, self, marks)
}

simd fn Words.compact_by_runs(edit self, marks: Marks) {
  proved require @is_valid() and marks.is_finished(@places)
  claim @has_slid(old self, marks, marks.end)

  var done = marks.start
  while marks.first_run(done, marks.end) is some((from, end)) {
    invariant done == marks.start or done == marks.end or not marks.is_marked(done)
    invariant @has_slid(old self, marks, done)
    invariant every word in done..@low.size { @low[word] == (old @low)[word] }

    // Objects are marked whole, so a run starts at a header.
    prove @places.object_of(from) == from
    has_wide =
      relink(edit @low[from..end], from, from, @low[from], @high, marks, proof_only(old self))
    @slide(from, end, has_wide, marks, proof_only(old self))
    done = end
  }
}

// Updates the links where they lie, and returns whether each stretch has part of a wide object.
simd fn Words.relink_stretches(edit self, marks: Marks) -> List<Bool> {
  proved require @is_valid() and marks.is_finished(@places) and marks.start == first_address
  claim every word, low in @low { low == (old self).relinked(word, marks) }
  claim (old self).is_wide_only_in(result, marks)

  // A stretch's first object can start in another core's part, so its header is read beforehand.
  headers = List.filled_by(marks.stretches(), stretch => @low[marks.first_object_in(stretch)])
  var have_wide = List.filled(headers.size, false)
  before: ProofOnly<Words> = proof_only(self)
  high = @high[..]
  edit low = @low[..]
  parallel.each_index(headers.size, stretch => {
    invariant every word in 0..low.size {
      low[word]
        == if word < stretch * stretch_words {
          before.relinked(word, marks)
        } else {
          before.low[word]
        }
    }

    edit lows = low.chunk_up_to(stretch, stretch_words)
    have_wide[stretch] = relink_stretch(edit lows, stretch, headers[stretch], high, marks, before)
  })

  have_wide
}

inline fn relink_stretch(
  edit lows: [u32],
  stretch: Size,
  first_header: Header,
  high: [u32],
  marks: Marks,
  before: ProofOnly<Words>,
) -> Bool {
  spec edge = stretch * stretch_words

  proved require before.is_valid()
    and marks.is_finished(before.places)
    and marks.start == first_address
  proved require edge < marks.end and high == before.high
  proved require first_header == before.low_at(marks.first_object_in(stretch))
  proved require lows.size == min(stretch_words, before.low.size - edge)
  proved require every at, low in lows { low == before.low[edge + at] }
  claim every at, low in lows { low == before.relinked(edge + at, marks) }
  claim result or before.is_narrow(edge, edge + stretch_words, marks)

  (start, end) = marks.bounds_of(stretch)
  var has_wide = false, done = start
  while marks.first_run(done, end) is some((from, to)) {
    invariant start <= done <= end and (done == start or done == end or not marks.is_marked(done))
    invariant every at, low in lows {
      low
        == if edge + at < done { before.relinked(edge + at, marks) } else { before.low[edge + at] }
    }

    invariant has_wide or before.is_narrow(edge, done, marks)

    edit run = lows[from - stretch * stretch_words..to - stretch * stretch_words]
    (object, header) = if from == start {
      (marks.first_object_in(stretch), first_header)
    } else {
      (from, run[0])
    }

    if relink(edit run, from, object, header, high, marks, before) { has_wide = true }
    done = to
  }

  has_wide
}

// Updates the links in a run of marked words that starts at `from`, and returns whether any of its
// objects is wide. The first object may start before the run, and the last may end after it.
inline fn relink(
  edit run: [u32],
  from: Int,
  first_object: Int,
  first_header: Header,
  high: [u32],
  marks: Marks,
  before: ProofOnly<Words>,
) -> Bool {
  proved require before.is_valid() and marks.is_planned()
  proved require marks.start <= from < from + run.size <= before.places.top()
  proved require first_object == before.places.object_of(from)
    and first_header == before.low_at(first_object)
  proved require every word in from..from + run.size { marks.is_marked(word) }
  proved require every index, low in run { low == before.low_at(from + index) }
  proved require high.size == before.high.size
    and every word, half in high { word < first_object or half == before.high[word] }
  claim every index, low in run { low == before.relinked(from + index, marks) }
  claim result or before.is_narrow(from, from + run.size, marks)

  var at = first_object - from, header = first_header, all_headers = first_header
  loop {
    invariant first_object <= from + at and at < run.size and before.places.is_object(from + at)
    invariant from < before.places.end_of(from + at) and header == before.low_at(from + at)
    invariant before.is_relinked_up_to(run, from, at, marks)
    invariant is_wide(all_headers)
      or not is_wide(header) and before.is_narrow(from, from + at, marks)

    shape = shape_of(from + at, header, high)
    prove shape.links == before.places.at(from + at).links
      and shape.numbers == before.places.at(from + at).numbers
    prove every word in from + at..from + at + shape.words() {
      before.places.object_of(word) == from + at
        and before.places.is_link(word) == (0 < word - from - at <= shape.links)
    }

    for slot in max(at + 1, 0)..min(at + 1 + shape.links, run.size) {
      invariant before.is_relinked_up_to(run, from, slot, marks)

      run[slot] = marks.destination(run[slot])
    }

    at += shape.words()
    if at >= run.size { return is_wide(all_headers) }
    header = run[at]
    all_headers |= header
  }
}

simd fn Words.slide_stretches(
  edit self,
  have_wide: [Bool],
  marks: Marks,
  before: ProofOnly<Words>,
) {
  proved require marks.is_planned() and marks.start == first_address and marks.end <= @low.size
  proved require @high == before.high and before.is_wide_only_in(have_wide, marks)
  proved require every word, low in @low { low == before.relinked(word, marks) }
  claim @has_slid(before, marks, marks.end)

  for stretch, has_wide in have_wide {
    spec edge = min(max(stretch * stretch_words, first_address), marks.end)

    invariant @has_slid(before, marks, edge)

    (start, end) = marks.bounds_of(stretch)
    var done = start
    while marks.first_run(done, end) is some((from, to)) {
      invariant start <= done <= end and @has_slid(before, marks, done)
      invariant every word in done..@low.size { @low[word] == (old @low)[word] }

      @slide(from, to, has_wide, marks, before)
      done = to
    }
  }
}

// Moves a run of marked words, whose links have been updated, to its destination.
inline fn Words.slide(
  edit self,
  from: Address,
  end: Address,
  has_wide: Bool,
  marks: Marks,
  before: ProofOnly<Words>,
) {
  proved require marks.is_planned()
    and marks.start <= from <= end <= marks.end <= @low.size
    and @has_slid(before, marks, from)
  proved require every word in from..end { marks.is_marked(word) }
  proved require every word in from..end { @low[word] == before.relinked(word, marks) }
  proved require has_wide or before.is_narrow(from, end, marks)
  claim @has_slid(before, marks, end)
  claim every word in end..@low.size { @low[word] == (old @low)[word] }

  proof order_is_kept(marks)
  proof run_moves_whole(marks, from, end)
  to = marks.destination(from)
  if from == to { return }
  @low.copy_items(from, to, end - from)
  if has_wide { @high.copy_items(from, to, end - from) }
}
