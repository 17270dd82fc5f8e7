// Reads and writes the objects that layout.stet describes.
import parallel
import ./layout {
  Address, Header, Shape, high_half, is_wide, links_in, low_half, many_links, many_numbers,
  narrow_number, numbers_in, wide_number, widened,
}
import ./marks { Marks, stretch_words }

// The object doesn't have a link or a number with that index.
pub type NoSuchSlot = link(Int) | number(Int)

NoSuchSlot is Shown {
  fn text(self) -> Text {
    match self {
      :link(index) => "the object has no link {index}"
      :number(index) => "the object has no number {index}"
    }
  }
}

// The high halves only mean anything in a wide object. There, a count of numbers that's too large
// for the header is beside the header, and such a count of links is beside the first link.
pub type Words { pub low: List<u32>, high: List<u32> }

// The system only provides a page of zeros when it's first used.
pub fn Words.new(size: Size) -> Words {
  Words { low: List.filled(size, u32(0)), high: List.filled(size, u32(0)) }
}

// Makes an object whose links are empty and whose numbers are 0.
pub inline fn Words.start_object(edit self, object: Address, shape: Shape) {
  header = shape.header()
  edit lows = @low[object..object + shape.words()]
  lows.fill(0)
  lows[0] = header
  if is_wide(header) { @start_large_object(object, shape) }
}

fn Words.start_large_object(edit self, object: Int, shape: Shape) {
  @high[object + 1 + shape.links..object + shape.words()].fill(0)
  if shape.numbers >= many_numbers { @high[object] = shape.numbers }
  if shape.links >= many_links { @high[object + 1] = shape.links }
}

pub inline fn Words.shape(self, object: Int) -> Shape { shape_of(object, @low[object], @high) }

inline fn shape_of(object: Int, header: Header, high: [u32]) -> Shape {
  var shape = Shape { links: links_in(header), numbers: numbers_in(header) }
  if is_wide(header) {
    if shape.numbers == many_numbers { shape.numbers = high[object] }
    if shape.links == many_links { shape.links = high[object + 1] }
  }

  shape
}

pub inline fn Words.link_slot(self, object: Int, index: Int) -> Int fails NoSuchSlot {
  // The header's count is never too high, so it's nearly always all that has to be read.
  if not 0 <= index < links_in(@low[object]) and not 0 <= index < @shape(object).links {
    fail NoSuchSlot.link(index)
  }

  object + 1 + index
}

inline fn Words.number_slot(self, object: Int, index: Int) -> Int fails NoSuchSlot {
  shape = @shape(object)
  if not 0 <= index < shape.numbers { fail NoSuchSlot.number(index) }
  object + 1 + shape.links + index
}

// Returns the number in one of a wide object's words.
pub inline fn Words.wide_number_at(self, slot: Int) -> Int { wide_number(@low[slot], @high[slot]) }

pub inline fn Words.number(self, object: Int, index: Int) -> Int fails NoSuchSlot {
  if is_wide(@low[object]) { return @wide_number_at(@number_slot(object, index)) }
  narrow_number(@low[@number_slot(object, index)])
}

pub inline fn Words.set_number(edit self, object: Int, index: Int, value: Int) fails NoSuchSlot {
  if is_wide(@low[object]) or narrow_number(low_half(value)) != value {
    @set_wide_number(object, index, value)
  } else {
    @low[@number_slot(object, index)] = low_half(value)
  }
}

fn Words.set_wide_number(edit self, object: Int, index: Int, value: Int) fails NoSuchSlot {
  slot = @number_slot(object, index)
  header = @low[object]
  if not is_wide(header) {
    first = object + 1 + links_in(header)
    for at in first..first + numbers_in(header) { @high[at] = high_half(narrow_number(@low[at])) }
    @low[object] = widened(header)
  }

  @low[slot] = low_half(value)
  @high[slot] = high_half(value)
}

// Slides the marked objects down to where the marks say that they go, and points their links to
// their targets' new places.
pub simd fn Words.compact(edit self, marks: Marks) {
  if marks.is_worth_sharing() { return @compact_by_stretches(marks) }

  marks.each_run(marks.start, marks.end, (from, end) => {
    has_wide = relink(edit @low[from..end], from, from, @low[from], @high, marks)
    @slide(from, end, marks.destination(from), has_wide)
  })
}

simd fn Words.compact_by_stretches(edit self, marks: Marks) {
  // A stretch's first object can start in another core's part, so its header is read beforehand.
  headers = List.filled_by(marks.stretches(), stretch => @low[marks.first_object_in(stretch)])
  bounds = List.filled_by(marks.stretches() + 1, stretch => min(stretch * stretch_words, marks.end))
  high = @high[..]
  have_wide = parallel.map_parts(edit @low, bounds, (stretch, edit lows) => {
    (start, end) = marks.bounds_of(stretch)
    var has_wide = false
    marks.each_run(start, end, (from, to) => {
      edit run = lows[from - bounds[stretch]..to - bounds[stretch]]
      (object, header) = if from == start {
        (marks.first_object_in(stretch), headers[stretch])
      } else {
        (from, run[0])
      }

      if relink(edit run, from, object, header, high, marks) { has_wide = true }
    })

    has_wide
  })

  for stretch, has_wide in have_wide {
    (start, end) = marks.bounds_of(stretch)
    marks.each_run(start, end, (from, to) => @slide(from, to, marks.destination(from), has_wide))
  }
}

// Updates the links in a run of marked words that starts at `from`, and returns whether any of its
// objects is wide. The first object may start before the run, and the last may end after it.
inline fn relink(
  edit run: [u32],
  from: Int,
  first_object: Int,
  first_header: Header,
  high: [u32],
  marks: Marks,
) -> Bool {
  var at = first_object - from, header = first_header, all_headers = first_header
  loop {
    shape = shape_of(from + at, header, high)
    for slot in max(at + 1, 0)..min(at + 1 + shape.links, run.size) {
      run[slot] = marks.destination(run[slot])
    }

    at += shape.words()
    if at >= run.size { return is_wide(all_headers) }
    header = run[at]
    all_headers |= header
  }
}

inline fn Words.slide(edit self, from: Address, end: Address, to: Address, has_wide: Bool) {
  if from == to { return }
  @low.copy_items(from, to, end - from)
  if has_wide { @high.copy_items(from, to, end - from) }
}
