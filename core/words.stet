// Reads and writes the objects that layout.stet describes.
import ./layout {
  Address, Shape, high_half, is_wide, links_in, low_half, many_links, many_numbers, narrow_number,
  numbers_in, wide_number, widened,
}
import ./marks { Marks }

// The object doesn't have a link or a number with that index.
pub type NoSuchSlot = link(Int) | number(Int)

NoSuchSlot is Shown {
  fn text(self) -> Text {
    match self {
      :link(index) => "the object has no link {index}"
      :number(index) => "the object has no number {index}"
    }
  }
}

// The high halves only mean anything in a wide object. There, a count of numbers that's too large
// for the header is beside the header, and such a count of links is beside the first link.
pub type Words { pub low: List<u32>, high: List<u32> }

// The system only provides a page of zeros when it's first used.
pub fn Words.new(size: Size) -> Words {
  Words { low: List.filled(size, u32(0)), high: List.filled(size, u32(0)) }
}

// Makes an object whose links are empty and whose numbers are 0.
pub inline fn Words.start_object(edit self, object: Address, shape: Shape) {
  header = shape.header()
  edit lows = @low[object..object + shape.words()]
  lows.fill(0)
  lows[0] = header
  if is_wide(header) { @start_large_object(object, shape) }
}

fn Words.start_large_object(edit self, object: Int, shape: Shape) {
  @high[object + 1 + shape.links..object + shape.words()].fill(0)
  if shape.numbers >= many_numbers { @high[object] = shape.numbers }
  if shape.links >= many_links { @high[object + 1] = shape.links }
}

pub inline fn Words.shape(self, object: Int) -> Shape {
  header = @low[object]
  var shape = Shape { links: links_in(header), numbers: numbers_in(header) }
  if is_wide(header) {
    if shape.numbers == many_numbers { shape.numbers = @high[object] }
    if shape.links == many_links { shape.links = @high[object + 1] }
  }

  shape
}

pub inline fn Words.link_slot(self, object: Int, index: Int) -> Int fails NoSuchSlot {
  // The header's count is never too high, so it's nearly always all that has to be read.
  if not 0 <= index < links_in(@low[object]) and not 0 <= index < @shape(object).links {
    fail NoSuchSlot.link(index)
  }

  object + 1 + index
}

inline fn Words.number_slot(self, object: Int, index: Int) -> Int fails NoSuchSlot {
  shape = @shape(object)
  if not 0 <= index < shape.numbers { fail NoSuchSlot.number(index) }
  object + 1 + shape.links + index
}

// Returns the number in one of a wide object's words.
pub inline fn Words.wide_number_at(self, slot: Int) -> Int { wide_number(@low[slot], @high[slot]) }

pub inline fn Words.number(self, object: Int, index: Int) -> Int fails NoSuchSlot {
  if is_wide(@low[object]) { return @wide_number_at(@number_slot(object, index)) }
  narrow_number(@low[@number_slot(object, index)])
}

pub inline fn Words.set_number(edit self, object: Int, index: Int, value: Int) fails NoSuchSlot {
  if is_wide(@low[object]) or narrow_number(low_half(value)) != value {
    @set_wide_number(object, index, value)
  } else {
    @low[@number_slot(object, index)] = low_half(value)
  }
}

fn Words.set_wide_number(edit self, object: Int, index: Int, value: Int) fails NoSuchSlot {
  slot = @number_slot(object, index)
  header = @low[object]
  if not is_wide(header) {
    first = object + 1 + links_in(header)
    for at in first..first + numbers_in(header) { @high[at] = high_half(narrow_number(@low[at])) }
    @low[object] = widened(header)
  }

  @low[slot] = low_half(value)
  @high[slot] = high_half(value)
}

// Moves the objects that fill `from..end` down to `to`, and points their links to where the marks
// say that their targets go.
pub inline fn Words.slide(edit self, from: Address, end: Address, to: Address, marks: Marks) {
  var object = Int(from)
  while object < end {
    shape = @shape(object)
    for edit link in @low[object + 1..object + 1 + shape.links] { link = marks.destination(link) }
    if is_wide(@low[object]) { @move_high_halves(object, object - from + to, shape) }
    object += shape.words()
  }

  if from != to { @low.copy_items(from, to, end - from) }
}

fn Words.move_high_halves(edit self, from: Int, to: Int, shape: Shape) {
  if shape.numbers >= many_numbers { @high[to] = shape.numbers }
  if shape.links >= many_links { @high[to + 1] = shape.links }
  @high.copy_items(from + 1 + shape.links, to + 1 + shape.links, shape.numbers)
}
