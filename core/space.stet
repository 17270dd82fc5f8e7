// The memory that objects live in. They lie end to end in the order of their birth, and all the
// free words are after them.
import ./layout { Address, Shape, first_address, target_of }

// The object doesn't have a link or a number with that index.
pub type NoSuchSlot = link(Int) | number(Int)

NoSuchSlot is Shown {
  fn text(self) -> Text {
    match self {
      :link(index) => "the object has no link {index}"
      :number(index) => "the object has no number {index}"
    }
  }
}

// `top` is the first free word.
pub type Space { words: List<u64>, top: Address }

pub fn Space.new(capacity: Size) -> Space {
  Space { words: List.filled(first_address + capacity, u64(0)), top: first_address }
}

pub fn Space.used_words(self) -> Int { Int(@top) - first_address }
pub fn Space.free_words(self) -> Int { @words.size - @top }

pub fn Space.allocate(edit self, shape: Shape) -> Address {
  require shape.words() <= @free_words()

  object = @top
  @words[object] = shape.header()
  @top = u32(object + shape.words())
  object
}

pub fn Space.shape(self, object: Address) -> Shape { Shape.of_header(@words[object]) }

fn Space.link_slot(self, object: Address, index: Int) -> Int {
  if not 0 <= index < @shape(object).links { fail NoSuchSlot.link(index) }
  Int(object) + 1 + index
}

fn Space.number_slot(self, object: Address, index: Int) -> Int {
  shape = @shape(object)
  if not 0 <= index < shape.numbers { fail NoSuchSlot.number(index) }
  Int(object) + 1 + shape.links + index
}

pub fn Space.number(self, object: Address, index: Int) -> Int {
  Int.wrap(@words[@number_slot(object, index)])
}

pub fn Space.set_number(edit self, object: Address, index: Int, value: Int) {
  @words[@number_slot(object, index)] = u64.wrap(value)
}

pub fn Space.target(self, object: Address, index: Int) -> Address {
  target_of(@words[@link_slot(object, index)])
}

pub fn Space.set_link(edit self, object: Address, index: Int, link: u64) {
  @words[@link_slot(object, index)] = link
}
