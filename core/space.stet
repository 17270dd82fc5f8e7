// The memory that objects live in. They lie end to end in the order of their birth, and all the
// free words are after them.
import ./digest { Digest }
import ./layout { Address, Shape, empty_link, first_address, retargeted, target_of }
import ./marks { Marks }

// The object doesn't have a link or a number with that index.
pub type NoSuchSlot = link(Int) | number(Int)

NoSuchSlot is Shown {
  fn text(self) -> Text {
    match self {
      :link(index) => "the object has no link {index}"
      :number(index) => "the object has no number {index}"
    }
  }
}

// `top` is the first free word, and the free words are all 0.
pub type Space { pub readonly words: List<u64>, pub readonly top: Address }

pub fn Space.new(capacity: Size) -> Space {
  Space { words: List.filled(first_address + capacity, u64(0)), top: first_address }
}

pub fn Space.used_words(self) -> Int { Int(@top) - first_address }
pub fn Space.free_words(self) -> Int { @words.size - @top }

pub fn Space.allocate(edit self, shape: Shape) -> Address {
  require shape.words() <= @free_words()

  object = @top
  @words[object] = shape.header()
  @top = u32(object + shape.words())
  object
}

pub fn Space.shape(self, object: Address) -> Shape { Shape.of_header(@words[object]) }

fn Space.link_slot(self, object: Address, index: Int) -> Int {
  if not 0 <= index < @shape(object).links { fail NoSuchSlot.link(index) }
  Int(object) + 1 + index
}

fn Space.number_slot(self, object: Address, index: Int) -> Int {
  shape = @shape(object)
  if not 0 <= index < shape.numbers { fail NoSuchSlot.number(index) }
  Int(object) + 1 + shape.links + index
}

pub fn Space.number(self, object: Address, index: Int) -> Int {
  Int.wrap(@words[@number_slot(object, index)])
}

pub fn Space.set_number(edit self, object: Address, index: Int, value: Int) {
  @words[@number_slot(object, index)] = u64.wrap(value)
}

pub fn Space.target(self, object: Address, index: Int) -> Address {
  target_of(@words[@link_slot(object, index)])
}

pub fn Space.set_link(edit self, object: Address, index: Int, link: u64) {
  @words[@link_slot(object, index)] = link
}

// Empties each of these weak links whose target isn't marked.
pub fn Space.clear_weak_links(edit self, weak_slots: [Address], marks: Marks) {
  for slot in weak_slots {
    if not marks.has(target_of(@words[slot])) { @words[slot] = empty_link }
  }
}

// Frees the words that aren't marked, by sliding the marked objects down over them.
pub fn Space.compact(edit self, marks: Marks) {
  var from = marks.next(marks.start), to = marks.start
  while from < marks.end {
    header = @words[from]
    shape = Shape.of_header(header)
    size = u32(shape.words())
    @words[to] = header
    for offset in 1..1 + shape.links {
      link = @words[from + offset]
      @words[to + offset] = retargeted(link, marks.destination(target_of(link)))
    }

    if from != to {
      for offset in 1 + shape.links..size { @words[to + offset] = @words[from + offset] }
    }

    to += size
    from = marks.next(from + size)
  }

  @words[to..@top].fill(0)
  @top = to
}

// Adds the marked objects, as they would be after `compact`.
pub fn Space.add_to(self, edit digest: Digest, marks: Marks) {
  var object = marks.next(marks.start)
  while object < marks.end {
    shape = @shape(object)
    (numbers, end) = (object + 1 + shape.links, u32(object + shape.words()))
    digest.add(shape.header())
    for link in @words[object + 1..numbers] {
      digest.add(retargeted(link, marks.destination(target_of(link))))
    }

    for number in @words[numbers..end] { digest.add(number) }
    object = marks.next(end)
  }
}
