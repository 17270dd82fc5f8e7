// The memory that objects live in. They lie end to end in the order of their birth, and all the
// free words are after them:
//
//     first_address      young_start        top        limit
//     | old objects      | young objects    | zeros    | other free words |
import ./digest { Digest }
import ./layout {
  Address, Shape, empty_link, first_address, is_remembered, retargeted, target_of, with_remembered,
}
import ./marks { Marks }
import ./tracer { Tracer }

// The object doesn't have a link or a number with that index.
pub type NoSuchSlot = link(Int) | number(Int)

NoSuchSlot is Shown {
  fn text(self) -> Text {
    match self {
      :link(index) => "the object has no link {index}"
      :number(index) => "the object has no number {index}"
    }
  }
}

pub type Space {
  pub readonly words: List<u64>,
  pub readonly young_start: Address = first_address,
  pub readonly top: Address = first_address,
  limit: Address = first_address,
  // Has each link of an old object that may lead to a young one, once. Weak links are here too.
  remembered: List<Address> = [],
}

pub fn Space.new(capacity: Size) -> Space {
  Space { words: List.filled(first_address + capacity, u64(0)) }
}

pub fn Space.used_words(self) -> Int { Int(@top) - first_address }
pub fn Space.free_words(self) -> Int { @words.size - @top }

// The words that can be allocated without calling `prepare` again.
pub fn Space.ready_words(self) -> Int { Int(@limit) - @top }

pub fn Space.prepare(edit self, words: Size) {
  require words <= @free_words()

  @limit = u32(@top + words)
  @words[@top..@limit].fill(0)
}

pub fn Space.allocate(edit self, shape: Shape) -> Address {
  require shape.words() <= @ready_words()

  object = @top
  @words[object] = shape.header()
  @top = u32(object + shape.words())
  object
}

pub fn Space.shape(self, object: Address) -> Shape { Shape.of_header(@words[object]) }

fn Space.link_slot(self, object: Address, index: Int) -> Int {
  if not 0 <= index < @shape(object).links { fail NoSuchSlot.link(index) }
  Int(object) + 1 + index
}

fn Space.number_slot(self, object: Address, index: Int) -> Int {
  shape = @shape(object)
  if not 0 <= index < shape.numbers { fail NoSuchSlot.number(index) }
  Int(object) + 1 + shape.links + index
}

pub fn Space.number(self, object: Address, index: Int) -> Int {
  Int.wrap(@words[@number_slot(object, index)])
}

pub fn Space.set_number(edit self, object: Address, index: Int, value: Int) {
  @words[@number_slot(object, index)] = u64.wrap(value)
}

pub fn Space.target(self, object: Address, index: Int) -> Address {
  target_of(@words[@link_slot(object, index)])
}

pub fn Space.set_link(edit self, object: Address, index: Int, link: u64) {
  slot = @link_slot(object, index)
  if object >= @young_start {
    @words[slot] = link
    return
  }

  was_remembered = is_remembered(@words[slot])
  leads_to_young = target_of(link) >= @young_start
  if leads_to_young and not was_remembered { @remembered.push(u32(slot)) }
  @words[slot] = with_remembered(link, was_remembered or leads_to_young)
}

// A collection of the young objects assumes that all the old ones are observable.
pub fn Space.offer_to(self, edit tracer: Tracer) {
  if tracer.marks.covers_whole_heap() { return }
  for slot in @remembered { tracer.reach(target_of(@words[slot])) }
}

// How many words the next collection of the young objects will look at, if it comes now.
pub fn Space.backlog(self) -> Int { Int(@top) - @young_start + @remembered.size }

// Makes all the young objects old.
pub fn Space.promote(edit self) {
  for slot in @remembered { @words[slot] = with_remembered(@words[slot], false) }
  @remembered.clear()
  @young_start = @top
}

// Empties each of these weak links whose target isn't marked.
pub fn Space.clear_weak_links(edit self, weak_slots: [Address], marks: Marks) {
  for slot in weak_slots {
    if not marks.has(target_of(@words[slot])) { @words[slot] = empty_link }
  }
}

// Frees the words that aren't marked, by sliding the marked objects down over them.
pub fn Space.compact(edit self, marks: Marks) {
  if marks.covers_whole_heap() {
    @remembered.clear()
    @young_start = first_address
  }

  for slot in @remembered {
    @words[slot] = with_remembered(relocated(@words[slot], marks), true)
  }

  var from = marks.next(marks.start), to = marks.start
  while from < marks.end {
    header = @words[from]
    shape = Shape.of_header(header)
    size = u32(shape.words())
    @words[to] = header
    for offset in 1..1 + shape.links {
      @words[to + offset] = relocated(@words[from + offset], marks)
    }

    if from != to {
      for offset in 1 + shape.links..size { @words[to + offset] = @words[from + offset] }
    }

    to += size
    from = marks.next(from + size)
  }

  @top = to
  @limit = to
}

inline fn relocated(link: u64, marks: Marks) -> u64 {
  retargeted(link, marks.destination(target_of(link)))
}

// Adds the marked objects, as they would be after `compact`.
pub fn Space.add_to(self, edit digest: Digest, marks: Marks) {
  var object = marks.next(marks.start)
  while object < marks.end {
    shape = @shape(object)
    (numbers, end) = (object + 1 + shape.links, u32(object + shape.words()))
    digest.add(shape.header())
    for link in @words[object + 1..numbers] { digest.add(relocated(link, marks)) }

    for number in @words[numbers..end] { digest.add(number) }
    object = marks.next(end)
  }
}
