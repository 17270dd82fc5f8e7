// Turns a heap into the series of words that a checksum is taken of, and that a save holds. That's
// the roots, the watches and the objects as they would be after a full collection, with each word
// in 64 bits. saves.stet describes the words. This is tested against tests/model.stet, and isn't
// proved.
//
// A digest can only take one word after another, and that's most of a checksum's time. So other
// cores get the objects' words ready for it, a stretch at a time.
import ./digest { scrambled }
import ./layout { Address, Shape, first_address, is_wide, narrow_number }
import ./marks { Marks, stretch_words }
import ./roots { Roots }
import ./space { Space }
import ./watches { Watches }
import ./weak { WeakLinks }
import ./words { Words }

// Old consoles share checksums and saves with new ones, so these two can't change.
fn header_word(shape: Shape) -> u64 { u64(shape.links) | (u64(shape.numbers) << 32) }
fn link_word(target: Address) -> u64 { u64(target) << 2 }

const weak_flag: u64 = 1

const pieces_in_batch = 6

// A digest takes the objects' words scrambled.
pub type Form = plain | scrambled

pub type Item =
  // One word of the roots or the watches.
  | table_word(Int)
  // How many words the objects take. A save holds this, and a checksum leaves it out.
  | object_words(Size)
  // The next of those words.
  | piece([u64])

// Calls `visit` with each item of the series, in order. The marks are those of a full collection.
//
// An object is named by where that would put it, which is just the total size of the observable
// objects that were born before it. Its real address and the garbage play no part.
pub fn each_item(
  roots: Roots,
  watches: Watches,
  space: Space,
  marks: Marks,
  form: Form,
  visit: nonblocking fn(Item),
) {
  roots.each_word(marks, word => visit(:table_word(word)))
  watches.each_word(marks, word => visit(:table_word(word)))
  visit(:object_words(Int(marks.destination(marks.end)) - first_address))
  each_piece(space.words, space.weak, marks, form, piece => visit(:piece(piece)))
}

// Calls `visit` with the marked words of each stretch, in order.
fn each_piece(
  words: Words,
  weak: WeakLinks,
  marks: Marks,
  form: Form,
  visit: nonblocking fn([u64]),
) {
  if not marks.is_worth_sharing() {
    var piece = Piece.new(min(marks.end, stretch_words))
    for stretch in 0..marks.stretches() {
      piece.fill(stretch, words, weak, marks, form)
      visit(piece.series[..piece.size])
    }

    return
  }

  var batches =
    List.filled_by(2, _ => List.filled_by(pieces_in_batch, _ => Piece.new(stretch_words)))
  _ = batches.pipeline(
    marks.stretches().ceil_div(pieces_in_batch),
    (number, edit batch) => {
      batch.parallel_each(
        (at, edit own) => own.fill(number * pieces_in_batch + at, words, weak, marks, form)
      )
      true
    },
    (_, edit batch) => {
      for own in batch { visit(own.series[..own.size]) }
    },
  )
}

// One stretch's part of the series, which is the first `size` words. The first `link_count` items
// of `links` say which of those are links.
type Piece { series: List<u64>, size: Size = 0, links: List<u16>, link_count: Size = 0 }

// Both lists are written a row at a time, which can go past their last item.
const row_size = 8

fn Piece.new(words: Size) -> Piece {
  Piece {
    series: List.filled(words.round_up(row_size), u64(0)),
    links: List.filled(words + row_size, u16(0)),
  }
}

simd fn Piece.fill(
  edit self,
  stretch: Size,
  words: Words,
  weak: WeakLinks,
  marks: Marks,
  form: Form,
) {
  (@size, @link_count) = (0, 0)
  if stretch >= marks.stretches() { return }
  (start, end) = marks.bounds_of(stretch)
  marks.each_run(start, end, (from, to) => {
    @add_run(words, if from == start { marks.first_object_in(stretch) } else { from }, from, to)
  })

  @finish_links(stretch, weak, marks)
  if form == :scrambled { @scramble() }
}

// Adds the words in `from..to`, and lists their links for `finish_links`. `first_object` has the
// first of those words. It may start before them, and the last object may end after them.
inline fn Piece.add_run(edit self, words: Words, first_object: Int, from: Int, to: Int) {
  // Each word is taken for a narrow number at first, since vectors do that many at a time. The
  // headers and the wide numbers are then put right.
  edit run = @series[@size..@size + to - from]
  for at, low in words.low[from..to] { run[at] = u64.wrap(narrow_number(low)) }

  // These positions count from the start of the run.
  edit links = @links[..]
  var object = first_object - from, link_count = @link_count
  while object < run.size {
    shape = words.shape(from + object)
    (first_link, first_number, end) = (object + 1, object + 1 + shape.links, object + shape.words())
    if object >= 0 { run[object] = header_word(shape) }

    // Both branches list the same links. Nearly every object takes the first, which is there for
    // speed: it's one vector write, with no loop whose length the processor has to guess. Without
    // it, objects of mixed shapes take a fifth longer.
    if object >= 0 and shape.links <= row_size and end <= run.size {
      edit row = links[link_count..link_count + row_size]
      for k in 0..row_size { row[k] = u16.wrap(@size + first_link) +% u16(k) }
      link_count += shape.links
    } else {
      for at in max(first_link, 0)..min(first_number, run.size) {
        links[link_count] = u16(@size + at)
        link_count += 1
      }
    }

    if is_wide(words.low[from + object]) {
      for at in max(first_number, 0)..min(end, run.size) {
        run[at] = u64.wrap(words.wide_number_at(from + at))
      }
    }

    object = end
  }

  @link_count = link_count
  @size += to - from
}

// Turns each link into its word in the series. Targets' marks are seldom in the cache, and in a
// loop of their own, many are fetched at once.
inline fn Piece.finish_links(edit self, stretch: Size, weak: WeakLinks, marks: Marks) {
  edit series = @series[..]
  for at in @links[..@link_count] {
    series[at] = link_word(marks.destination(u32.wrap(series[at])))
  }

  first = marks.destination(marks.bounds_of(stretch).0)
  weak.each_marked_in(stretch, marks, slot => {
    series[marks.destination(slot) - first] |= weak_flag
  })
}

// The three loops are a vector's load, arithmetic and store. A local row of 64 bytes is what has
// the compiler use AVX-512, and with one plain loop a checksum on one core takes a tenth longer.
inline fn Piece.scramble(edit self) {
  for at in 0..@size by row_size {
    edit words = @series[at..at + row_size]
    var row = [u64(0); row_size]
    for k in 0..row_size { row[k] = words[k] }
    for k in 0..row_size { row[k] = scrambled(row[k]) }
    for k in 0..row_size { words[k] = row[k] }
  }
}
