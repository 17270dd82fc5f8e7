// The roots and the watches in a save.
import ../../ideal/holds { Hold, Holds }
import ../../ideal/requests { Request, Requests }
import ../layout { Address, nowhere }
import ../places { Places, freed_id }
import ./row { BadSave, Row }

// How many roots or watches have been made. The limit leaves room to go on counting.
type Made = Int where 0 <= it <= 1 << 62

// A vacant entry's serial is 0, and its object is `nowhere`.
pub data SavedRoot { serial: Int, object: Address }

pub type SavedRoots {
  pub readonly made: Made,
  pub readonly entries: List<SavedRoot>,
  // The one that was released last is last.
  pub readonly vacant: List<u32>,
}
  claim every root in @entries {
    0 <= root.serial <= @made and (root.serial == 0) == (root.object == nowhere)
  }
  claim lists_vacancies(@vacant, @entries)

spec fn lists_vacancies(vacant: [u32], entries: [SavedRoot]) -> Bool {
  (every index in vacant { index < entries.size and entries[index].serial == 0 })
    and every j in 0..vacant.size {
      every i in 0..j { vacant[i] != vacant[j] }
    }
}

// What the roots amount to, once the objects are in these places.
pub spec fn SavedRoots.holds(self, places: Places) -> Holds {
  Holds {
    all: @entries.map(root => Hold { serial: root.serial, object: places.id(root.object) }),
    vacant: @vacant.reversed().map(index => Int(index)),
    made: @made,
  }
}

pub data SavedWatch { serial: Int, tag: Int, target: Address }

pub type SavedWatches { pub readonly made: Made, pub readonly waiting: List<SavedWatch> }
  claim every watch in @waiting { 0 < watch.serial <= @made }
  claim every j in 0..@waiting.size {
    every i in 0..j { @waiting[i].serial < @waiting[j].serial }
  }

// What the watches amount to. Those that have no target are on the object `freed_id`.
pub spec fn SavedWatches.requests(self, places: Places) -> Requests {
  opaque

  claim result.all.size == @made
  claim every watch in @waiting { result.at(watch.serial) == watch.request(places) }
  claim every serial: Int {
    if result.at(serial).is_waiting {
      any watch in @waiting { watch.serial == serial }
    }
  }

  Requests { all: range_list(1, @made + 1).map(serial => @request_at(serial, places)) }
}

spec fn SavedWatches.request_at(self, serial: Int, places: Places) -> Request {
  at = @waiting.find_where(watch => watch.serial == serial) else return Request {}
  @waiting[at].request(places)
}

spec fn SavedWatch.request(self, places: Places) -> Request {
  object = if @target == nowhere { freed_id } else { places.id(@target) }
  Request { object, tag: @tag, is_waiting: true }
}

fn address_in(word: Int) -> Address fails BadSave { u32.of(word) else fail BadSave {} }

pub fn SavedRoots.read(edit row: Row) -> SavedRoots fails BadSave {
  made = Made.of(row.next()) else fail BadSave {}
  size = row.next()
  if size > min(made, 1 << 32) { fail BadSave {} }

  words = row.take_items(size, item_words: 2)
  entries = List.filled_by(size, index => {
    (serial, object) = (words.at(2 * index), address_in(words.at(2 * index + 1)))
    if not 0 <= serial <= made or (serial == 0) != (object == nowhere) { fail BadSave {} }
    SavedRoot { serial, object }
  })

  if reuses_a_serial(entries) { fail BadSave {} }
  SavedRoots { made, entries, vacant: read_vacant(edit row, entries) }
}

// This sorts, since a forger could choose serials that collide in a Set.
fn reuses_a_serial(entries: [SavedRoot]) -> Bool {
  var serials = entries.map(entry => entry.serial)
  serials.sort_by_int(serial => serial)
  for at in 1..serials.size {
    if serials[at] > 0 and serials[at] == serials[at - 1] { return true }
  }

  false
}

// Each vacant entry has to be listed once.
fn read_vacant(edit row: Row, entries: [SavedRoot]) -> List<u32> fails BadSave {
  claim if succeeds { lists_vacancies(result, entries) }

  var is_due = entries.map(entry => entry.serial == 0), vacant = List<u32>()
  for _ in 0..entries.count(entry => entry.serial == 0) {
    invariant every at, due in is_due {
      if due { entries[at].serial == 0 }
    }

    invariant every listed in vacant { not is_due[listed] }

    index = u32.of(row.next()) else fail BadSave {}
    if index >= entries.size or not is_due[index] { fail BadSave {} }
    is_due[index] = false
    vacant.push(index)
  }

  vacant
}

pub fn SavedWatches.read(edit row: Row) -> SavedWatches fails BadSave {
  made = Made.of(row.next()) else fail BadSave {}
  size = row.next()
  words = row.take_items(size, item_words: 3)
  var waiting = List<SavedWatch>(), previous = 0
  for at in 0..size {
    invariant 0 <= previous <= made and every watch in waiting { 0 < watch.serial <= previous }

    (serial, tag) = (words.at(3 * at), words.at(3 * at + 1))
    if not previous < serial <= made { fail BadSave {} }
    waiting.push(SavedWatch { serial, tag, target: address_in(words.at(3 * at + 2)) })
    previous = serial
  }

  SavedWatches { made, waiting }
}
