// The table of the objects that the host program holds.
//
// The host never sees an address. If it could keep one without telling the collector, then using it
// later would work on a console that hadn't collected yet, and go wrong on one that had.
import ./digest { Digest }
import ./layout { Address, nowhere }
import ./marks { Marks }
import ./tracer { Tracer }

// Keeps one object alive until it's released. The same calls give equal Roots on every console.
// Nothing ties a Root to one heap, so use it only with the heap that it came from, or a copy.
pub type Root { index: Int, serial: Int }

Root is Equal

// The Root was used after its release.
pub data Released {}

Released is Shown {
  fn text(self) -> Text { "the root has been released" }
}

// Entries are reused and serials aren't, which is how a released Root is recognized. Serials are
// positive. In place of one, a vacant entry has the complement of the next vacant entry's index.
type Entry { serial: Int, address: Address, is_recent: Bool }

// A vacant entry's address is left over from its last root.
fn Entry.object(self) -> Address {
  if @serial > 0 { @address } else { nowhere }
}

pub type Roots {
  entries: List<Entry> = [],
  // The chain of vacant entries starts with the one that was released last, and ends at
  // `entries.size`.
  first_vacant: Int = 0,
  // The entries that have been filled since the last promotion. No other can hold a young object.
  recent: List<u32> = [],
  last_serial: Int = 0,
}

pub fn Roots.new() -> Roots { Roots {} }

pub inline fn Roots.add(edit self, address: Address) -> Root {
  index = @first_vacant
  if not 0 <= index < @entries.size or not @entries[index].is_recent { @prepare_entry(index) }

  edit entry = @entries[index]
  serial = @last_serial + 1
  @first_vacant = ~entry.serial
  @last_serial = serial
  entry.serial = serial
  entry.address = address
  Root { index, serial }
}

// Sees that the first vacant entry exists, and is listed as recent.
fn Roots.prepare_entry(edit self, index: Int) {
  @recent.push(u32.of(index) else panic("a heap has at most 2^32 roots at once"))
  if index == @entries.size {
    @entries.push(Entry { serial: ~(index + 1), address: nowhere, is_recent: true })
  } else {
    @entries[index].is_recent = true
  }
}

pub inline fn Roots.address_of(self, root: Root) -> Address fails Released {
  entry = @entries.get(root.index) else fail Released {}
  if entry.serial != root.serial { fail Released {} }
  entry.address
}

pub inline fn Roots.release(edit self, root: Root) fails Released {
  _ = @address_of(root)
  @entries[root.index].serial = ~@first_vacant
  @first_vacant = root.index
}

pub fn Roots.offer_to(self, edit tracer: Tracer) {
  if tracer.marks.covers_whole_heap() {
    for entry in @entries { tracer.reach(entry.object()) }
  } else {
    for index in @recent { tracer.reach(@entries[index].object()) }
  }
}

pub fn Roots.relocate(edit self, marks: Marks) {
  if marks.covers_whole_heap() {
    for edit entry in @entries { entry.address = marks.destination(entry.object()) }
  } else {
    for index in @recent {
      @entries[index].address = marks.destination(@entries[index].object())
    }
  }
}

pub fn Roots.backlog(self) -> Int { @recent.size }

// Notes that no object is young now.
pub fn Roots.promote(edit self) {
  for index in @recent { @entries[index].is_recent = false }
  @recent.clear()
}

// Adds the table as it would be after `relocate`.
pub fn Roots.add_to(self, edit digest: Digest, marks: Marks) {
  digest.add_int(@last_serial)
  digest.add_int(@entries.size)
  for entry in @entries {
    digest.add_int(max(entry.serial, 0))  // A vacant entry's serial counts as 0.
    digest.add(marks.destination(entry.object()))
  }

  var vacant = List<u32>(), next = @first_vacant
  while next < @entries.size {
    vacant.push(u32(next))
    next = ~@entries[next].serial
  }

  for index in reverse vacant { digest.add(index) }
}
