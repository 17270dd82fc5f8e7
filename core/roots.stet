// The table of the objects that the host program holds.
//
// The host never sees an address. If it could keep one without telling the collector, then using it
// later would work on a console that hadn't collected yet, and go wrong on one that had.
import ./digest { Digest }
import ./layout { Address, nowhere }
import ./marks { Marks }
import ./tracer { Tracer }

// Keeps one object alive until it's released. The same calls give equal Roots on every console.
// Nothing ties a Root to one heap, so use it only with the heap that it came from, or a copy.
pub type Root { index: u32, serial: Int }

Root is Equal

// The Root was used after its release.
pub data Released {}

Released is Shown {
  fn text(self) -> Text { "the root has been released" }
}

// Entries are reused and serials aren't, which is how a released Root is recognized.
type Entry { serial: Int, address: Address, is_recent: Bool }

const vacant_serial = 0

pub type Roots {
  entries: List<Entry> = [],
  vacant: List<u32> = [],
  // The entries that have been filled since the last promotion. No other can hold a young object.
  recent: List<u32> = [],
  last_serial: Int = vacant_serial,
}

pub fn Roots.new() -> Roots { Roots {} }

pub fn Roots.add(edit self, address: Address) -> Root {
  index = @vacant.pop() else { @add_entry() }
  if not @entries[index].is_recent { @recent.push(index) }
  @last_serial += 1
  @entries[index] = Entry { serial: @last_serial, address, is_recent: true }
  Root { index, serial: @last_serial }
}

fn Roots.add_entry(edit self) -> u32 {
  index = u32.of(@entries.size) else panic("a heap has at most 2^32 roots at once")
  @entries.push(Entry { serial: vacant_serial, address: nowhere, is_recent: false })
  index
}

pub fn Roots.address_of(self, root: Root) -> Address fails Released {
  entry = @entries.get(root.index) else fail Released {}
  if entry.serial != root.serial { fail Released {} }
  entry.address
}

pub fn Roots.release(edit self, root: Root) fails Released {
  _ = @address_of(root)
  edit entry = @entries[root.index]
  entry.serial = vacant_serial
  entry.address = nowhere
  @vacant.push(root.index)
}

pub fn Roots.offer_to(self, edit tracer: Tracer) {
  if tracer.marks.covers_whole_heap() {
    for entry in @entries { tracer.reach(entry.address) }
  } else {
    for index in @recent { tracer.reach(@entries[index].address) }
  }
}

pub fn Roots.relocate(edit self, marks: Marks) {
  if marks.covers_whole_heap() {
    for edit entry in @entries { entry.address = marks.destination(entry.address) }
  } else {
    for index in @recent {
      @entries[index].address = marks.destination(@entries[index].address)
    }
  }
}

pub fn Roots.backlog(self) -> Int { @recent.size }

// Notes that no object is young now.
pub fn Roots.promote(edit self) {
  for index in @recent { @entries[index].is_recent = false }
  @recent.clear()
}

// Adds the table as it would be after `relocate`.
pub fn Roots.add_to(self, edit digest: Digest, marks: Marks) {
  digest.add_int(@last_serial)
  digest.add_int(@entries.size)
  for entry in @entries {
    digest.add_int(entry.serial)
    digest.add(marks.destination(entry.address))
  }

  for index in @vacant { digest.add(index) }
}
