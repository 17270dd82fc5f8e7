// The table of the objects that the host program holds.
//
// The host never sees an address. If it could keep one without telling the collector, then using it
// later would work on a console that hadn't collected yet, and go wrong on one that had.
import ../ideal/holds { Hold, Holds, Ticket }
import ./graph { Graph }
import ./layout { Address, nowhere }
import ./marks { Marks, Scope, old_objects_stay, order_is_kept }
import ./places { Places }
import ./saved/tables { SavedRoots }
import ./tracer { Tracer }

// Keeps one object alive until it's released. The same calls give equal Roots on every console.
// Nothing ties a Root to one heap, so use it only with the heap that it came from, a copy of that,
// or one that was loaded from its save.
pub type Root { index: Int, serial: Int }
  claim @serial > 0

Root is Equal

pub spec fn ticket_of(root: Root) -> Ticket { Ticket { place: root.index, serial: root.serial } }

// `ScriptHeap.root_from` turns these back into the Root.
pub fn Root.to_numbers(self) -> (Int, Int) { (@index, @serial) }

// The Root was used after its release.
pub data Released {}

Released is Shown {
  fn text(self) -> Text { "the root has been released" }
}

// Entries are reused and serials aren't, which is how a released Root is recognized. Serials are
// positive. In place of one, a vacant entry has the complement of the next vacant entry's index.
type Entry { serial: Int, address: Address, is_recent: Bool }

// A vacant entry's address is left over from its last root.
fn Entry.object(self) -> Address {
  if @serial > 0 { @address } else { nowhere }
}

pub type Roots {
  entries: List<Entry> = [],
  // The chain of vacant entries starts with the one that was released last, and ends at
  // `entries.size`.
  first_vacant: Int = 0,
  // The entries that have been filled since the last trim, or held a young object then. No other
  // can hold one.
  recent: List<u32> = [],
  last_serial: Int = 0,
  pub readonly holds: ProofOnly<Holds> = proof_only(Holds {}),
}
  // The entries have the ideal table's serials.
  claim @holds.all.size == @entries.size and @holds.made == @last_serial and @last_serial >= 0
  claim every index, entry in @entries {
    hold = @holds.all[index]
    if entry.serial > 0 { hold.serial == entry.serial and hold.object > 0 } else { hold == Hold {} }
  }
  // The chain goes through the ideal table's vacant places in order, and through none twice.
  claim @first_vacant == @holds.next_ticket().place
  claim every at, index in @holds.vacant {
    next = if at + 1 < @holds.vacant.size { @holds.vacant[at + 1] } else { @entries.size }
    0 <= index < @entries.size and 0 <= next and @entries[index].serial == -1 - next
  }
  claim every j in 0..@holds.vacant.size {
    every i in 0..j { @holds.vacant[i] != @holds.vacant[j] }
  }
  // Each recent entry is listed once, so a collection moves its address once.
  claim every index in @recent { index < @entries.size and @entries[index].is_recent }
  claim every index, entry in @entries {
    if entry.is_recent {
      any listed in @recent { listed == index }
    }
  }
  claim every j in 0..@recent.size {
    every i in 0..j { @recent[i] != @recent[j] }
  }

// Each root has the address of its own object.
pub spec fn Roots.point_into(self, places: Places) -> Bool {
  every index, entry in @entries {
    places.is_object(entry.object()) and places.id(entry.object()) == @holds.all[index].object
  }
}

// Only a recent entry holds a young object.
pub spec fn Roots.know_young(self, young_start: Int) -> Bool {
  every entry in @entries { entry.is_recent or entry.object() < young_start }
}

pub spec fn Roots.all_satisfy(self, test: fn(Int) -> Bool) -> Bool {
  every entry in @entries { test(entry.object()) }
}

pub spec fn Roots.are_marked(self, marks: Marks) -> Bool { @all_satisfy(at => marks.is_marked(at)) }

pub spec fn Roots.are_found(self, tracer: Tracer) -> Bool {
  @all_satisfy(at => tracer.has_found(at))
}

pub spec fn Roots.are_allowed(self, graph: Graph) -> Bool { @all_satisfy(at => graph.allows(at)) }

pub fn Roots.new() -> Roots { Roots {} }

// None of the entries is recent, so their objects have to be old.
pub fn Roots.load(saved: SavedRoots, places: ProofOnly<Places>) -> Roots {
  proved require places.is_valid() and every root in saved.entries { places.is_object(root.object) }
  claim result.holds == saved.holds(places) and result.point_into(places)
  claim result.know_young(places.top())

  var entries =
    saved.entries.map(root => Entry { serial: root.serial, address: root.object, is_recent: false })
  var first_vacant = entries.size
  for done, index in saved.vacant {
    invariant first_vacant == if done == 0 { entries.size } else { saved.vacant[done - 1] }
    invariant every at, entry in entries {
      root = saved.entries[at]
      not entry.is_recent and entry.address == root.object and max(entry.serial, 0) == root.serial
    }

    invariant every at in 0..done {
      entries[saved.vacant[at]].serial
        == -1 - if at == 0 { entries.size } else { saved.vacant[at - 1] }
    }

    entries[index].serial = ~first_vacant
    first_vacant = index
  }

  Roots { entries, first_vacant, last_serial: saved.made, holds: proof_only(saved.holds(places)) }
}

pub inline fn Roots.add(edit self, address: Address, places: ProofOnly<Places>) -> Root {
  proved require places.is_object(address) and places.id(address) > 0
  claim ticket_of(result) == (old @holds).next_ticket()
  claim @holds == (old @holds).with_root(places.id(address))
  claim if (old self).point_into(places) { @point_into(places) }
  claim every start: Address {
    if (old self).know_young(start) { @know_young(start) }
  }

  index = @first_vacant
  if not 0 <= index < @entries.size or not @entries[index].is_recent { @prepare_entry(index) }

  edit entry = @entries[index]
  serial = @last_serial + 1
  @first_vacant = ~entry.serial
  @last_serial = serial
  entry.serial = serial
  entry.address = address
  @holds = proof_only(@holds.with_root(places.id(address)))
  Root { index, serial }
}

// Sees that the first vacant entry exists, and is listed as recent.
fn Roots.prepare_entry(edit self, index: Int) {
  proved require index == @first_vacant
    and (index == @entries.size or not @entries[index].is_recent)

  @recent.push(u32.of(index) else panic("a heap has at most 2^32 roots at once"))
  if index == @entries.size {
    @entries.push(Entry { serial: ~(index + 1), address: nowhere, is_recent: true })
    @holds = proof_only(Holds { ..@holds, all: @holds.all + [Hold {}], vacant: [index] })
  } else {
    @entries[index].is_recent = true
  }
}

// A serial that isn't positive could match a vacant entry, and one that's too high a later root.
pub fn Roots.root_from(self, numbers: (Int, Int)) -> Root? {
  (index, serial) = numbers
  if 0 < serial <= @last_serial { Root { index, serial } } else { none }
}

pub inline fn Roots.address_of(self, root: Root) -> Address fails Released {
  entry = @entries.get(root.index) else fail Released {}
  if entry.serial != root.serial { fail Released {} }
  entry.address
}

pub inline fn Roots.release(edit self, root: Root) fails Released {
  claim fails == ((old @holds).object_of(ticket_of(root)) == 0)
  claim @holds == (old @holds).without(ticket_of(root))

  _ = @address_of(root)
  @entries[root.index].serial = ~@first_vacant
  @first_vacant = root.index
  @holds = proof_only(@holds.without(ticket_of(root)))
}

pub fn Roots.offer_to(self, edit tracer: Tracer, scope: Scope) {
  proved require tracer.is_sound() and @are_allowed(tracer.graph)
  proved require scope == :full or @know_young(tracer.marks.start)
  claim tracer.follows(old tracer) and @are_found(tracer)

  if scope == :full {
    for entry in @entries { tracer.reach(entry.object()) }
  } else {
    for at, index in @recent {
      invariant every earlier in 0..at { tracer.has_found(@entries[@recent[earlier]].object()) }

      tracer.reach(@entries[index].object())
    }
  }
}

pub fn Roots.relocate(edit self, marks: Marks, scope: Scope, places: ProofOnly<Places>) {
  proved require marks.is_finished(places) and @point_into(places) and @are_marked(marks)
  proved require scope == :full or @know_young(marks.start)
  claim @point_into(marks.moved(places))
  claim every start: Address {
    if start > 0 and (old self).know_young(start) { @know_young(marks.rank(start)) }
  }

  proof old_objects_stay(marks, places)
  if scope == :full {
    for edit entry in @entries { entry.address = marks.destination(entry.object()) }
  } else {
    for at, index in @recent {
      invariant every other, entry in @entries {
        before = (old @entries)[other]
        is_moved = any earlier in 0..at { @recent[earlier] == other }
        entry == Entry { ..before, address: entry.address }
          and entry.address == if is_moved { marks.rank(before.object()) } else { before.address }
      }

      @entries[index].address = marks.destination(@entries[index].object())
    }
  }

  prove every index, entry in @entries {
    entry.object() == marks.rank((old @entries)[index].object())
  }

  proof order_is_kept(marks)
}

pub fn Roots.backlog(self) -> Int { @recent.size }

// Leaves only the entries that hold a young object as recent.
pub fn Roots.trim_backlog(edit self, young_start: Address) {
  claim @entries.size == old @entries.size
  claim if (old self).know_young(young_start) { @know_young(young_start) }
  claim every index, entry in @entries { entry.object() == (old @entries)[index].object() }

  for index in @recent {
    @entries[index].is_recent = @entries[index].object() >= young_start
  }

  @recent.retain(index => @entries[index].is_recent)
}

// Calls `visit` with each word of the table, as it would be after `relocate`.
pub fn Roots.each_word(self, marks: Marks, visit: fn(Int)) {
  visit(@last_serial)
  visit(@entries.size)
  for entry in @entries {
    visit(max(entry.serial, 0))  // A vacant entry's serial counts as 0.
    visit(marks.destination(entry.object()))
  }

  var vacant = List<u32>(), next = @first_vacant
  while next < @entries.size {
    vacant.push(u32(next))
    next = ~@entries[next].serial
  }

  for index in reverse vacant { visit(index) }
}
