// The objects whose deaths a script has asked to hear about.
//
// A watch doesn't let a script see its object, so a private collection may free that. The watch
// then stays in its place in the table until a checkpoint, so nothing shows when the object went.
import ./digest { Digest }
import ./layout { Address, nowhere }
import ./marks { Marks }

// A request for one notice. The same calls give equal Watches on every console.
pub type Watch { serial: Int }

Watch is Equal

// Says that a watched object has died. `tag` is the number that was given with the watch.
pub data Notice { watch: Watch, tag: Int }

// `target` is `nowhere` once the object has been freed.
type Entry { serial: Int, tag: Int, target: Address, is_canceled: Bool }

fn Entry.notice(self) -> Notice { Notice { watch: Watch { serial: @serial }, tag: @tag } }

pub type Watches {
  entries: List<Entry> = [],
  canceled: Int = 0,
  last_serial: Int = 0,
  // The last serial at the last promotion. Only a later watch can be on a young object.
  promoted_serial: Int = 0,
}
  // The entries are in the order in which they were added, and no serial is used twice.
  claim every j in 0..@entries.size {
    every i in 0..j { @entries[i].serial < @entries[j].serial }
  }
  claim every entry in @entries { entry.serial <= @last_serial }
  claim @canceled == @entries.count(entry => entry.is_canceled)

// Whether a watch has been neither canceled nor delivered. Its object plays no part in that.
pub spec fn Watches.is_waiting(self, watch: Watch) -> Bool {
  any entry in @entries { entry.serial == watch.serial and not entry.is_canceled }
}

pub fn Watches.new() -> Watches { Watches {} }

pub fn Watches.add(edit self, target: Address, tag: Int) -> Watch {
  claim result.serial > old @last_serial
  claim @entries
    == old @entries + [Entry { serial: result.serial, tag, target, is_canceled: false }]

  @last_serial += 1
  @entries.push(Entry { serial: @last_serial, tag, target, is_canceled: false })
  Watch { serial: @last_serial }
}

// Returns whether the watch was still waiting. That mustn't depend on whether its object has been
// freed.
pub fn Watches.cancel(edit self, watch: Watch) -> Bool {
  claim result == (old self).is_waiting(watch)
  claim every other: Watch {
    @is_waiting(other) == (other != watch and (old self).is_waiting(other))
  }

  at = @entries.partition_point(entry => entry.serial < watch.serial)
  edit found = @entries.get(at) else return false
  if found.serial != watch.serial or found.is_canceled { return false }
  found.is_canceled = true
  @canceled += 1

  // Canceled entries are removed in batches, to spread the cost of closing the gaps.
  if @canceled > @entries.size / 2 {
    @entries.retain(entry => not entry.is_canceled)
    @canceled = 0
  }

  true
}

// Follows the objects that move, and notes those that are freed.
pub fn Watches.relocate(edit self, marks: Marks) {
  // Nothing but the targets changes, so no watch is lost, delivered or moved in the order.
  claim @entries.size == old @entries.size
  claim every at, entry in @entries {
    entry == Entry { ..(old @entries)[at], target: entry.target }
  }

  first = if marks.covers_whole_heap() { 0 } else { @first_recent() }
  for edit entry in @entries[first..] { entry.target = marks.destination_if_kept(entry.target) }
}

fn Watches.first_recent(self) -> Int {
  @entries.partition_point(entry => entry.serial <= @promoted_serial)
}

pub fn Watches.backlog(self) -> Int { @entries.size - @first_recent() }

// Notes that no object is young now.
pub fn Watches.promote(edit self) { @promoted_serial = @last_serial }

// Removes the watches whose objects have been freed, and returns their notices, oldest watch first.
pub fn Watches.take_notices(edit self) -> List<Notice> {
  claim every j in 0..result.size {
    every i in 0..j { result[i].watch.serial < result[j].watch.serial }
  }

  claim every notice in result {
    (old self).is_waiting(notice.watch) and not @is_waiting(notice.watch)
  }

  claim every entry in old @entries {
    if not entry.is_canceled {
      if entry.target == nowhere {
        any notice in result {
          notice.watch.serial == entry.serial and notice.tag == entry.tag
        }
      } else {
        @entries.has(entry)
      }
    }
  }

  notices = @entries
    .filter(entry => entry.target == nowhere and not entry.is_canceled)
    .map(entry => entry.notice())
  @entries.retain(entry => entry.target != nowhere and not entry.is_canceled)
  @canceled = 0
  notices
}

// Adds the waiting watches as they would be after `relocate`, so an object that could have been
// freed counts the same as one that has been.
pub fn Watches.add_to(self, edit digest: Digest, marks: Marks) {
  digest.add_int(@last_serial)
  digest.add_int(@entries.size - @canceled)
  for entry in @entries {
    if entry.is_canceled { continue }
    digest.add_int(entry.serial)
    digest.add_int(entry.tag)
    digest.add(marks.destination_if_kept(entry.target))
  }
}
