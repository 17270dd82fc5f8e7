// The objects whose deaths a script has asked to hear about.
//
// A watch doesn't let a script see its object, so a private collection may free that. The watch
// then stays in its place in the table until a checkpoint, so nothing shows when the object went.
import ../ideal/objects { IdSet }
import ../ideal/requests { Requests }
import ./layout { Address, nowhere }
import ./marks {
  Marks, Scope, old_objects_stay, order_is_kept, source_undoes_rank, unmarked_objects_go,
}
import ./places { Places, freed_id }
import ./saved/tables { SavedWatches }

// A request for one notice. The same calls give equal Watches on every console.
pub type Watch { serial: Int }

Watch is Equal

pub spec fn serial_of(watch: Watch) -> Int { watch.serial }

// `ScriptHeap.watch_from` turns this back into the Watch.
pub fn Watch.to_number(self) -> Int { @serial }

// Says that a watched object has died. `tag` is the number that was given with the watch.
pub data Notice { watch: Watch, tag: Int }

// `target` is `nowhere` once the object has been freed. It means nothing in a canceled entry.
type Entry { serial: Int, tag: Int, target: Address, is_canceled: Bool }

fn Entry.has_target(self) -> Bool { @target != nowhere and not @is_canceled }
fn Entry.notice(self) -> Notice { Notice { watch: Watch { serial: @serial }, tag: @tag } }

pub type Watches {
  entries: List<Entry> = [],
  // The positions of the entries that a collection has to look at. The others pile up until a
  // checkpoint, and can far outnumber the objects in a small heap.
  tracked: List<Size> = [],
  canceled: Int = 0,
  last_serial: Int = 0,
  // A watch is recent if its serial is later than this. No other can be on a young object.
  recent_after: Int = 0,
  pub readonly requests: ProofOnly<Requests> = proof_only(Requests {}),
}
  // The entries are in the order in which they were added, and no serial is used twice.
  claim every j in 0..@entries.size {
    every i in 0..j { @entries[i].serial < @entries[j].serial }
  }
  claim every entry in @entries { entry.serial <= @last_serial }
  claim @canceled == @entries.count(entry => entry.is_canceled)
  claim lists_targets(@tracked, @entries)
  // The entries that aren't canceled are exactly the ideal heap's waiting watches.
  claim @requests.all.size == @last_serial and @recent_after <= @last_serial
  claim every entry in @entries {
    request = @requests.at(entry.serial)
    entry.serial > 0 and request.tag == entry.tag and request.is_waiting == not entry.is_canceled
  }
  claim every serial: Int {
    if @requests.at(serial).is_waiting {
      any entry in @entries { entry.serial == serial }
    }
  }

// The positions are in order, and every entry that has a target is among them.
spec fn lists_targets(positions: [Size], entries: [Entry]) -> Bool {
  (every at in positions { at < entries.size })
    and (every j in 0..positions.size {
      every i in 0..j { positions[i] < positions[j] }
    })
    and every at, entry in entries {
      if entry.has_target() { positions.has(at) }
    }
}

// Each waiting watch has the address of its own object, unless that has been freed.
pub spec fn Watches.point_into(self, places: Places) -> Bool {
  every entry in @entries {
    id = @requests.at(entry.serial).object
    entry.is_canceled
      or 0 < id < places.next_id
        and if entry.target == nowhere {
          not places.holds(id)
        } else {
          places.is_object(entry.target) and places.id(entry.target) == id
        }
  }
}

// Only a recent watch is on a young object.
pub spec fn Watches.know_young(self, young_start: Int) -> Bool {
  every entry in @entries {
    entry.is_canceled or entry.serial > @recent_after or entry.target < young_start
  }
}

// No watch has been added or restored, and none has another target.
pub spec fn Watches.are_among(self, before: Watches) -> Bool {
  @recent_after == before.recent_after and every entry in @entries {
    @requests.at(entry.serial).object == before.requests.at(entry.serial).object
      and any earlier in before.entries {
        earlier.serial == entry.serial
          and earlier.target == entry.target
          and (entry.is_canceled or not earlier.is_canceled)
      }
  }
}

// These are the notices of exactly the waiting watches on dead objects, oldest first.
pub spec fn are_due(notices: [Notice], requests: Requests, alive: IdSet) -> Bool {
  notices.map(notice => notice.watch.serial) == requests.due(alive)
    and every notice in notices { notice.tag == requests.at(notice.watch.serial).tag }
}

pub fn Watches.new() -> Watches { Watches {} }

// None of the watches is recent, so their objects have to be old.
pub fn Watches.load(saved: SavedWatches, places: ProofOnly<Places>) -> Watches {
  proved require places.is_valid() and freed_id < places.next_id and not places.holds(freed_id)
  proved require every watch in saved.waiting { places.is_object(watch.target) }
  claim result.requests == saved.requests(places) and result.point_into(places)
  claim result.know_young(places.top())

  entries = saved.waiting.map(watch => {
    Entry { serial: watch.serial, tag: watch.tag, target: watch.target, is_canceled: false }
  })

  tracked = positions_with_targets(entries)
  requests: ProofOnly<Requests> = proof_only(saved.requests(places))
  Watches { entries, tracked, last_serial: saved.made, recent_after: saved.made, requests }
}

pub fn Watches.add(edit self, target: Address, tag: Int, places: ProofOnly<Places>) -> Watch {
  claim serial_of(result) == (old @requests).next_serial()
  claim @requests == (old @requests).with_watch(places.id(target), tag)

  @requests = proof_only(@requests.with_watch(places.id(target), tag))
  @last_serial += 1
  @tracked.push(@entries.size)
  @entries.push(Entry { serial: @last_serial, tag, target, is_canceled: false })
  Watch { serial: @last_serial }
}

pub fn Watches.watch_from(self, number: Int) -> Watch? {
  if 0 < number <= @last_serial { Watch { serial: number } } else { none }
}

// Returns whether the watch was still waiting. That mustn't depend on whether its object has been
// freed.
pub fn Watches.cancel(edit self, watch: Watch) -> Bool {
  claim result == (old @requests).at(serial_of(watch)).is_waiting
  claim @requests == (old @requests).without(serial_of(watch)) and @are_among(old self)

  at = @entries.partition_point(entry => entry.serial < watch.serial)
  edit found = @entries.get(at) else return false
  if found.serial != watch.serial or found.is_canceled { return false }
  found.is_canceled = true
  @canceled += 1
  @requests = proof_only(@requests.without(watch.serial))

  // Canceled entries are removed in batches, to spread the cost of closing the gaps.
  if @canceled > @entries.size / 2 {
    @entries.retain(entry => not entry.is_canceled)
    @tracked = positions_with_targets(@entries)
    @canceled = 0
  }

  true
}

fn positions_with_targets(entries: [Entry]) -> List<Size> {
  claim lists_targets(result, entries)

  var positions = List<Size>()
  for at, entry in entries {
    if entry.has_target() { positions.push(at) }
  }

  positions
}

// Follows the objects that move, and notes those that are freed.
pub fn Watches.relocate(edit self, marks: Marks, scope: Scope, places: ProofOnly<Places>) {
  proved require marks.is_finished(places) and @point_into(places)
  proved require scope == :full or @know_young(marks.start)
  claim @point_into(marks.moved(places))
  claim every start: Address {
    if start > 0 and (old self).know_young(start) { @know_young(marks.rank(start)) }
  }

  // Nothing but the targets changes, so no watch is lost, delivered or moved in the order.
  claim @entries.size == old @entries.size
  claim every at, entry in @entries {
    entry == Entry { ..(old @entries)[at], target: entry.target }
  }

  first = if scope == :full { 0 } else { @first_recent() }
  for step in first..@tracked.size {
    invariant every at, entry in @entries {
      before = (old @entries)[at]
      is_moved = any earlier in first..step { @tracked[earlier] == at }
      entry == Entry { ..before, target: entry.target }
        and entry.target
          == if is_moved { marks.destination_if_kept(before.target) } else { before.target }
    }

    edit entry = @entries[@tracked[step]]
    entry.target = marks.destination_if_kept(entry.target)
  }

  kept = @tracked[first..].filter(at => @entries[at].has_target())
  @tracked.truncate(first)
  @tracked.extend(kept)

  proof old_objects_stay(marks, places)
  prove every at, entry in @entries {
    target = (old @entries)[at].target
    entry.is_canceled
      or entry.target == if marks.is_marked(target) { marks.rank(target) } else { 0 }
  }

  proof source_undoes_rank(marks)
  proof order_is_kept(marks)
  proof unmarked_objects_go(marks, places)
}

// Where the recent watches start in `tracked`.
fn Watches.first_recent(self) -> Int {
  @tracked.partition_point(at => @entries[at].serial <= @recent_after)
}

pub fn Watches.backlog(self) -> Int { @tracked.size - @first_recent() }

// Makes the first watch on a young object the first recent one.
pub fn Watches.trim_backlog(edit self, young_start: Address) {
  claim if young_start > 0 and (old self).know_young(young_start) { @know_young(young_start) }

  for step in @first_recent()..@tracked.size {
    entry = @entries[@tracked[step]]
    if entry.target >= young_start {
      @recent_after = entry.serial - 1
      return
    }
  }

  @recent_after = @last_serial
}

// Removes the watches whose objects have been freed, and returns their notices, oldest watch first.
pub fn Watches.take_notices(edit self, alive: ProofOnly<IdSet>) -> List<Notice> {
  proved require every entry in @entries {
    entry.is_canceled
      or (entry.target == nowhere) == not alive.has(@requests.at(entry.serial).object)
  }

  claim are_due(result, old @requests, alive)
  claim @requests == (old @requests).without_due(alive) and @are_among(old self)

  notices = @entries
    .filter(entry => entry.target == nowhere and not entry.is_canceled)
    .map(entry => entry.notice())
  proof notices_are_due(notices, @requests, alive)
  @requests = proof_only(@requests.without_due(alive))
  @entries.retain(entry => entry.has_target())
  @tracked = positions_with_targets(@entries)
  @canceled = 0
  notices
}

// Calls `visit` with each word of the waiting watches, as they would be after `relocate`. So an
// object that could have been freed counts the same as one that has been.
pub fn Watches.each_word(self, marks: Marks, visit: fn(Int)) {
  visit(@last_serial)
  visit(@entries.size - @canceled)
  for entry in @entries {
    if entry.is_canceled { continue }
    visit(entry.serial)
    visit(entry.tag)
    visit(marks.destination_if_kept(entry.target))
  }
}

proof fn notices_are_due(notices: [Notice], requests: Requests, alive: IdSet) {
  require every j in 0..notices.size {
    every i in 0..j { notices[i].watch.serial < notices[j].watch.serial }
  }

  require every notice in notices { requests.is_due(notice.watch.serial, alive) }
  require every serial in 1..requests.next_serial() {
    if requests.is_due(serial, alive) {
      any notice in notices { notice.watch.serial == serial }
    }
  }

  claim notices.map(notice => notice.watch.serial) == requests.due(alive)

  (serials, due) = (notices.map(notice => notice.watch.serial), requests.due(alive))
  prove every serial in serials { due.has(serial) } by {
    prove range_list(1, requests.next_serial())[serial - 1] == serial
  }

  same_members_sorted(serials, due, (a, b) => a < b)
}
