// What a script should see. An ideal heap has no size and no addresses, and never collects, so
// nothing in it can depend on a console. lockstep.stet proves that each call answers as it would.
import ./holds { Holds }
import ./objects { IdSet, Link, Objects }
import ./requests { Requests }

pub spec data IdealHeap {
  objects: Objects = Objects {},
  holds: Holds = Holds {},
  requests: Requests = Requests {},
}

// The set has each root's object, and no link leads out of it, apart from weak ones if those aren't
// followed. It also has 0, which is where empty links lead.
pub spec fn IdealHeap.is_closed(self, ids: IdSet, follows_weak: Bool) -> Bool {
  opaque
  ids.has(0)
    and (every hold in @holds.all { ids.has(hold.object) })
    and every id in 0..@objects.next_id() {
      every index in 0..@objects.link_count(id) {
        link = @objects.link(id, index)
        if ids.has(id) and (follows_weak or not link.is_weak) { ids.has(link.target) }
      }
    }
}

// A chain of links leads from a root to an object just when every closed set has that object.
pub spec fn IdealHeap.reaches(self, id: Int, follows_weak: Bool) -> Bool {
  opaque
  every ids: IdSet {
    if @is_closed(ids, follows_weak) { ids.has(id) }
  }
}

pub spec fn IdealHeap.reached(self, follows_weak: Bool) -> IdSet {
  opaque

  claim every id in 0..@objects.next_id() { result.has(id) == @reaches(id, follows_weak) }

  IdSet { flags: range_list(0, @objects.next_id()).map(id => @reaches(id, follows_weak)) }
}

pub spec fn IdealHeap.alive(self) -> IdSet { @reached(follows_weak: false) }
pub spec fn IdealHeap.observable(self) -> IdSet { @reached(follows_weak: true) }

// The memory that a console can't do without.
pub spec fn IdealHeap.needed_words(self) -> Int { @objects.words_in(@observable()) }

pub spec fn IdealHeap.with_root(self, id: Int) -> IdealHeap {
  IdealHeap { ..self, holds: @holds.with_root(id) }
}

pub spec fn IdealHeap.with_object(self, links: Int, numbers: Int) -> IdealHeap {
  IdealHeap { ..@with_root(@objects.next_id()), objects: @objects.with_new(links, numbers) }
}

pub spec fn IdealHeap.with_link(
  self,
  id: Int,
  index: Int,
  target: Int,
  is_weak: Bool,
) -> IdealHeap {
  IdealHeap { ..self, objects: @objects.with_link(id, index, Link { target, is_weak }) }
}

pub spec fn IdealHeap.after_checkpoint(self) -> IdealHeap {
  IdealHeap {
    ..self,
    objects: @objects.without_dead_links(@alive()),
    requests: @requests.without_due(@alive()),
  }
}
