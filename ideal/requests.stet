// The watches of an ideal heap.
import ./objects { IdSet }

pub spec data Request { object: Int = 0, tag: Int = 0, is_waiting: Bool = false }

// Every watch that there has ever been. Their serials count from 1.
pub spec data Requests { all: List<Request> = [] }

pub spec fn Requests.next_serial(self) -> Int { @all.size + 1 }

pub spec fn Requests.at(self, serial: Int) -> Request {
  opaque

  claim if result.is_waiting { 1 <= serial <= @all.size }

  if 1 <= serial <= @all.size { @all[serial - 1] } else { Request {} }
}

pub spec fn Requests.with_watch(self, object: Int, tag: Int) -> Requests {
  opaque

  claim result.all.size == @all.size + 1
  claim every serial: Int {
    result.at(serial)
      == if serial == @next_serial() {
        Request { object, tag, is_waiting: true }
      } else {
        @at(serial)
      }
  }

  Requests { all: @all + [Request { object, tag, is_waiting: true }] }
}

pub spec fn Request.ended_if(self, is_ended: Bool) -> Request {
  Request { ..self, is_waiting: @is_waiting and not is_ended }
}

pub spec fn Requests.without(self, canceled: Int) -> Requests {
  opaque

  claim result.all.size == @all.size
  claim every serial: Int {
    result.at(serial) == @at(serial).ended_if(serial == canceled)
  }

  if not @at(canceled).is_waiting { return self }
  Requests { all: @all.with_item_at(canceled - 1, @at(canceled).ended_if(true)) }
}

pub spec fn Requests.is_due(self, serial: Int, alive: IdSet) -> Bool {
  @at(serial).is_waiting and not alive.has(@at(serial).object)
}

// The serials of the watches that get notices, oldest first.
pub spec fn Requests.due(self, alive: IdSet) -> [Int] {
  range_list(1, @next_serial()).filter(serial => @is_due(serial, alive))
}

pub spec fn Requests.without_due(self, alive: IdSet) -> Requests {
  opaque

  claim result.all.size == @all.size
  claim every serial: Int {
    result.at(serial) == @at(serial).ended_if(@is_due(serial, alive))
  }

  Requests { all: @all.map(request => request.ended_if(not alive.has(request.object))) }
}
