// The roots of an ideal heap.

// What a Root amounts to. Roots are numbered from 1, and each takes the place in a table that was
// released last, or else a new one.
pub spec data Ticket { place: Int, serial: Int }

pub spec data Hold { serial: Int = 0, object: Int = 0 }
pub spec data Holds { all: List<Hold> = [], vacant: List<Int> = [], made: Int = 0 }

// The id of a root's object, or 0 if the root has been released.
pub spec fn Holds.object_of(self, ticket: Ticket) -> Int {
  is_held = 0 <= ticket.place < @all.size and @all[ticket.place].serial == ticket.serial
  if is_held { @all[ticket.place].object } else { 0 }
}

pub spec fn Holds.next_ticket(self) -> Ticket {
  Ticket { place: if @vacant.size > 0 { @vacant[0] } else { @all.size }, serial: @made + 1 }
}

pub spec fn Holds.with_root(self, object: Int) -> Holds {
  (place, hold) = (@next_ticket().place, Hold { serial: @made + 1, object })
  if 0 <= place < @all.size {
    Holds { all: @all.with_item_at(place, hold), vacant: @vacant[1..], made: @made + 1 }
  } else {
    Holds { all: @all + [hold], made: @made + 1 }
  }
}

pub spec fn Holds.without(self, ticket: Ticket) -> Holds {
  if @object_of(ticket) == 0 { return self }
  Holds {
    all: @all.with_item_at(ticket.place, Hold {}),
    vacant: [ticket.place] + @vacant,
    made: @made,
  }
}
