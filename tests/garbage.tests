// Short-lived garbage mustn't keep causing full collections, however a script uses it.
// test/garbage.stet plays larger games.
import lockstep { default_nursery }
import ./temporaries { FrameEnd, Plan, Upset, Use, full_collections_in }

type Lifetime = Int where 1 <= it <= 30
type Room = Int where 20 <= it <= 40
type Uses = List<Use> where it.size <= 9
type Upsets = List<Upset> where it.size <= 2

test "a few temporaries that are never made old cause no full collection" (
  uses: Uses,
  lifetime: Lifetime,
  is_in_batches: Bool,
  room: Room,
  frame_end: FrameEnd,
) {
  expect full_collections_in(Plan { uses, lifetime, is_in_batches, room, frame_end }) == [0]
}

test "short-lived garbage causes at most two full collections after each upset" (
  uses: Uses,
  lifetime: Lifetime,
  is_in_batches: Bool,
  room: Room,
  frame_end: FrameEnd,
  upsets: Upsets,
) {
  // The first is just enough for eight of them to cover a temporary's life.
  nursery = each(8 * (lifetime / 2 + 1), default_nursery)
  plan = Plan { uses, lifetime, is_in_batches, room, nursery, frame_end, upsets }
  expect full_collections_in(plan).all(count => count <= 2)
}
