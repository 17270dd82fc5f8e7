// Short-lived garbage mustn't keep causing full collections, however a script uses it.
import ./temporaries { FrameEnd, Plan, Use, full_collections_in }

type Lifetime = Int where 1 <= it <= 30
type Room = Int where 20 <= it <= 40
type Uses = List<Use> where it.size <= 9

test "a few temporaries that are never made old cause no full collection" (
  uses: Uses,
  lifetime: Lifetime,
  is_in_batches: Bool,
  room: Room,
  frame_end: FrameEnd,
) {
  expect full_collections_in(Plan { uses, lifetime, is_in_batches, room, frame_end }) == 0
}
