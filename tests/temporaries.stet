// A game whose garbage is all short-lived, in as many ways as a script can use a temporary.
import lockstep { Root, ScriptHeap, default_nursery }

// What the game does with each temporary, besides holding it for a while.
pub type Use =
  // The one before links to it, as in a queue.
  | queued
  // It links to the one before, until that's dropped.
  | linked_back
  // The world links to it for a moment, always by the same link or by each in turn.
  | handed_over
  | handed_around
  // The world links to it until it's dropped, or until the next one is made.
  | lent
  | latest
  | watched
  // After making it, the game may take many roots to the world and release them, or watch it.
  | visits_world
  | watches_world

// What a game may have after its first temporaries are made, and again later.
pub type Upset = checkpoint | collection | load

// A loaded heap gets these sizes.
pub fn Upset.apply(self, edit heap: ScriptHeap, memory: Int, nursery: Int = default_nursery) {
  match self {
    :checkpoint => _ = heap.checkpoint()
    :collection => heap.collect()
    :load => heap = ScriptHeap.load(heap.save(), memory, nursery)
  }
}

pub type FrameEnd = nothing | young_collection | limit

pub data Plan {
  uses: List<Use>,
  // Each temporary is dropped once this many more have been made.
  lifetime: Size,
  // Whether they're dropped all together, and not one by one.
  is_in_batches: Bool,
  // The spare room is this many times what's allocated in a temporary's life.
  room: Size,
  nursery: Int = default_nursery,
  frame_end: FrameEnd,
  upsets: List<Upset> = [],
}

const object_bytes = 32
const world_links = 1000

// The links of a temporary.
const next_link = 0
const previous_link = 1

type Game { plan: Plan, heap: ScriptHeap, world: Root, held: Deque<Root> = Deque(), made: Int = 0 }

fn Game.make_one(edit self) {
  object = @heap.allocate(links: 2, numbers: 1)
  @made += 1
  for at in 0..@plan.uses.size {
    match @plan.uses[at] {
      :queued => if @held.last() is some(last) { @heap.set_link(last, next_link, object) }
      :linked_back => if @held.last() is some(last) { @heap.set_link(object, previous_link, last) }
      :handed_over => @hand(object, 0)
      :handed_around => @hand(object, @made % world_links)
      :lent => @heap.set_link(@world, world_links + 1 + @made % @plan.lifetime, object)
      :latest => @heap.set_link(@world, world_links, object)
      :watched => if @made % 7 == 0 { _ = @heap.watch(object, tag: 0) }
      :visits_world => if @made % 500 == 0 {
        for root in List.filled_by(1000, _ => @heap.duplicate(@world)) { @heap.release(root) }
      }
      :watches_world => if @made % 3 == 0 { _ = @heap.watch(@world, tag: 0) }
    }
  }

  @held.push_back(object)
  if @held.size <= @plan.lifetime { return }
  for _ in 0..if @plan.is_in_batches { @plan.lifetime } else { 1 } {
    @heap.release(@held.pop_front() else panic("more than a lifetime's are held"))
    @heap.set_link(@held[0], previous_link, none)
  }
}

fn Game.hand(edit self, object: Root, index: Int) {
  @heap.set_link(@world, index, object)
  @heap.set_link(@world, index, none)
}

// Fills the spare room several times, at the start and after each upset. Returns how many full
// collections each of those parts had.
pub fn full_collections_in(plan: Plan) -> List<Int> {
  links = world_links + 1 + plan.lifetime
  spare = plan.room * (plan.lifetime + 1) * object_bytes
  limit = 8 * (1 + links) + spare
  memory = if plan.frame_end == :limit { 4 * limit } else { limit }
  var heap = ScriptHeap.new(memory, plan.nursery)
  world = heap.allocate(links)
  _ = heap.checkpoint()

  var game = Game { plan, heap, world }, counts = List<Int>()
  for part in 0..=plan.upsets.size {
    before = game.heap.full_collections

    // A temporary lasts through at most four frames' ends.
    frame_size = plan.lifetime / 4 + 1
    for _ in 0..8 * spare / object_bytes / frame_size {
      for _ in 0..frame_size { game.make_one() }
      match plan.frame_end {
        :nothing => {}
        :young_collection => game.heap.collect_young()
        :limit => _ = game.heap.checkpoint_if_over(limit)
      }
    }

    counts.push(game.heap.full_collections - before)
    if plan.upsets.get(part) is some(upset) { upset.apply(edit game.heap, memory, plan.nursery) }
  }

  counts
}
