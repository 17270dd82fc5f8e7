// A large game, written as any caller of the package would write it.
import lockstep { Limit, Notice, Root, ScriptHeap }
import random

// A unit's links.
const gear_link = 0
const rival_link = 1

// A minute of play.
pub const frames = 3600

const kept_every = 20
const frames_kept = 40

// The first four say how much there is of each thing, and the last two count frames.
pub data Scale {
  units: Size = 500_000,
  temporaries: Size = 10_000,
  visits: Size = 2000,
  replacements: Size = 100,
  checksum_every: Size = 60,
  checkpoint_every: Size = 600,
}

// All that the game has seen, which has to be the same on every console.
pub data Outcome { checksums: u64 = 0, notices: Int = 0, tags: Int = 0, hits: Int = 0 }

// The parts of a frame, in order.
pub type Phase = temporaries | visits | replacements | checksums | checkpoints

// `world` is the table of units, and `effects` is a ring of the temporaries that are kept.
pub type Game {
  scale: Scale,
  heap: ScriptHeap,
  rng: random.Rng,
  world: Root,
  effects: Root,
  next_effect: Int = 0,
  units_made: Int = 0,
  pub readonly outcome: Outcome = Outcome {},
}

pub fn Game.new(memory: Int, scale: Scale) -> Game {
  var heap = ScriptHeap.new(memory)
  world = heap.allocate(links: scale.units)
  effects = heap.allocate(links: scale.temporaries / kept_every * frames_kept)
  var game = Game { scale, heap, rng: random.new(1), world, effects }
  for place in 0..scale.units { game.spawn(place) }
  for place in 0..scale.units { game.choose_rival(place) }
  game
}

fn Game.unit_at(edit self, place: Int) -> Root {
  @heap.follow(@world, place) else panic("every place has a unit")
}

fn Game.spawn(edit self, place: Int) {
  unit = @heap.allocate(links: 3, numbers: 4)
  gear = @heap.allocate(numbers: 2)
  @heap.set_number(unit, 0, @units_made)
  @heap.set_number(gear, 0, place)
  @heap.set_link(unit, gear_link, gear)
  @heap.set_link(@world, place, unit)
  if @units_made % 10 == 0 { _ = @heap.watch(unit, tag: @units_made) }
  @heap.release(gear)
  @heap.release(unit)
  @units_made += 1
}

fn Game.choose_rival(edit self, place: Int) {
  other = @rng.below(@scale.units - 1)
  unit = @unit_at(place)
  rival = @unit_at(other + Int(other >= place))
  @heap.set_weak_link(unit, rival_link, rival)
  @heap.release(rival)
  @heap.release(unit)
}

// Frames count from 1.
pub fn Game.play_frame(edit self, frame: Int) {
  for phase in Phase.all { @play_phase(phase, frame) }
}

pub fn Game.play_phase(edit self, phase: Phase, frame: Int) {
  match phase {
    :temporaries => @make_temporaries()
    :visits => @visit_rivals()
    :replacements => @replace_units()
    :checksums => @checksum_if_due(frame)
    :checkpoints => @checkpoint_if_due(frame)
  }
}

fn Game.make_temporaries(edit self) {
  for n in 0..@scale.temporaries {
    effect = @heap.allocate(links: 1, numbers: 2)
    @heap.set_number(effect, 0, n)
    if n % kept_every == 0 {
      @heap.set_link(@effects, @next_effect, effect)
      @next_effect = (@next_effect + 1) % @heap.link_count(@effects)
    }

    @heap.release(effect)
  }
}

fn Game.visit_rivals(edit self) {
  for _ in 0..@scale.visits {
    unit = @unit_at(@rng.below(@scale.units))
    if @heap.follow(unit, rival_link) is some(rival) {
      hits = @heap.number(rival, 1) + 1
      @heap.set_number(rival, 1, hits)
      @outcome.hits += hits
      @heap.release(rival)
    }

    @heap.release(unit)
  }
}

fn Game.replace_units(edit self) {
  for _ in 0..@scale.replacements {
    place = @rng.below(@scale.units)
    @spawn(place)
    @choose_rival(place)
  }
}

fn Game.checksum_if_due(edit self, frame: Int) {
  if frame % @scale.checksum_every != 0 { return }
  @outcome.checksums = @outcome.checksums.rotate_left(1) ^ @heap.checksum()
}

fn Game.checkpoint_if_due(edit self, frame: Int) {
  if frame % @scale.checkpoint_every != 0 { return }
  @receive(@heap.checkpoint())
}

// Returns whether there was a checkpoint.
pub fn Game.checkpoint_if_over(edit self, limit: Limit) -> Bool {
  notices = @heap.checkpoint_if_over(limit) else return false
  @receive(notices)
  true
}

fn Game.receive(edit self, notices: [Notice]) {
  for notice in notices {
    @outcome.notices += 1
    @outcome.tags = @outcome.tags *% 31 +% notice.tag
  }
}

// Goes on in a heap of another size, as a player who joins would.
pub fn Game.move_to(edit self, memory: Int) {
  @heap = ScriptHeap.load(@heap.save(), memory)
  @world = @heap.root_from(@world.to_numbers()) else panic("the save has this root")
  @effects = @heap.root_from(@effects.to_numbers()) else panic("the save has this root")
}

pub fn Game.collections(self) -> Text {
  "{@heap.young_collections} young and {@heap.full_collections} full collections"
}
