# lockstep
This is a garbage collector for a multiplayer game that runs the same scripts on several consoles. An ordinary weak reference would reveal when each console collected, and send the games out of step. Here, weak references and cleanup notices behave identically on every console, even when their heaps fill at different times. That's because it collects in two ways:

- A **private collection** happens whenever one console needs room. It keeps everything that a script could still observe, even through weak links, and frees the rest.
- A **checkpoint** is a call that every console makes at the same point, such as every 600th frame, or whenever the heap gets too full. It clears the weak links to dead objects, and returns their notices in the order they were asked for.

## Using it
Add the package with `stet add DIR games/lockstep`, where DIR is this folder.

```stet
import games/lockstep { ScriptHeap }

fn main() {
  var heap = ScriptHeap.new(64 * 1024)  // Each console chooses its own size, in bytes.
  radar = heap.allocate(links: 1)
  ship = heap.allocate(numbers: 1)
  heap.set_number(ship, 0, 100)
  heap.set_weak_link(radar, 0, ship)
  _ = heap.watch(ship, tag: 7)
  heap.release(ship)

  heap.collect()  // No script can tell whether this happened.
  if heap.follow(radar, 0) is some(seen) {
    Console.print("still there, with {heap.number(seen, 0)} health")
    heap.release(seen)  // Release every root that a call returns.
  }

  for notice in heap.checkpoint() { Console.print("notice {notice.tag}") }
  if heap.follow(radar, 0) is none { Console.print("gone") }
}
```
That prints `still there, with 100 health`, `notice 7` and `gone`.

An object has a fixed count of links and of 64-bit numbers, and takes 8 bytes of the heap's size for each, plus 8. Your program holds objects by `Root`s and never sees an address. An object is **observable** if a chain of links, strong or weak, leads to it from a root.

| Call | What it does |
|-|-|
| `allocate(links, numbers)` | Makes an object, and returns a root for it. |
| `release(root)`, `duplicate(root)` | Gives up a root, or makes another for the same object. |
| `number`, `set_number` | Reads or writes a number. |
| `set_link`, `set_weak_link` | Writes a link. `set_link` with `none` empties it. |
| `follow(object, index)` | Reads either kind of link, and returns a new root or none. |
| `is_same_object`, `link_count`, `number_count` | Compares two roots' objects, or gives an object's size. |
| `watch(object, tag)`, `cancel(watch)` | Asks for a notice of an object's death, or withdraws that. |
| `checkpoint()` | Clears the weak links to dead objects, and returns the notices. |
| `checkpoint_if_over(limit)` | Does the same if the objects take more than `limit` bytes, and otherwise returns none. |
| `collect_young()`, `collect()` | Collects privately now, as in a frame with time to spare. `allocate` does that by itself too. |
| `checksum()` | Hashes all that a script could observe, for comparing consoles. |
| `save()`, `ScriptHeap.load(bytes, memory, nursery)` | Turns a heap into bytes, or those into a heap of any size. |
| `root.to_numbers()`, `root_from(numbers)` | Turns a root into two numbers, or back. |
| `watch.to_number()`, `watch_from(number)` | Does the same for a watch, with one number. |

A released root or a bad index fails the same way on every console. Only `OutOfMemory` and the statistics (`used_bytes()`, `young_collections` and `full_collections`) differ between consoles, so never let a script see those. A console that runs out of memory has to leave the game.

Objects that only weak links lead to, and watches on dead objects, take up memory until the next checkpoint, so have one often enough for your smallest console.

### Choosing a limit
Instead of guessing how often, you can end each frame with `checkpoint_if_over(limit)`. If the observable objects take more than `limit` bytes, it makes a checkpoint and returns the list of notices, which may be empty. Otherwise it returns none. Dead objects behind weak links count. Other garbage doesn't, since consoles free that at different times, so `used_bytes()` may be over the limit without causing a checkpoint.

- **Use the same one on every console.** Don't work it out from a console's own size or its `used_bytes()`.
- **Start from your smallest console's size.** Take off the most that one frame adds, including the temporaries that it has in use at once, since the limit is only looked at between frames. Take off the spare room that "Short-lived garbage" asks for too.
- **Keep it well above your live objects,** whose size is `used_bytes()` just after a checkpoint. Well under the limit, the call costs next to nothing. But it costs a full collection each time that old garbage fills the room between the two, so it gets slower as they get close. If the live objects are over the limit themselves, every call makes a checkpoint.
- **Keep an occasional ordinary checkpoint if you use watches.** A dead object that no weak link leads to never counts, and nor do its watches. So a game may stay under its limit for good, while its notices wait and take up memory.

For example, test/limit.stet has a game with 6.2 MB of live objects, which runs out of memory in 8 MB with a checkpoint every 600 frames. With a limit of 6.9 MB it fits in 7 MB, and has one about every 230 frames.

### Comparing consoles
A `Lobby` plays your game on several simulated consoles. After each frame it compares their checksums and their copies of your own state, and fails with `Desync` if any differ.

```stet
import games/lockstep { ScriptHeap }
import games/lockstep/lobby { Lobby }

fn main() {
  var lobby = Lobby.new([ScriptHeap.new(100), ScriptHeap.new(1 << 20)], 0)
  checksum = lobby.play((edit heap, edit score) => {
    for _ in 0..1000 { heap.release(heap.allocate(numbers: 4)) }
    score += 1
  })

  Console.print("in step at {checksum.hex(16)}")
}
```
demo/main.stet is a whole small game on four consoles. Build it with `stet build demo/main.stet -o tmp/demo`, and run tmp/demo.

### Joining late
A heap can be saved at any point, and loaded on a console of another size. Send your own state along with it, with its roots and watches as numbers.

```stet
import games/lockstep { ScriptHeap }

fn main() {
  var heap = ScriptHeap.new(1 << 20)
  ship = heap.allocate(numbers: 1)
  heap.set_number(ship, 0, 100)
  (bytes, ship_numbers) = (heap.save(), ship.to_numbers())  // Send these to the late player.

  joined = ScriptHeap.load(bytes, 64 * 1024)  // This can fail with BadSave or OutOfMemory.
  if joined.root_from(ship_numbers) is some(same_ship) {
    Console.print("joined, with {joined.number(same_ship, 0)} health")
  }
}
```
That prints `joined, with 100 health`. From then on, the two heaps give the same answers and checksums.

A save takes the size of the observable objects and about 24 bytes for each root and watch, and later releases will still load it. `load` fails with `BadSave` if the bytes are damaged or of an unknown version, and otherwise with `OutOfMemory` if the objects don't fit. It's safe to give it bytes from anyone. But a cheat can forge a sound heap with other contents, so compare the loaded heap's checksum with the other players'.

In a lobby, `lobby.join(memory, nursery)` between two frames adds a console, and returns its number. It starts from the save and the game of the first console that's still playing.

## Short-lived garbage
New objects are **young**, and a young collection only looks at those. Objects that last become **old**, and only a full collection frees them, which visits every live object.

**Garbage is cheap if it's dropped before you've allocated another twentieth of the spare room, up to 4 MB.** The spare room is what your lasting objects leave of the heap, or of your limit if that's less. Count the object's own size too. So a list of 200 KB that's built and then dropped needs 4 MB to spare, and a queue of 100 events of 32 bytes needs 64 KB. Such garbage doesn't keep causing full collections.

The rule has these limits:
- **It can take two full collections to settle.** A heap only starts keeping large temporaries young once it has been full, or over its limit. And a checkpoint, `collect()` or a load makes every object old. So allow two at the start, two after each of those, and two if the spare room changes a lot. Until then the garbage may fill the heap.
- **An object isn't dropped while anything leads to it.** A weak link counts until the next checkpoint, and a link from a dead old object counts until the next full collection. So a queue whose last event has sat idle long enough to become old costs a full collection once it runs again.
- **Asking for young collections ages objects too.** One that lasts through more than four may become old. That counts `collect_young()`, and each `checkpoint_if_over` that has to collect. In return, what lasts is old within eight of them, unless there's only about 64 KB of it, which costs some tens of microseconds each time.

Other garbage may become old, and then costs a full collection each time that it fills the spare room.

### The nursery
The **nursery** is how many bytes are allocated between two young collections, if there's room. It's part of the heap's size, and is the optional last argument of `new`, `load` and `join`. The default is 512 KB, which stays in a processor's cache. Once a heap has been full, it may let up to sixteen nurseries go by between collections. The 4 MB in the rule is eight nurseries.

- **Raise it** if temporaries outlast 4 MB of allocation, to an eighth of what's allocated in their life. They still need twenty times that in spare room.
- **Lower it** for shorter pauses while you make many objects that last, as in loading a level. A young collection takes about 0.5 ms for each MB that survives, so with the default it can reach about 5 ms in a heap that has been full.
- Otherwise leave it. A very large one uses that much memory, and the first few calls of `collect_young()` can each take as long as a full collection.

## Speed and memory
These figures were measured together on four x86-64 cores, and each is the median of five runs. The first table is from bench/main.stet, with a million live objects that take 40 MB.

| Job | 42 MB heap | 440 MB heap |
|-|-:|-:|
| Allocating and recovering a temporary | 2 ns | 2 ns |
| The same, when one in 16 lasts for some frames | 16 ns | 4 ns |
| A full private collection | 11 ms | 12 ms |
| A checkpoint, with 1.3 million notices | 18 ms | 20 ms |
| A checksum | 18 ms | 18 ms |
| Saving | 12 ms | 14 ms |
| Loading | 29 ms | 30 ms |

The last five visit every live object without a break, so a large game should space them out. In a large heap, all but loading share their work among the idle cores, and `STET_CORES` limits how many.

The second table is from bench/game, which plays a minute of a game with a checksum every second. Its live objects take 48.8 MB of a 256 MB heap.

| Checkpoints | Whole game | Time in `checkpoint_if_over` |
|-|-:|-:|
| Every 600 frames, and at a limit of 100 MB | 1.8 s | 0.1 ms |
| Only at a limit of 56 MB | 2.6 s | 0.7 s |
| Only at a limit of 50 MB | 3.9 s | 2.3 s |

A checkpoint at a limit can take several times as long as an ordinary one, since the call first collects to see whether the objects are over. With a million dead units behind one table's weak links, it took 8.2 ms against 2.1 ms, which is four times.

Most objects take only half their size in real memory, so that game's process peaks at 44 MB. The collector's own tables are on top of the size that you give. They take about 6% of the heap in use at their peak, about 24 bytes for each root and 32 for each waiting watch, and up to 8 for each object and link during a collection. A copy of a heap takes all the memory that the heap has set aside, so a save is the cheaper snapshot.

## What's proved and what's tested
The proofs compare the collector with an **ideal heap**, which has no size and no addresses, and never frees anything. They say what a call does when it returns or fails. Apart from `load`, it's only tested that calls don't panic or run forever.

These are proved, for every size of heap and nursery:
- **Consoles agree.** Starting from new heaps, the same calls give the same roots, numbers, weak reads and notices on every console that has enough memory. A failed call on a heap changes nothing that a script can see.
- **A private collection can't be seen.** `collect`, `collect_young` and the collections inside `allocate` clear no weak link, deliver no notice, and lose or change nothing that a script could read.
- **A checkpoint goes by reachability.** It clears exactly the live objects' weak links to dead ones, which are those that no chain of strong links leads to from a root. Each waiting watch on a dead object gets one notice, with its tag, oldest watch first. No other watch gets one.
- **A limit goes by the observable objects.** `checkpoint_if_over` makes a checkpoint exactly when they take more than the limit, and then gives an ordinary checkpoint's notices and makes its change. Otherwise it changes nothing that a script can see.
- **Garbage never fills the heap.** An allocation fails exactly when the observable objects and the new one wouldn't fit together, and `collect` leaves just the observable objects.
- **No bytes crash `load`, or give a broken heap.** It always ends without a panic, unless the machine itself runs out of memory. Any heap that it returns keeps the rules above, and has just the objects, roots and watches that were read from the bytes. Whether bytes are a bad save doesn't depend on the console, and any other save loads exactly when its objects fit.
- **Roots and watches come back from their numbers.** Each is numbered in the order it was made, and is refused exactly when the heap hasn't given out that number. Made-up numbers can't break the rules above, but may name any root that's held or any watch that's waiting.
- **A lobby's `play`** only returns if some console is still playing, and all that are have the same checksum and equal games. Unless it's passing on your frame's own failure, it only fails if the two consoles that it names differ, or if none is left.
- **A lobby's `join`** adds one playing console with the next number, or else changes nothing. It fails as out of memory if nobody is playing.

A program that imports the package proves some of this again at its first release, which takes 20 to 40 s on four cores.

These are only tested:
- **Checksums and saves.** It's only tested that consoles get the same checksum and the same save, and that a difference changes the checksum. Random scripts run on heaps of many sizes, and are compared with a plain model that's written apart from the ideal heap.
- **Loading the heap that was saved.** It's only tested that a real save is accepted, that no later call can tell the loaded heap from the original, and that a damaged save is refused.
- **The rest of a lobby.** It's only tested that a frame runs once on each console, that a console only leaves when it runs out of memory, that a `Desync` names the right frame, and that a console with enough room joins with the first playing one's heap and game.
- **Several cores.** A parallel loop is proved as if its passes ran in order. That several cores give the same result is Stet's guarantee, and is tested with limits of one to eight cores.
- **When the heap collects, and how long that takes.** The rule for short-lived garbage is tried on generated games and on large ones. The figures above are measured by hand.

## Where things are
| Path | What's there |
|-|-|
| lockstep.stet, lobby.stet | These have the public calls and their claims. |
| core/ | This is the collector. Start with collector.stet for a collection's steps, pace.stet for its timing, space.stet for memory and saves.stet for a save's format. |
| ideal/ | This is the ideal heap, which the claims are written in terms of. |
| proofs/, core/proofs/ | These have the lemmas. In case the ideal heap shares a mistake with the code, proofs/laws.stet proves eight short stories in a player's terms. |
| tests/ | These tests check what scripts see, through the public calls. model.stet is the plain model. |
| lockstep.tests | These tests check when the heap collects. Each other .tests file outside tests/ is for the module beside it. |
| test/ | These are scripts, which build optimized programs to try what a Stet test can't: a million objects, several cores and real time. |
| bench/, demo/ | These are programs to run. Build one with `stet build bench/main.stet -o tmp/bench`. |
| NOTES.md | This has the rules that must always hold, and the finer ones. |

`stet prove` checks the claims, and `stet test` runs the tests. `stet test --scripts` runs test/ too.
