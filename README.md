# lockstep
A garbage collector for scripts that run in step on several machines. Its weak references and cleanup notices behave identically on all of them, even when their heaps fill and collect at different times.

- A **private collection** happens whenever one console needs room. It keeps everything that a script could still observe, even through weak links, and frees the rest.
- A **checkpoint** is a call that every console makes at the same point, such as every 600th frame, or whenever the heap gets too full. It clears the weak links to dead objects, and returns their notices in the order they were asked for.

## Using it
Add the package with `stet add DIR games/lockstep`, where DIR is this folder.

```stet
import games/lockstep { ScriptHeap }

fn main() {
  var heap = ScriptHeap.new(64 * 1024)  // Each console chooses its own size, in bytes.
  radar = heap.allocate(links: 1)
  ship = heap.allocate(numbers: 1)
  heap.set_number(ship, 0, 100)
  heap.set_weak_link(radar, 0, ship)
  _ = heap.watch(ship, tag: 7)
  heap.release(ship)

  heap.collect()  // No script can tell whether this happened.
  if heap.follow(radar, 0) is some(seen) {
    Console.print("still there, with {heap.number(seen, 0)} health")
    heap.release(seen)  // Release every root that a call returns.
  }

  for notice in heap.checkpoint() { Console.print("notice {notice.tag}") }
  if heap.follow(radar, 0) is none { Console.print("gone") }
}
```
That prints `still there, with 100 health`, `notice 7` and `gone`.

An object has a fixed count of links and of 64-bit numbers, and takes 8 bytes of the heap's size for each, plus 8. Your program holds objects by `Root`s and never sees an address.

| Call | What it does |
|-|-|
| `allocate(links, numbers)` | Makes an object, and returns a root for it. |
| `release(root)`, `duplicate(root)` | Gives up a root, or makes another for the same object. |
| `number`, `set_number` | Reads or writes a number. |
| `set_link`, `set_weak_link` | Writes a link. `set_link` with `none` empties it. |
| `follow(object, index)` | Reads either kind of link, and returns a new root or none. |
| `is_same_object`, `link_count`, `number_count` | Compares two roots' objects, or gives an object's size. |
| `watch(object, tag)`, `cancel(watch)` | Asks for a notice of an object's death, or withdraws that. |
| `checkpoint()` | Clears the weak links to dead objects, and returns the notices. |
| `checkpoint_if_over(limit)` | Does the same if the objects take more than `limit` bytes, and otherwise returns none. |
| `collect_young()`, `collect()` | Collects privately now, as in a frame with time to spare. `allocate` does that by itself too. |
| `checksum()` | Hashes all that a script could observe, for comparing consoles. |
| `save()`, `ScriptHeap.load(bytes, memory, nursery)` | Turns a heap into bytes, or those into a heap of any size. |
| `root.to_numbers()`, `root_from(numbers)` | Turns a root into two numbers, or back. |
| `watch.to_number()`, `watch_from(number)` | Does the same for a watch, with one number. |

A released root or a bad index fails the same way on every console. Only `OutOfMemory` and the statistics (`used_bytes()`, `young_collections` and `full_collections`) differ between consoles, so never let a script see those. A console that runs out of memory has to leave the game. Objects that only weak links lead to, and watches on dead objects, take up memory until the next checkpoint, so have one often enough for your smallest console.

## A checkpoint when the heap gets too full
Instead of guessing how often, you can end each frame with `checkpoint_if_over`.

```stet
import games/lockstep { ScriptHeap }

const limit = 130  // This is in bytes, and has to be the same on every console.

fn main() {
  var heap = ScriptHeap.new(64 * 1024)
  radar = heap.allocate(links: 10)
  for frame in 1..=6 {
    ship = heap.allocate(numbers: 1)
    heap.set_weak_link(radar, frame % 10, ship)
    _ = heap.watch(ship, tag: frame)
    heap.release(ship)

    if heap.checkpoint_if_over(limit) is some(notices) {
      Console.print("frame {frame}: {notices.map(notice => notice.tag)}")
    }
  }
}
```
That prints `frame 3: [1, 2, 3]` and `frame 6: [4, 5, 6]`. The call returns none if it made no checkpoint, and an empty list for a checkpoint with no notices. It never fails, even in a full heap.

It counts the objects that a script could still observe, which are the live ones and the dead ones behind weak links. Other garbage doesn't count, since consoles free that at different times. So `used_bytes()` may be over the limit just before a call that makes no checkpoint.

To choose a limit:
- **Use the same one on every console.** Don't work it out from a console's own size or its `used_bytes()`.
- **Start from your smallest console's size.** Take off the most that one frame adds, including the temporaries that it has in use at once, since the limit is only looked at between frames. Take off the spare room that "Short-lived garbage" asks for too.
- **Keep it well above your live objects,** whose size is `used_bytes()` just after a checkpoint. The less room there is between the two, the more the call costs. If they're over the limit themselves, every call makes a checkpoint.
- **Keep an occasional ordinary checkpoint if you use watches.** A dead object that no weak link leads to never counts, and nor do its watches. So a game may stay under its limit for good, while its notices wait and take up memory.

For example, test/limit.stet has a game with 6.2 MB of live objects, which runs out of memory in 8 MB with a checkpoint every 600 frames. With a limit of 6.9 MB it fits in 7 MB, and has one about every 230 frames.

## Comparing consoles
A `Lobby` plays your game on several simulated consoles. After each frame it compares their checksums and their copies of your own state, and fails with `Desync` if any differ.

```stet
import games/lockstep { ScriptHeap }
import games/lockstep/lobby { Lobby }

fn main() {
  var lobby = Lobby.new([ScriptHeap.new(100), ScriptHeap.new(1 << 20)], 0)
  checksum = lobby.play((edit heap, edit score) => {
    for _ in 0..1000 { heap.release(heap.allocate(numbers: 4)) }
    score += 1
  })

  Console.print("in step at {checksum.hex(16)}")
}
```
demo/main.stet is a whole small game on four consoles. Build it with `stet build demo/main.stet -o tmp/demo`, and run tmp/demo.

## Joining late
A heap can be saved at any point, and loaded on a console of another size. Send your own state along with it, with its roots and watches as numbers.

```stet
import games/lockstep { ScriptHeap }

fn main() {
  var heap = ScriptHeap.new(1 << 20)
  ship = heap.allocate(numbers: 1)
  heap.set_number(ship, 0, 100)
  (bytes, ship_numbers) = (heap.save(), ship.to_numbers())  // Send these to the late player.

  joined = ScriptHeap.load(bytes, 64 * 1024)  // This can fail with BadSave or OutOfMemory.
  if joined.root_from(ship_numbers) is some(same_ship) {
    Console.print("joined, with {joined.number(same_ship, 0)} health")
  }
}
```
That prints `joined, with 100 health`. From then on, the two heaps give the same answers and checksums.

Consoles that were given the same calls save the same bytes. A save takes the size of the observable objects, 24 bytes for each waiting watch, up to 24 for each of the most roots ever held at once, and 64. core/saves.stet describes the format, which later releases will still load.

`load` fails with `BadSave` if the bytes are damaged or of an unknown version, and otherwise with `OutOfMemory` if the objects don't fit. It's safe to give it bytes from anyone. But a cheat can forge a sound heap with other contents, so compare the loaded heap's checksum with the other players'.

In a lobby, `lobby.join(memory, nursery)` between two frames adds a console, and returns its number. It starts from the save and the game of the first console that's still playing. You can leave out the nursery, as in `new` and `load`.

## Short-lived garbage
New objects are **young**, and a young collection only looks at those. Objects that last become **old**, and only a full collection frees them, which visits every live object.

**Garbage is cheap if it's dropped before you've allocated another twentieth of the spare room, up to 4 MB.** The spare room is what your lasting objects leave of the heap, or of your limit if that's less. Count the object's own size too. So a list of 200 KB that's built and then dropped needs 4 MB to spare, and a queue of 100 events of 32 bytes needs 64 KB. Such garbage doesn't keep causing full collections, and a frame of 20,000 small objects takes about 0.1 ms.

The rule has these limits:
- **It can take two full collections to settle.** A heap only starts keeping large temporaries young once it has been full, or over its limit. And a checkpoint, `collect()` or a load makes every object old. So allow two at the start, two after each of those, and two if the spare room changes a lot. Until then the garbage may fill the heap.
- **An object isn't dropped while anything leads to it.** A weak link counts until the next checkpoint, and a link from a dead old object counts until the next full collection. So a queue whose last event has sat idle long enough to become old costs a full collection once it runs again.
- **Asking for young collections ages objects too.** One that lasts through more than four may become old. That counts `collect_young()`, and each `checkpoint_if_over` that has to collect. In return, what lasts is old within eight of them, unless there's only about 64 KB of it, which costs some tens of microseconds each time.

Other garbage may become old, and then costs a full collection each time that it fills the spare room. Beside a million live objects, with ten temporaries in use, an allocation took 4 ns with 10 KB to spare, 15 ns with 1 KB, and 0.6 ms with 600 bytes.

### The nursery
The **nursery** is how many bytes are allocated between two young collections, if there's room. It's part of the heap's size, and is the optional last argument of `new`, `load` and `join`. The default is 512 KB, which stays in a processor's cache. Once a heap has been full, it may let up to sixteen nurseries go by between collections. The 4 MB in the rule is eight nurseries.

- **Raise it** if temporaries outlast 4 MB of allocation, to an eighth of what's allocated in their life. They still need twenty times that in spare room.
- **Lower it** for shorter pauses while you make many objects that last, as in loading a level. A young collection takes about 0.5 ms for each MB that survives, so with the default it can reach about 5 ms in a heap that has been full.
- Otherwise leave it. A very large one uses that much memory, and with 440 MB the first few calls of `collect_young()` each took as long as a full collection.

## Speed and memory
The collector is generational, and slides survivors together, so objects can fill the whole heap. In a large heap, full collections, checkpoints and checksums share their work among the idle cores. The answers are the same on any number of cores, and `STET_CORES` limits how many are used.

bench/game plays a minute of a game with 500,000 units, with a checksum every second and a checkpoint every ten. On four x86-64 cores of a busy machine, that takes about 3.4 s with either a 60 MB or a 256 MB heap, and the process peaks at 39 MB or 43 MB. On one core it takes about 5 s. The checksums are two fifths of the time, and so is waiting for the memory of randomly chosen units.

bench/game/limits.stet ends each of that game's 3,600 frames with `checkpoint_if_over`. Its live objects take 48.8 MB. On four cores of a quieter machine, where the game took 2.2 s without the calls, they added this much in a 256 MB heap, and about the same in a 60 MB one:

| Limit | Other checkpoints | Time in all the calls | Slowest call | Checkpoints that they made |
|-|-|-:|-:|-:|
| 100 MB | Every 600 frames | 0.1 ms | 0.01 ms | 0 |
| 56 MB | Every 600 frames | 120 ms | 11 ms | 0 |
| 56 MB | None | 0.7 s | 20 ms | 2 |
| 52 MB | None | 1.1 s | 18 ms | 4 |
| 50 MB | None | 2.5 s | 18 ms | 13 |

While the objects and the garbage together are within the limit, the call is only a comparison. Otherwise it collects the young objects, and then all of them if that wasn't enough. So it costs a full collection each time that old garbage fills the room under the limit, which happens more and more often as the objects get close. In this game that's 25 to 35 full collections for each checkpoint, where an ordinary checkpoint costs about as much as one. A call that does make a checkpoint takes up to twice as long as an ordinary one.

bench/main.stet gave these times on the busy machine's four cores, beside a million live objects (40 MB):

| | 42 MB heap | 440 MB heap |
|-|-:|-:|
| Allocating and recovering a temporary | 4 ns | 4 ns |
| The same, for a node of a short-lived tree | 10 ns | 10 ns |
| The same, when one in 16 lasts for some frames | 27 ns | 7 ns |
| A full private collection | 17 ms | 18 ms |
| A checkpoint, with 1.3 million notices | 40 ms | 41 ms |
| A checksum | 27 ms | 31 ms |

The last three visit every live object without a break, so a large game should space out its checkpoints and checksums.

Saving and loading go by what's in use, and not by the heap's size. In a later run on a quieter machine, the million objects made a save of 40 MB:

| | 42 MB heap | 440 MB heap |
|-|-:|-:|
| A checksum | 19 ms | 19 ms |
| Saving | 15 ms | 14 ms |
| Loading | 31 ms | 31 ms |

So a late join takes about 45 ms, and the time to send the bytes. A million objects that only link to each other at random took about 50 ms to save and 100 ms to load. A heap with one object saves and loads in under 1 µs at any size, and a process that keeps doing so stays near 1 MB.

A loaded heap sets aside twice what its objects and its nursery need, and moves when it outgrows that, which takes up to about 3 ms. Past 4 MB it sets aside its whole size, as `new` always does. That's free above about 64 MB. Below, memory that the process has used before is cleared first, which takes up to about 2 ms. So rolling back to a save of 4.4 MB in a 60 MB heap took 5.6 ms each time, and the process reached 125 MB.

Most objects take only half their size in real memory. One takes its full size once it has held a number that doesn't fit in 32 signed bits, or if it has 255 numbers or about 8 million links. Memory is taken in pages, so such objects can bring their neighbors up to full size too. A copy of a heap takes all that the heap has set aside, however little is in it, and copying 256 MB takes about 150 ms. A save is the cheaper snapshot.

The collector's own tables are on top of the size that you give. They take 1.6% of the part of the heap that has been used, and about 4% more during a full collection or a checksum. There's also 1 MB during a large checksum, about 24 bytes for each root and 32 for each waiting watch, and up to 8 bytes for each object and each link in lists of work. The table of roots never shrinks, and each full collection and checksum reads all of it.

## What's proved and what's tested
The proofs compare the collector with an **ideal heap**, which has no size and no addresses, and never frees anything. To see what they promise, read ideal/ and the claims in lockstep.stet. An object is **observable** if a chain of links, strong or weak, leads to it from a root.

The proofs say what a call does when it returns or fails. Apart from `load`, it's only tested that calls don't panic or run forever. Indexes and arithmetic that aren't proved safe are checked at run time.

Proved, for every size of heap and nursery:
- **Consoles agree.** Starting from new heaps, the same calls give the same roots, numbers, weak reads and notices on every console that has enough memory. A failed call on a heap changes nothing that a script can see. It's only tested that their checksums and saves agree, and that a console that joins from a save agrees with the others.
- **A private collection can't be seen.** `collect`, `collect_young` and the collections inside `allocate` clear no weak link, deliver no notice, and lose or change nothing that a script could read.
- **A checkpoint goes by reachability.** It clears exactly the live objects' weak links to dead ones, which are those that no chain of strong links leads to from a root. Each waiting watch on a dead object gets one notice, with its tag, oldest watch first. No other watch gets one.
- **A limit goes by the observable objects.** `checkpoint_if_over` makes a checkpoint exactly when they take more than the limit, and then gives an ordinary checkpoint's notices and makes its change. Otherwise it changes nothing that a script can see. It has no failure to return.
- **Garbage never fills the heap.** An allocation fails exactly when the observable objects and the new one wouldn't fit together, and `collect` leaves just the observable objects.
- **No bytes crash `load`, or give a broken heap.** It always ends without a panic, unless the machine itself runs out of memory. Any heap that it returns keeps the rules above, and has just the objects, roots and watches that were read from the bytes, with no garbage and no collections counted. Whether bytes are a bad save doesn't depend on the console, and any other save loads exactly when its objects fit. It's only tested that a real save is accepted and read correctly, and that a damaged one is refused.
- **Roots and watches come back from their numbers.** Each is numbered in the order it was made, and is refused exactly when the heap hasn't given out that number. Made-up numbers can't break the rules above, but may name any root that's held or any watch that's waiting.
- **A lobby's `join`** adds one playing console with the next number, or else changes nothing. It leaves the others alone, and fails as out of memory if nobody is playing. It's only tested that joining succeeds when there's room, and that the new console has the first playing one's heap and game.
- **A lobby's `play`** only returns if some console is still playing, and all that are have the same checksum and equal games. Unless it's passing on your frame's own failure, it only fails if the two consoles that it names differ, or if none is left. It's only tested that it runs the frame once on each console, that a console only leaves when it runs out of memory, and that a `Desync` names the right frame.

Those rest on proofs of the code as it ships: narrow and wide objects, weak bits, roots, watches, remembered links, marking and compaction, including the paths that share work among cores. A parallel loop is proved as if its passes ran in order. That several cores give the same result is Stet's guarantee, and is tested here. In case the ideal heap shares a mistake with the code, proofs/laws.stet also proves eight short stories in a player's terms.

A program that imports the package proves some of this again at its first release, which takes 20 to 40 s on four cores.

Only tested:
- **The checksum's value.** The marking that it starts with is proved, and so is the digest's taking each word of a batch in order. Turning the marked objects, roots and watches into those words isn't. So it's only tested that consoles get the same checksum, and that a difference changes it. Generated and long random scripts run on heaps of many sizes, and their checksums are compared after every call. They're also compared with a model, which is written apart from the ideal heap and has a plain version of the checksum.
- **That a loaded heap is the one that was saved.** A save is written from the checksum's words, so it's only tested that consoles save the same bytes, that those load, and that no later call can tell. The random scripts compare their saves with the model's and with the limit on size, and are also run with each save loaded and played on. test/game.stet moves the benchmark's game from 256 MB to 60 MB between two checkpoints.
- **Which saves are bad.** Every cut and every change to one byte of a small save is refused. So is a forgery that breaks each rule of the format, and thousands of other forgeries are either refused or saved again as the same bytes. Nothing proves how long a refusal takes.
- **Several cores.** test/cores.sh compares heaps of over a million words with that model, with limits of one to eight cores. Stet only uses idle cores, so a small or busy machine tries fewer. test/large.stet plays a game with a million objects on three consoles and one that joins, and test/game.stet checks that the benchmark's game still has the same checksums and notices. test/limit.stet plays that game by a limit alone, on tight, roomy and loaded heaps.
- **When the heap collects, and how long anything takes.** The rule for short-lived garbage is tried on generated games with queues, batches, links, roots, watches and limits, and test/garbage.stet plays large ones. It's also tested that lasting objects, roots and watches stop slowing young collections, that a limit only costs a full collection when a young one isn't enough, and that a small save loads quickly at any size of heap. The other times above, and the memory, are measured by hand.
