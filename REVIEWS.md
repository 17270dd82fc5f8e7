# Reviews

## 2027-01-09, at b26edb9
I found one bug, which costs time. I saw no wrong answer, lost data or panic.

### Bug: after one checkpoint, a queue's short-lived garbage keeps causing full collections
The game has a million live objects (40 MB) and a queue of events. Each event links to the next and is then released, so only two are in use at once (64 bytes).

```stet
import games/lockstep { ScriptHeap }

fn main() {
  var heap = ScriptHeap.new(42_000_000)
  units = heap.allocate(links: 1_000_000)
  for at in 0..1_000_000 {
    unit = heap.allocate(links: 1, numbers: 2)
    heap.set_link(units, at, unit)
    heap.release(unit)
  }

  _ = heap.checkpoint()
  var event = heap.allocate(links: 1, numbers: 2)
  _ = heap.checkpoint()  // Without this line, the rest is fast.

  before = heap.full_collections
  for _frame in 0..3600 {
    for _ in 0..20_000 {
      next = heap.allocate(links: 1, numbers: 2)
      heap.set_link(event, 0, next)
      heap.release(event)
      event = next
    }
  }

  Console.print("{heap.full_collections - before} full collections")
}
```

**The right answer** is next to no full collections, with or without the marked line. SPEC.md says that ordinary garbage must be recovered quickly. README.md says that "short-lived garbage only needs young collections", with a frame of 20,000 such objects under 1 ms, given spare room of twenty times the temporaries in use. That's 1,280 bytes here, and every row below has more.

**What it did,** on four cores. The counts repeat, but the times vary: the 42 MB row took 6 s in another run.

| Heap, and any limit at the end of each frame | Frames | Time | Full collections | Slowest frame | Time without the marked line |
|-|-:|-:|-:|-:|-:|
| 40,010,000 bytes (README.md's 10 KB to spare) | 300 | 120 s | 19,292 | 703 ms | 0.03 s |
| 42 MB | 3,600 | 13 s | 1,464 | 26 ms | 0.3 s |
| 440 MB | 3,600 | 1.3 s | 5 | 23 ms | 0.3 s |
| 256 MB, with a limit of 50 MB | 3,600 | 3.1 s | 225 | 19 ms | 0.3 s |
| 256 MB, with a limit of 100 MB | 3,600 | 1.5 s | 38 | 17 ms | 0.3 s |

Without the marked line, no row has a full collection. In the last row the objects are well under the limit, where NOTES.md says that `checkpoint_if_over` adds next to nothing. Its calls took 374 ms, against 0.07 ms without the line.

### For the owner to decide
I tried these gaps, and don't count them as bugs.
- **A limit alone doesn't bound memory, or the wait for a notice.** In a 64 KB heap, I watched and released 100 objects a frame for 216,000 frames (an hour), with a limit of 0. No checkpoint came, and the process grew to about 500 MB. The ticket says that watches count for nothing, and README.md warns of it.
- **A game that stays at its limit can pay for a full collection every frame, and never get a checkpoint.** With 40 MB live, a limit of just that, and one unit replaced in each frame, 600 calls took 5.2 s.
- **A checkpoint at a limit can cost more than README.md's "up to twice" an ordinary one,** if that's meant for more than the benchmark's game. With a million dead units behind one radar's weak links, the medians of 21 runs were 14.9 ms and 4.6 ms.
- Already settled in NOTES.md, and still so: a lobby misses Sets that differ only in order, it reports a `Desync` for equal games that hold a NaN, and a root from another heap silently reads one of this heap's objects.

### What else I tried
All of it was from a separate program that added the package, and all of it was right.
- About 5,000 random scripts against a new model in Python, comparing reads, roots, notices, failures, checksums and saves. Each ran on five consoles, from an exact fit to 1 GiB, with nurseries from 0 up, one to four cores, and with extra collections and reloads on two. They had limits at and around the exact size, extreme numbers and indexes, objects of about 64, 255, 8,192 and 16,384 words, and tables of up to 12,000 objects.
- 1.5 million forged saves with correct hashes. The 126,025 that loaded saved as the same bytes, before and after a collection, and played on.
- Heaps of 2, 8.6 and 17.6 GB, filled to the last word, mostly by one object, with limits, checksums and a weak link in its last slot. The same at 32 GiB was killed, as it needs more than the machine's memory, so a full heap of the largest size is still untried.
- README.md's four examples, repeated joins in a lobby of 4 GiB heaps, and a release of a lobby game that holds a Map, a float and notices.

## 2027-01-09, a second review, at 9d5c5ef
I looked where the review above didn't, and found three more bugs. All cost time or memory, and only the first costs minutes. I saw no wrong answer, lost data or panic. The code hasn't changed since that review, so its bug is still open. The times are from four cores.

### Bug 1: emptying a link to a temporary makes a tight heap 400 times slower
Beside a million live objects, ten messages are in use at once. Each is handed to the player by a link, which is then emptied. Unlike the queue above, no garbage links to anything.

```stet
import games/lockstep { Root, ScriptHeap }

// Returns the table of a million live objects, which take 40 MB with it.
fn fill(edit heap: ScriptHeap) -> Root {
  units = heap.allocate(links: 1_000_000)
  for at in 0..1_000_000 {
    unit = heap.allocate(links: 1, numbers: 2)
    heap.set_link(units, at, unit)
    heap.release(unit)
  }

  units
}

fn main() {
  var heap = ScriptHeap.new(40_010_000)
  player = heap.follow(fill(edit heap), 0) else panic("the table is full")
  _ = heap.checkpoint()

  var messages = List.filled_by(10, _ => heap.allocate(links: 1, numbers: 2))
  before = heap.full_collections
  for _frame in 0..3600 {
    for n in 0..20_000 {
      message = heap.allocate(links: 1, numbers: 2)
      heap.set_link(player, 0, message)
      heap.set_link(player, 0, none)  // Without this line, it's fast.
      heap.release(messages[n % 10])
      messages[n % 10] = message
    }
  }

  Console.print("{heap.full_collections - before} full collections")
}
```

**The right answer** is next to no full collections, and under a second. README.md says that short-lived garbage only needs young collections, given spare room of twenty times the temporaries in use. This is its own example, of ten temporaries and 10 KB to spare, where it gives 5 ns an allocation. NOTES.md says that temporaries become old once they take an eighth of the spare room, and these take under 4%.

**What it did:**

| Heap | Time | Full collections |
|-|-:|-:|
| 40,010,000 bytes | 145 s | 19,823 |
| The same, without the marked line | 0.35 s | 0 |
| 40,100,000 bytes | 1.5 s | 197 |
| 42 MB | 0.5 s | 0 |

Handing each message to a different unit was about as slow. With the link left alone, just holding 10,000 roots to units at the end of each frame and releasing them caused 6 full collections in 100 frames of the first heap.

### Bug 2: twenty times the temporaries isn't enough room once they pass about 64 KB
This uses `fill` from above. Each frame makes four lists of 5,000 objects, and drops each list before it starts the next, so 200,008 bytes are in use at once. The spare room is 21 times that.

```stet
fn main() {
  var heap = ScriptHeap.new(40_000_008 + 21 * 200_008)
  _ = fill(edit heap)
  _ = heap.checkpoint()

  before = heap.full_collections
  for _ in 0..4 * 3600 {
    list = heap.allocate(links: 5000)
    for at in 0..5000 {
      item = heap.allocate(links: 1, numbers: 2)
      heap.set_link(list, at, item)
      heap.release(item)
    }

    heap.release(list)
  }

  Console.print("{heap.full_collections - before} full collections")
}
```

**The right answer** is no full collections and frames under 1 ms, by the same sentences of README.md and NOTES.md. Neither says that the nursery's size matters.

**What it did:** 199 full collections, about three for each second of play, in 1.4 s. The slowest frame took 7 ms. With 100 times the room there were still 37. Lists of 1,000 (40 KB) caused none, and lists of 2,000 (80 KB) caused 130. With a nursery of 4 MB, the lists of 5,000 caused none, and took 0.2 s.

### Bug 3: loading again and again goes by the heap's size, up to about 64 MB
Make a heap with one object, and run `heap = ScriptHeap.load(heap.save(), memory)` 1,000 times, as a game does that rolls back to a save.

**The right answer** is about 30 µs each time, at any size. README.md says that "saving and loading go by what's in use, and not by the heap's size", and gives that time for one object.

**What it did:**

| Heap | Each save and load | The process's peak |
|-|-:|-:|
| 7 MB | 0.09 ms | 15 MB |
| 42 MB | 1.5 ms | 83 MB |
| 60 MB | 2.1 ms | 118 MB |
| 70 MB | 0.01 ms | 1 MB |
| 256 MB | 0.015 ms | 1 MB |

### For the owner to decide
- **A very large nursery can make `collect_young()` as slow as a full collection, in every frame.** I called `fill` in a 440 MB heap, and then played 3,600 frames of 20,000 temporaries, ending each with `collect_young()`. That took 36 s with a nursery of 440 MB, and 0.2 s with the default. One `collect()` before the frames cured it, and nurseries of 64 and 256 MB were fast. NOTES.md's rule of an eighth allows this, so I don't count it. But README.md never says what a nursery is or how to choose one, and bug 2 gives users a reason to raise it.

### What else I tried
All of this was right.
- **A full heap of the largest size,** which the review above left untried. Made of narrow objects, it peaks at 18.6 GB. I filled it to the last word, with 100,000 watched objects at the top that had weak links and some wide numbers. Its checksums before and after a checkpoint matched ones worked out separately, and so did its notices, limits and reads. I didn't save it, which would take another 32 GiB.
- **Other targets and builds.** The 104 tests pass as JavaScript and as Wasm. A random game with an 8.5 MB save gave the same reads, notices, checksums and save natively and on both. tests/cores.stet passes when it's built with `--no-avx512`, `--min` or `--dev`. Node 22's own WASI crashed on the Wasm program, but not with `--no-turbo-fast-api-calls` or with a plain host in its place, so I put that down to Node.
- **Earlier releases.** That game gave the same checksums at fd34e9c, d343d3a, ff700e6, ad3fc79 and 4dde7d0 as now, and the same save at 4dde7d0.
- **Where a game runs.** Eight consoles of different sizes agreed when played in turn, in a parallel loop, by `cores.map` and in tasks. Some ran ahead on a copy, and some rolled back to a save in every frame. One also agreed in an isolated call, and past its task's deadline.
- **Awkward shapes,** at 2 and 16 million words: long strong and weak chains, thousands of interleaved chains, one shuffled chain, chains of large tables, and millions of roots or of replaced watches. Loaded heaps matched their originals, and no time grew as the square of the size.
