# Reviews

## 2027-01-09, at b26edb9
I found one bug, which costs time. I saw no wrong answer, lost data or panic.

### Bug: after one checkpoint, a queue's short-lived garbage keeps causing full collections
The game has a million live objects (40 MB) and a queue of events. Each event links to the next and is then released, so only two are in use at once (64 bytes).

```stet
import games/lockstep { ScriptHeap }

fn main() {
  var heap = ScriptHeap.new(42_000_000)
  units = heap.allocate(links: 1_000_000)
  for at in 0..1_000_000 {
    unit = heap.allocate(links: 1, numbers: 2)
    heap.set_link(units, at, unit)
    heap.release(unit)
  }

  _ = heap.checkpoint()
  var event = heap.allocate(links: 1, numbers: 2)
  _ = heap.checkpoint()  // Without this line, the rest is fast.

  before = heap.full_collections
  for _frame in 0..3600 {
    for _ in 0..20_000 {
      next = heap.allocate(links: 1, numbers: 2)
      heap.set_link(event, 0, next)
      heap.release(event)
      event = next
    }
  }

  Console.print("{heap.full_collections - before} full collections")
}
```

**The right answer** is next to no full collections, with or without the marked line. SPEC.md says that ordinary garbage must be recovered quickly. README.md says that "short-lived garbage only needs young collections", with a frame of 20,000 such objects under 1 ms, given spare room of twenty times the temporaries in use. That's 1,280 bytes here, and every row below has more.

**What it did,** on four cores. The counts repeat, but the times vary: the 42 MB row took 6 s in another run.

| Heap, and any limit at the end of each frame | Frames | Time | Full collections | Slowest frame | Time without the marked line |
|-|-:|-:|-:|-:|-:|
| 40,010,000 bytes (README.md's 10 KB to spare) | 300 | 120 s | 19,292 | 703 ms | 0.03 s |
| 42 MB | 3,600 | 13 s | 1,464 | 26 ms | 0.3 s |
| 440 MB | 3,600 | 1.3 s | 5 | 23 ms | 0.3 s |
| 256 MB, with a limit of 50 MB | 3,600 | 3.1 s | 225 | 19 ms | 0.3 s |
| 256 MB, with a limit of 100 MB | 3,600 | 1.5 s | 38 | 17 ms | 0.3 s |

Without the marked line, no row has a full collection. In the last row the objects are well under the limit, where NOTES.md says that `checkpoint_if_over` adds next to nothing. Its calls took 374 ms, against 0.07 ms without the line.

### For the owner to decide
I tried these gaps, and don't count them as bugs.
- **A limit alone doesn't bound memory, or the wait for a notice.** In a 64 KB heap, I watched and released 100 objects a frame for 216,000 frames (an hour), with a limit of 0. No checkpoint came, and the process grew to about 500 MB. The ticket says that watches count for nothing, and README.md warns of it.
- **A game that stays at its limit can pay for a full collection every frame, and never get a checkpoint.** With 40 MB live, a limit of just that, and one unit replaced in each frame, 600 calls took 5.2 s.
- **A checkpoint at a limit can cost more than README.md's "up to twice" an ordinary one,** if that's meant for more than the benchmark's game. With a million dead units behind one radar's weak links, the medians of 21 runs were 14.9 ms and 4.6 ms.
- Already settled in NOTES.md, and still so: a lobby misses Sets that differ only in order, it reports a `Desync` for equal games that hold a NaN, and a root from another heap silently reads one of this heap's objects.

### What else I tried
All of it was from a separate program that added the package, and all of it was right.
- About 5,000 random scripts against a new model in Python, comparing reads, roots, notices, failures, checksums and saves. Each ran on five consoles, from an exact fit to 1 GiB, with nurseries from 0 up, one to four cores, and with extra collections and reloads on two. They had limits at and around the exact size, extreme numbers and indexes, objects of about 64, 255, 8,192 and 16,384 words, and tables of up to 12,000 objects.
- 1.5 million forged saves with correct hashes. The 126,025 that loaded saved as the same bytes, before and after a collection, and played on.
- Heaps of 2, 8.6 and 17.6 GB, filled to the last word, mostly by one object, with limits, checksums and a weak link in its last slot. The same at 32 GiB was killed, as it needs more than the machine's memory, so a full heap of the largest size is still untried.
- README.md's four examples, repeated joins in a lobby of 4 GiB heaps, and a release of a lobby game that holds a Map, a float and notices.
