# Notes

## Open questions about the spec
- **When does a checkpoint's death count?** The spec says only that checkpoints clear weak references and deliver notices. Here an object dies at the first checkpoint at which no chain of strong links leads to it from a root. A weak read before then brings it back.
- **What does a notice carry?** The spec doesn't say. Here it's a number that the script chose, and never an object, so a notice can't revive anything.
- **What is enough memory?** Here it's room for the objects that a script could still observe, and for the one being allocated. The collector's own tables are on top of that, and have no limit. So four million watches between two checkpoints take about 100 MB, even beside a 64 KB heap. Counting them would make `watch` fail with `OutOfMemory` too.
- **How quickly must a nearly full heap recover garbage?** The spec gives no figure. Here temporaries become old once they take an eighth of the spare room, so with almost none, each allocation can cost a full collection. The alternatives are to keep them young through full collections, or to fail early with `OutOfMemory`, which would break rule 5.
- **Does a snapshot have to be cheap?** The spec doesn't mention snapshots. Here a copy costs the heap's whole size, which is too slow for rolling back every frame. Copying just the used part would take a call of its own.
- **May the checksum's value change between releases?** The spec doesn't say. Here it doesn't, so old and new consoles can play together. That keeps a hash that takes one word at a time, which is over half of a checksum's time on four cores.

## Rules that must always hold
1. Given the same calls, every console that has enough memory gets the same answers, however many cores it has: the same weak reads, and the same notices in the same order.
2. Only a checkpoint clears a weak reference or delivers a notice. Running short of memory never does.
3. No collection loses or changes anything that a script could still read, even through a chain of weak references.
4. A checkpoint clears every weak reference to a dead object and none to a live one, and each watch on a dead object gets exactly one notice.
5. Ordinary garbage never makes a console run out of memory, however long it is until the next checkpoint.
6. Consoles that were given the same calls have the same checksum, wherever their objects lie and whenever they collected. A difference that a script could read changes it.

## Other rules
- An allocation fails exactly when the observable objects and the new one wouldn't fit together. A failed call changes nothing that a script can see.
- A heap's size is rounded down to whole 8-byte words, and has to be under 32 GiB. A heap can have 2^32 roots at once.
- A cleared weak link reads the same as one that was never set.
- An object can have several watches, and each gets its own notice. A watch lasts until it's delivered or canceled, whatever becomes of the object that asked for it.
- The checksum depends on the order in which objects were born, and on how many roots and watches have been made. So it compares consoles that were given the same calls, and not two heaps that were built in different ways. It catches accidents, and wouldn't stop a cheat.
- A copy of a heap is a snapshot, in which the roots and watches that the original had then work. Using a later one there, or one from an unrelated heap, isn't detected, and may reach another object or watch. So roll back your own state along with the heap.
- In a lobby, a console that runs out of memory leaves for good, and the others play on. `play` fails with `OutOfMemory` once none is left. Any other failure of a frame is passed on before the later consoles have played it, so it should end the game.
- A lobby compares games with `==`. So it misses a Map or a Set that only differs in its order, and reports a `Desync` for a game that holds a NaN.
