# Notes

## Open questions about the spec
None.

## Rules that must always hold
1. Given the same calls, every console that has enough memory gets the same answers, however many cores it has: the same weak reads, and the same notices in the same order.
2. Only a checkpoint clears a weak reference or delivers a notice. Running short of memory never does.
3. No collection loses or changes anything that a script could still read, even through a chain of weak references.
4. A checkpoint clears every weak reference to a dead object and none to a live one, and each watch on a dead object gets exactly one notice.
5. Ordinary garbage never makes a console run out of memory, however long it is until the next checkpoint.
6. Consoles that were given the same calls have the same checksum, wherever their objects lie and whenever they collected. A difference that a script could read changes it.
7. No later calls can tell a loaded heap from the one that was saved, given enough memory.
8. The same calls give the same save on every console.
9. No bytes, however damaged, crash a console or give it a heap that breaks a rule. Whatever loads would save as exactly those bytes, and all consoles agree on which saves are bad.
10. Later releases give the same checksums, and load every earlier release's saves.
11. `checkpoint_if_over` either does exactly what an ordinary checkpoint does, or changes nothing that a script can see.
12. `checkpoint_if_over` never fails, even in a full heap.
13. Garbage that meets README.md's rule for short-lived garbage doesn't keep causing full collections.

## Other rules
- An object dies at the first checkpoint at which no chain of strong links leads to it from a root. A weak read before then brings it back.
- `checkpoint_if_over(limit)` makes a checkpoint exactly when the observable objects take more than `limit` bytes. Those include dead ones behind weak links. Garbage that no script could observe doesn't count, even if it hasn't been freed, because that differs between consoles and would break rule 1.
- For that limit, an object counts as 8 bytes and 8 for each link and number, and roots and watches count for nothing. The limit is any Int from 0 up, and holds for that call alone. If the live objects are over it, every call makes a checkpoint.
- That call adds next to nothing to a game whose objects are well under the limit.
- A notice carries a number that the script chose, and never an object, so it can't revive anything.
- Enough memory is room for the objects that a script could still observe, and for the one being allocated. The collector's own tables are on top of that, and have no limit. So four million watches between two checkpoints take about 100 MB, even beside a 64 KB heap.
- Survivors of any age stay young while they, and the links, roots and watches that lead to them, take under an eighth of both the nursery and the spare room. Over 64 KB, asking for young collections still makes them old.
- With almost no spare room, each allocation can cost a full collection, and it still doesn't fail early. A limit can cost one at every call while the objects stay right at it.
- An allocation fails exactly when the observable objects and the new one wouldn't fit together. A failed call changes nothing that a script can see.
- A heap's size is rounded down to whole 8-byte words, and has to be under 32 GiB. A heap can have 2^32 roots at once.
- A cleared weak link reads the same as one that was never set.
- An object can have several watches, and each gets its own notice. A watch lasts until it's delivered or canceled, whatever becomes of the object that asked for it.
- The checksum depends on the order in which objects were born, and on how many roots and watches have been made. So it compares consoles that were given the same calls, and not two heaps that were built in different ways. It catches accidents, and wouldn't stop a cheat.
- A copy of a heap is a snapshot, in which the roots and watches that the original had then work. Using a later one there, or one from an unrelated heap, isn't detected, and may reach another object or watch. So roll back your own state along with the heap. The same goes for a loaded save, which is the cheap snapshot.
- Saving always succeeds, and changes nothing that a script can see. A save is no larger than the observable objects, plus 32 bytes for each waiting watch, 32 for each of the most roots ever held at once, and 256.
- Loading fails with `BadSave` for bytes that are cut short, added to, changed or of an unknown version, in time and memory that go with their length. Otherwise it fails with `OutOfMemory` exactly when the observable objects don't fit.
- A save's hash only catches accidents. A forged one loads if it describes a sound heap, even one that no calls could have made, unless it counts over 2^62 roots or watches.
- Numbers for a root or a watch that a heap hasn't made yet are refused, so they can't start to work later. Any others give a root that's held or released for good, or a watch that's waiting or finished for good.
- A console joins a lobby from the save and the game of the first one that's still playing, and takes the next number. If that doesn't fit, or nobody is playing, `join` fails with `OutOfMemory` and changes nothing.
- A heap that was loaded from a forged save can pass 2^62 roots or watches as it plays. Joining from it fails with `BadSave`, and changes nothing.
- In a lobby, a console that runs out of memory leaves for good, and the others play on. `play` fails with `OutOfMemory` once none is left. Any other failure of a frame is passed on before the later consoles have played it, so it should end the game.
- A lobby compares games with `==`. So it misses a Map or a Set that only differs in its order, and reports a `Desync` for a game that holds a NaN.
