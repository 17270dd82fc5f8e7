# Notes

## Open questions about the spec
None.

## Rules that must always hold
1. Consoles that were given the same calls and have enough memory agree, however many cores they have, wherever their objects lie and whenever they collected. They get the same answers, the same notices in the same order, the same checksum and the same save. A difference that a script could read changes the checksum.
2. Only a checkpoint clears a weak reference or delivers a notice, and running short of memory never does. It clears every weak reference to a dead object and none to a live one, and each watch on a dead object gets exactly one notice.
3. No collection loses or changes anything that a script could still read, even through a chain of weak references. Nor does a save or a failed call change anything that a script can see.
4. Enough memory is room for the objects that a script could still observe, and for the one being allocated. An allocation fails exactly when those don't fit. So ordinary garbage never makes a console run out, however long it is until the next checkpoint.
5. `checkpoint_if_over(limit)` does exactly what an ordinary checkpoint does when the observable objects take more than `limit` bytes, and otherwise changes nothing that a script can see. It never fails, even in a full heap.
6. Saving always succeeds, and no later calls can tell a loaded heap from the one that was saved, given enough memory.
7. No bytes, however damaged, crash a console or give it a heap that breaks a rule. Whatever loads would save as exactly those bytes, and all consoles agree on which saves are bad.
8. Later releases give the same checksums, and load every earlier release's saves.
9. Garbage that meets README.md's rule for short-lived garbage doesn't keep causing full collections.

## Other rules
- An object only dies at a checkpoint, so a weak read before then brings it back.
- A cleared weak link reads the same as one that was never set.
- A notice carries a number that the script chose, and never an object, so it can't revive anything.
- An object can have several watches. Each lasts until it's delivered or canceled, whatever becomes of the object that asked for it.
- A heap's size is rounded down to whole 8-byte words, and has to be under 32 GiB. A heap can have 2^32 roots at once.
- The collector's own tables have no limit. So four million watches between two checkpoints take about 100 MB, even beside a 64 KB heap.
- The table of roots never shrinks, and each full collection and checksum reads all of it.
- An object takes its full size in real memory once it has held a number that doesn't fit in 32 signed bits, or if it has 255 numbers or about 8 million links. Memory is taken in pages, so its neighbors may too.
- A limit is any Int from 0 up, and holds for that call alone. Roots and watches count for nothing in it.
- Survivors of any age stay young while they, and the links, roots and watches that lead to them, take under an eighth of both the nursery and the spare room. Over 64 KB, asking for young collections still makes them old.
- With almost no spare room, each allocation can cost a full collection. So can each `checkpoint_if_over`, while the objects stay right at its limit.
- The checksum depends on the order in which objects were born, and on how many roots and watches have been made. So it compares consoles that were given the same calls, and not two heaps that were built in different ways. It catches accidents, and wouldn't stop a cheat.
- A copy of a heap is a snapshot, in which the roots and watches that the original had then work. Using a later one there, or one from an unrelated heap, isn't detected, and may reach another object or watch. So roll back your own state along with the heap. The same goes for a loaded save.
- A save is no larger than the observable objects, plus 32 bytes for each waiting watch, 32 for each of the most roots ever held at once, and 256.
- Saving and loading go by what's in use, and not by the heap's size. A loaded heap sets aside twice what its objects and its nursery need, and pauses for a few milliseconds to move when it outgrows that. Past 4 MB it sets aside its whole size, as `new` always does. In a heap under about 64 MB, that can take up to 2 ms more, and the process can hold the heap's size twice.
- Bytes that are cut short, added to or changed are refused in time and memory that go with their length.
- A save's hash only catches accidents. A forged one loads if it describes a sound heap, even one that no calls could have made, unless it counts over 2^62 roots or watches. Such a heap can pass that count as it plays, and joining from it then fails with `BadSave`, and changes nothing.
- Numbers that `root_from` or `watch_from` accepts give a root that's held or released for good, or a watch that's waiting or finished for good. So made-up numbers can't start to work later.
- In a lobby, a console that runs out of memory leaves for good, and the others play on. `play` fails with `OutOfMemory` once none is left, and so does a `join` whose save doesn't fit. Any other failure of a frame is passed on before the later consoles have played it, so it should end the game.
- A lobby compares games with `==`. So it misses a Map or a Set that only differs in its order, and reports a `Desync` for a game that holds a NaN.
