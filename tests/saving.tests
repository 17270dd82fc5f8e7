import codec
import lockstep { ScriptHeap }
import ./helpers { every_kind_of_word, labeled, make_garbage }

// Don't change these bytes. Later releases have to load them.
const version_1 = [
  "6c6f636b73746570 0100000000000000 0500000000000000 0500000000000000 0000000000000000",
  "0000000000000000 0200000000000000 0100000000000000 0000000000000000 0000000000000000",
  "0000000000000000 0000000000000000 0500000000000000 0100000000000000 0200000000000000",
  "0000000000000000 0300000000000000 0300000000000000 0200000000000000 0100000000000000",
  "f9ffffffffffffff 0000000000000000 0300000000000000 0900000000000000 0800000000000000",
  "0900000000000000 0300000002000000 1c00000000000000 2100000000000000 0000000000000000",
  "feffffffffffffff 0000000000000000 0000000000000000 0000000001000000 0000000000010000",
  "445548b2d3d1b68e",
]

test "a save has the first version's bytes" {
  expect codec.hex(every_kind_of_word().save()) == version_1.join("").replace(" ", "")
}

test "a save of the first version loads" {
  bytes = try codec.from_hex(version_1.join("").replace(" ", ""))
  expect ScriptHeap.load(bytes, 72).checksum() == every_kind_of_word().checksum()
}

test "saving isn't a checkpoint, and changes nothing that a script can see" {
  var heap = every_kind_of_word(), unsaved = every_kind_of_word()
  _ = heap.save()
  expect heap.checksum() == unsaved.checksum()
  expect heap.checkpoint().map(notice => notice.tag) == [-7, 9]
}

test "garbage takes no room in a save" {
  sizes = [0, 10_000].map(objects => {
    var heap = ScriptHeap.new(1 << 20)
    kept = labeled(edit heap, 1)
    make_garbage(edit heap, 1 + objects)
    for tag in 0..objects { _ = heap.cancel(heap.watch(kept, tag)) }
    heap.save().size
  })

  expect sizes[0] == sizes[1] and sizes[0] <= 24 + 2 * 32 + 256
}
