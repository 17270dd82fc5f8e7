// Each run is a gap and then an object, with sizes that can span several blocks.
test "the marks agree with a plain list of words" (start: u8, runs: List<(u8, u8)>, last_gap: u8) {
  end = u32(Int(start) + runs.sum(((gap, size)) => Int(gap) + size) + last_gap)
  var marks = Marks.new(end), marked = List<u32>(), at = u32(start)

  // Nothing may be left over from an earlier collection.
  if end > 0 { marks.add_range(0, end) }
  marks.reset(start, end)

  for (gap, size) in runs {
    at += gap
    if size == 1 { marks.add(at) } else if size > 1 { marks.add_range(at, size) }
    for word in at..at + size { marked.push(word) }
    at += size
  }

  marks.plan()
  for word in 0..u32(start) { expect marks.destination(word) == word }

  var passed = 0
  for word in u32(start)..=end {
    next = marked.get(passed) else end
    expect marks.next(word) == next
    expect marks.has(word) == (word == next and word < end)
    if marks.has(word) {
      expect marks.destination(word) == Int(start) + passed
      passed += 1
    }
  }
}
