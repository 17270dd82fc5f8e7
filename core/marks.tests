// Each run is a gap and then an object, with sizes that can span several blocks.
test "the marks agree with a plain list of words" (older: u8, runs: List<(u8, u8)>, last_gap: u8) {
  start = first_address + older
  end = u32(Int(start) + runs.sum(((gap, size)) => Int(gap) + size) + last_gap)
  var marks = Marks.new(start, end), marked = List<u32>(), at = start
  for (gap, size) in runs {
    at += gap
    if size == 1 { marks.add(at) } else if size > 1 { marks.add_object(at, size) }
    for word in at..at + size { marked.push(word) }
    at += size
  }

  marks.plan()
  for word in 0..start { expect marks.has(word) and marks.destination(word) == word }

  var passed = 0
  for word in start..=end {
    next = marked.get(passed) else end
    expect marks.next(word, end, is_marked: true) == next
    expect marks.has(word) == (word == next and word < end)
    if marks.has(word) {
      expect marks.destination(word) == Int(start) + passed
      passed += 1
    }
  }

  var visited = List<u32>(), middle = start + (end - start) / 2
  for (from, to) in [(start, middle), (middle, end)] {
    marks.each_run(from, to, (first, after) => {
      expect after == to or not marks.has(after)
      for word in first..after { visited.push(word) }
    })
  }

  expect visited == marked
}
