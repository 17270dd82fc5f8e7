test "a released root isn't mistaken for the one that takes its entry" {
  var roots = Roots.new()
  first = roots.add(7, proof_only(Places {}))
  roots.release(first)
  second = roots.add(9, proof_only(Places {}))
  expect second.index == first.index
  expect roots.address_of(second) == 9
  expect roots.address_of(first) fails Released {}
  expect roots.release(first) fails Released {}
}

test "a steady turnover of roots needs no more memory" {
  var roots = Roots.new()
  for _ in 0..1000 { roots.release(roots.add(1, proof_only(Places {}))) }
  expect roots.entries.size == 1
}
