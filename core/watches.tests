test "canceled watches don't pile up between checkpoints" {
  var watches = Watches.new()
  for tag in 0..10 { _ = watches.add(1, tag, proof_only(Places {})) }
  for tag in 0..1000 {
    expect watches.cancel(watches.add(1, tag, proof_only(Places {})))
    expect watches.entries.size <= 20
  }
}
