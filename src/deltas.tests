type Few = u8 where it < 6

fn changes_of(steps: [(Few, Bool)]) -> List<Change> {
  steps.map(((record, is_add)) => Change { record, is_add })
}

test "a delta does what its changes do, one at a time" (
  stored: List<Few>,
  earlier: List<(Few, Bool)>,
  later: List<(Few, Bool)>,
) {
  var model = Set.of(stored.map(n => Record(n)))
  start = model.keys().sorted()
  for change in changes_of(earlier + later) {
    if change.is_add { model.add(change.record) } else { model.retain(r => r != change.record) }
  }

  delta = Delta.of(changes_of(earlier)).followed_by(Delta.of(changes_of(later)))
  expect delta.apply(start) == model.keys().sorted()
  expect delta.apply_within(Span { low: 1, high: 3 }, start)
    == model.keys().sorted().filter(r => 1 <= r <= 3)
  expect delta.added.all(record => not delta.removed.has(record))
}
