fn in_order(set: Set<Record>) -> List<Record> { set.keys().sorted() }

test "the operations agree with a Set's" (first: List<u8>, second: List<u8>) {
  a = Set.of(first.map(n => Record(n)))
  b = Set.of(second.map(n => Record(n)))
  expect union(in_order(a), in_order(b)) == in_order(a.union(b))
  expect intersection(in_order(a), in_order(b)) == in_order(a.intersection(b))
  expect difference(in_order(a), in_order(b)) == in_order(a.difference(b))
}

test "the lowest and highest record numbers are ordinary ones" {
  top = Record.max_value()
  expect union([0, top], [1, top]) == [0, 1, top]
  expect intersection([0, top], [0, 1, top]) == [0, top]
  expect difference([0, top], [top]) == [0]
}
