fn adding(first: Int, count: Int) -> Delta {
  Delta.new(List.filled_by(count, i => Record(first + i)), [])
}

type Few = List<Record> where it.size <= 20

test "the pending changes read back" (changes: List<(Bool, Few, Few)>) {
  var pending = Pending.empty()
  for (is_red, added, removed) in changes {
    pending.add(if is_red { "red" } else { "blue" }, Delta.new(added, removed))
  }

  if pending.encode() is some(payload) { expect decode(payload) == pending }
}

test "the area holds exactly one page" {
  var pending = Pending.empty()
  pending.add("a", adding(0, 4083))
  expect pending.encode()?.size == 4088
  pending.add("a", adding(4083, 1))
  expect pending.encode() is none
}

test "a record that keeps coming and going takes no more room" {
  var pending = Pending.empty()
  for _ in 0..5000 {
    pending.add("a", Delta.new([7], []))
    pending.add("a", Delta.new([], [7]))
  }

  expect pending.encode() == [1, 'a', 0, 1, 7]
}
