fn rising(numbers: [Record]) -> List<Record> { Set.of(numbers).keys().sorted() }

test "a list is packed as its gaps" {
  expect pack([]) == []
  expect pack([0, 1, 5, 305]) == [0, 1, 4, 0xac, 0x02]
}

test "a packed list reads back, and has the size that was worked out" (numbers: List<Record>) {
  list = rising(numbers)
  expect unpack(pack(list)) == list
  expect pack(list).size == packed_size(list)
}

test "the size is right on each side of every power of two" {
  power = Record(1) << each(0..64)
  for list in [[power - 1], [power], [Record.max_value()]] {
    expect pack(list).size == packed_size(list)
  }
}

// The slack between a list's forms relies on this.
test "one more record takes from 0 to 10 more bytes" (numbers: List<Record>, extra: Record) {
  growth = packed_size(rising(numbers + [extra])) - packed_size(rising(numbers))
  expect 0 <= growth <= 10
}

test "a repeat, a gap that's cut short and a number past 64 bits are refused" {
  expect unpack([5, 0]) is none
  expect unpack([5, 0x80]) is none
  expect unpack(pack([Record.max_value()]) + [1]) is none
}

test "a field reads back, unless it's cut short" (field: List<u8>) {
  var bytes = List<u8>(), at = 0
  put_field(edit bytes, field)
  expect bytes.size == field_size(field.size)
  expect read_field(bytes, edit at) == field[..] and at == bytes.size
  at = 0
  expect read_field(bytes[..bytes.size - 1], edit at) is none
}
