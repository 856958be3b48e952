fn expect_even_split<T: Item + Equal>(items: [T]) {
  parts = split(items)
  expect parts.flat_map(part => part.list()) == items.list()
  for part in parts {
    payload = T.encode(part)
    expect payload.size == size_of(part) and payload.size <= capacity
    expect T.decode(payload) == part.list()
    if parts.size > 1 { expect not is_thin(part) }
  }

  expect (parts.size <= 1) == (size_of(items) <= capacity)
}

type KeySize = Int where 1 <= it <= 1000

test "links are split into nodes that fit, and none is thin" (sizes: List<KeySize>) {
  expect_even_split(sizes.map(size => Link { first_key: List.filled(size, u8('k')), page: 7 }))
}

test "records are split into nodes that fit, and none is thin" {
  count = each(0, 1, 4079, 4080, 4088, 4089, 8176, 8177, 20_000)
  first = each(Record(0), 1 << 63)
  gap = each(Record(1), 1 << 40)
  expect_even_split(List.filled_by(count, i => first + Record(i) * gap))
}

test "records sort as their keys do" (a: Record, b: Record) {
  expect (a < b) == (a.key() < b.key())
}
