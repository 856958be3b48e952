type Payload = List<u8> where it.size <= capacity  // This is all that `seal` accepts.

test "a payload reads back from its page" (
  number: PageNumber,
  version: Version,
  kind: Kind,
  payload: Payload,
) {
  expect unseal(number, version, kind, seal(number, version, kind, payload)) == payload[..]
}

test "a payload may fill the page" {
  payload = List.filled(capacity, u8(7))
  expect unseal(3, 7, :packed, seal(3, 7, :packed, payload)) == payload[..]
}

test "a page in the wrong place, of the wrong kind, cut short or blank is refused" {
  page = seal(3, 7, :packed, "abc")
  expect unseal(4, 7, :packed, page) is none
  expect unseal(3, 7, :branch, page) is none
  expect unseal(3, 7, :packed, page[..page_size - 1]) is none
  expect unseal(0, 0, :header, List.filled(page_size, u8(0))) is none
}

test "a change to any byte of a page is noticed" {
  var page = seal(3, 7, :packed, "abc")
  for at in 0..page_size {
    page[at] ^= 1
    expect unseal(3, 7, :packed, page) is none
    page[at] ^= 1
  }
}

test "a page of another version is refused" {
  expect unseal(3, each(0, 6, 8), :packed, seal(3, 7, :packed, "abc")) is none
}
