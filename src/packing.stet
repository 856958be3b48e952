// The packed form of a list of records: the gap from each one to the next, as a varint. The first
// gap is from 0. Records that are close together take one byte each, and none takes over ten.
import leb128
import ./records { Record, rises }

pub const max_record_size = leb128.max_size

// Returns how many bytes `record` takes after `previous`, which is 0 at the start of a list.
pub fn gap_size(previous: Record, record: Record) -> Int {
  max(1, Int((record - previous).bit_width()).ceil_div(7))
}

pub fn packed_size(list: [Record]) -> Int {
  var size = 0, previous: Record = 0
  for record in list {
    size += gap_size(previous, record)
    previous = record
  }

  size
}

// The list has to be in rising order.
pub fn pack(list: [Record]) -> List<u8> {
  var bytes = List<u8>(), previous: Record = 0
  for record in list {
    leb128.put(edit bytes, record - previous)
    previous = record
  }

  bytes
}

// Returns none if the bytes aren't a packed list.
pub fn unpack(bytes: [u8]) -> List<Record>? {
  claim if result is some(list) { rises(list) }

  var list = List<Record>(), previous: Record = 0, at = 0
  while at < bytes.size {
    invariant rises(list) and every done in list { done <= previous }

    gap = try leb128.read(bytes, edit at)
    if gap == 0 and not list.is_empty() { return none }
    previous = try previous.checked_add(gap)
    list.push(previous)
  }

  list
}

// Appends a field whose size varies, after that size.
pub fn put_field(edit out: List<u8>, field: [u8]) {
  leb128.put(edit out, u64(field.size))
  out.extend(field)
}

// Returns how many bytes `put_field` writes for a field of this size.
pub fn field_size(size: Size) -> Int { gap_size(0, u64(size)) + size }

// Reads what `put_field` wrote at `at`, and moves `at` past it.
pub fn read_field(bytes: [u8], edit at: Int) -> [u8]? {
  size = try leb128.read(bytes, edit at)
  if size > u64(bytes.size - at) { return none }
  start = at
  at += Int(size)
  bytes[start..at]
}
