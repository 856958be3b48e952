// The packed form of a list of records: the gap from each one to the next, as a varint. The first
// gap is from 0. Records that are close together take one byte each, and none takes over ten.
import leb128
import ./records { Record, includes, rises }

pub const max_record_size = leb128.max_size

// The bytes of a list in rising order, when it follows `previous`.
pub spec fn packed_after(previous: Record, list: [Record]) -> List<u8> {
  decreases list.size

  first = list.first() else return []
  leb128.encoding(max(first - previous, 0)) + packed_after(first, list[1..])
}

// Returns how many bytes `record` takes after `previous`, which is 0 at the start of a list.
pub fn gap_size(previous: Record, record: Record) -> Int {
  claim record >= previous and result == leb128.encoding(record - previous).size

  max(1, Int((record - previous).bit_width()).ceil_div(7))
}

pub fn packed_size(list: [Record]) -> Int {
  claim result == packed_after(0, list).size

  var size = 0, previous: Record = 0
  for record in list {
    size += gap_size(previous, record)
    previous = record
  }

  size
}

// The list has to be in rising order.
pub fn pack(list: [Record]) -> List<u8> {
  claim result == packed_after(0, list)

  var bytes = List<u8>(), previous: Record = 0
  for record in list {
    leb128.put(edit bytes, record - previous)
    previous = record
  }

  bytes
}

// Returns none if the bytes aren't a packed list.
pub fn unpack(bytes: [u8]) -> List<Record>? {
  claim if result is some(list) { rises(list) }
  claim every whole: List<Record> {
    if rises(whole) and bytes == packed_after(0, whole) { result == whole }
  }

  var list = List<Record>(), previous: Record = 0, at = 0
  list.reserve(bytes.count(byte => byte < 0x80))  // Each gap ends with such a byte.
  while at < bytes.size {
    invariant 0 <= at <= bytes.size and previous == (list.last() else 0)

    // What has been read is the start of the list that was packed, and the bytes left are the rest.
    invariant every whole: List<Record> {
      if rises(whole) and bytes == packed_after(0, whole) {
        list.is_prefix_of(whole) and bytes[at..] == packed_after(previous, whole[list.size..])
      }
    }

    gap = try leb128.read(bytes, edit at)
    if gap == 0 and not list.is_empty() { return none }
    previous = try previous.checked_add(gap)
    list.push(previous)
  }

  list
}

// A list reads back as it was, and takes the bytes that were worked out for it.
pub proof fn reads_back(list: [Record]) {
  require rises(list)

  claim if pack(list) returns bytes { unpack(bytes) == list }
  claim if pack(list) returns bytes and packed_size(list) returns size { bytes.size == size }
}

// Adding records to a list, anywhere in it, adds from 0 to 10 bytes for each of them.
pub proof fn grows_by_ten_at_most(shorter: [Record], longer: [Record]) {
  require rises(shorter), rises(longer), includes(longer, shorter)

  claim {
    growth = packed_after(0, longer).size - packed_after(0, shorter).size
    0 <= growth <= 10 * (longer.size - shorter.size)
  }

  growth_after(0, shorter, 0, longer)
}

// The same, partway through the two lists. The longer one may be further along.
proof fn growth_after(behind: Record, shorter: [Record], ahead: Record, longer: [Record]) {
  require rises(shorter), rises(longer), includes(longer, shorter)
  require behind <= ahead, longer.size == 0 or ahead <= longer[0]
  decreases longer.size

  claim {
    growth = packed_after(ahead, longer).size - packed_after(behind, shorter).size
    lead = if behind == ahead { 0 } else { varint_size(ahead - behind) }
    -lead <= growth <= 10 * (longer.size - shorter.size)
  }

  if longer.first() is some(next) {
    sizes_of_gaps(behind, ahead, next)
    if shorter.first() == next {
      growth_after(next, shorter[1..], next, longer[1..])
    } else {
      growth_after(behind, shorter, next, longer[1..])
    }
  }
}

spec fn varint_size(number: Int) -> Int { leb128.encoding(max(number, 0)).size }

// A gap takes no less than its second part does, and no more than its two parts.
proof fn sizes_of_gaps(low: Record, middle: Record, high: Record) {
  require low <= middle <= high

  claim varint_size(high - middle) <= varint_size(high - low) <= 10
  claim varint_size(high - low) <= varint_size(middle - low) + varint_size(high - middle)

  prove varint_size(high - low) == gap_size(low, high)
  prove varint_size(high - middle) == gap_size(middle, high)
  prove varint_size(middle - low) == gap_size(low, middle)
}

// Appends a field whose size varies, after that size.
pub fn put_field(edit out: List<u8>, field: [u8]) {
  leb128.put(edit out, u64(field.size))
  out.extend(field)
}

// Returns how many bytes `put_field` writes for a field of this size.
pub fn field_size(size: Size) -> Int { gap_size(0, u64(size)) + size }

// Reads what `put_field` wrote at `at`, and moves `at` past it.
pub fn read_field(bytes: [u8], edit at: Int) -> [u8]? {
  size = try leb128.read(bytes, edit at)
  if size > u64(bytes.size - at) { return none }
  start = at
  at += Int(size)
  bytes[start..at]
}
