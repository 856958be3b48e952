// The rule for which form a list of records takes.
import ./packing { max_record_size }
import ./pages
import ./records { Record, includes, rises }

pub type Form = inline | page | tree

// How large a list is: its count of records, and the bytes that they take when packed.
pub data Extent { count: Size, bytes: Size } where count <= bytes <= count * max_record_size

pub spec fn Extent.measures(self, list: [Record]) -> Bool {
  @count == list.size and @bytes == packing.packed_after(0, list).size
}

// A list moves up when it outgrows a form, but only comes back down at half of that size.
const max_inline_count = 32
const back_to_inline_count = 16
const max_page_bytes = pages.capacity
pub const back_to_page_bytes = max_page_bytes / 2

// Returns the form for a list that has just changed to this extent. A new list starts as inline.
pub fn next_form(current: Form, extent: Extent) -> Form {
  // A list always fits in its form.
  claim if result is :inline { extent.count <= 32 and extent.bytes <= 320 }
  claim if result is :page { extent.bytes <= 4088 }

  // It never has a form that's far too large for it.
  claim if result is :page { extent.count > 16 }
  claim if result is :tree { extent.bytes > 2044 }

  // Within those limits it stays as it is.
  claim if current is :inline and extent.count <= 32 { result is :inline }
  claim if current is :page and extent.count > 16 and extent.bytes <= 4088 { result is :page }
  claim if current is :tree and extent.bytes > 2044 { result is :tree }

  // It only comes back inline at 16 records, and only gets a tree when it doesn't fit on a page.
  claim if result is :inline and current is not :inline { extent.count <= 16 }
  claim if result is :tree and current is not :tree { extent.bytes > 4088 }

  inline_limit = if current is :inline { max_inline_count } else { back_to_inline_count }
  page_limit = if current is :tree { back_to_page_bytes } else { max_page_bytes }
  if extent.count <= inline_limit {
    :inline
  } else if extent.bytes <= page_limit {
    :page
  } else {
    :tree
  }
}

// Adding or removing this many records could take a list from one extent to the other.
spec fn is_within(records: Int, a: Extent, b: Extent) -> Bool {
  -records <= a.count - b.count <= records and -10 * records <= a.bytes - b.bytes <= 10 * records
}

// This is what makes the next two lemmas about real lists. The lists have `kept` in common, so the
// rest of the first is removed, and the rest of the second is added.
pub proof fn changes_stay_within(
  first: [Record],
  kept: [Record],
  second: [Record],
  a: Extent,
  b: Extent,
) {
  require rises(first), rises(kept), rises(second), includes(first, kept), includes(second, kept)
  require a.measures(first), b.measures(second)

  claim is_within((first.size - kept.size) + (second.size - kept.size), a, b)

  packing.grows_by_ten_at_most(kept, first)
  packing.grows_by_ten_at_most(kept, second)
}

// However often one record is added and removed, only the first of those can change the form.
pub proof fn one_record_never_flips(earlier: Form, start: Extent, changed: Extent) {
  require is_within(1, start, changed)

  claim {
    settled = next_form(next_form(earlier, start), changed)
    next_form(settled, start) == settled and next_form(settled, changed) == settled
  }
}

// Once a list has left a form, it takes more than 16 records to bring it back.
pub proof fn has_slack(earlier: Form, moved_at: Extent, later: Extent) {
  require next_form(earlier, moved_at) != earlier, is_within(16, moved_at, later)

  claim next_form(next_form(earlier, moved_at), later) != earlier
}
