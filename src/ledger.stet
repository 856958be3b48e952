// The ledger says which version each page has, so that an older copy of one can't pass for it.
//
// It's a tree of slots whose top is in the header. A slot at level 0 is about one page, and a slot
// above that is about the ledger's page that holds the slots below it. The ledger doesn't list its
// own pages at level 0, nor the header and the pending page. A page that has no slot has version 0.
part of pager

// With this many, a node fits in the header too.
const slots_per_node = 500

data Slot { page: PageNumber = header_page, version: Version = 0 }
data Ledger { top_level: Level = 0, top: List<Slot> = [] }

// Four levels cover every page number.
type Level = u8 where it <= 3

fn Slot.is_unused(self) -> Bool { @page == header_page }

// Returns how many pages a slot at this level covers.
fn span_of(level: Level) -> Int { slots_per_node.pow(Int(level)) }

// Returns which slot covers the page, in its node at this level.
fn position_of(number: PageNumber, level: Level) -> Int {
  Int(number) / span_of(level) % slots_per_node
}

fn Ledger.covers(self, number: PageNumber) -> Bool {
  Int(number) < slots_per_node * span_of(@top_level)
}

fn encode_slots(slots: [Slot]) -> List<u8> {
  var out = List<u8>()
  for slot in slots {
    out.put_le32(slot.page)
    out.put_le32(slot.version)
  }

  out
}

fn slot_at(payload: [u8], position: Int) -> Slot {
  Slot {
    page: payload.le32(8 * position) else header_page,
    version: payload.le32(8 * position + 4) else 0,
  }
}

fn decode_slots(payload: [u8]) -> List<Slot> {
  List.filled_by(payload.size / 8, position => slot_at(payload, position))
}

fn Ledger.encode(self) -> List<u8> { [@top_level] + encode_slots(@top) }

fn decode_ledger(bytes: [u8]) -> Ledger? {
  top_level = bytes.first() else return Ledger {}
  Ledger { top_level: try Level.of(top_level), top: decode_slots(bytes[1..]) }
}

// Returns the version that the last commit left the page with.
fn Pager.saved_version(self, number: PageNumber) -> Version {
  ledger = @saved_header.ledger
  if not ledger.covers(number) { return 0 }

  var slot = ledger.top.get(position_of(number, ledger.top_level)) else Slot {}
  for level in reverse 0..ledger.top_level {
    if slot.is_unused() { break }
    slot = @load_version(
      slot.page,
      slot.version,
      :ledger,
      node => slot_at(node, position_of(number, level)),
    )
  }

  slot.version
}

fn Pager.slots_below(self, slot: Slot) -> List<Slot> {
  if slot.is_unused() {
    []
  } else {
    @load_version(slot.page, slot.version, :ledger, decode_slots)
  }
}

// Writes the node below a slot, and returns the slot that replaces it. A node never moves.
fn Pager.write_node(edit self, slot: Slot, below: [Slot]) -> Slot {
  page = if slot.is_unused() { @grow() } else { slot.page }
  @write(page, :ledger, encode_slots(below))
  Slot { page, version: @new_version() }
}

// Notes that these pages have the new version. They have to be in order.
fn Pager.update_ledger(edit self, written: [PageNumber]) {
  last = written.last() else return
  var ledger = @header.ledger
  while not ledger.covers(last) {
    ledger = Ledger { top_level: ledger.top_level + 1, top: [@write_node(Slot {}, ledger.top)] }
  }

  @update_slots(edit ledger.top, ledger.top_level, written)
  @header.ledger = ledger
}

fn Pager.update_slots(edit self, edit slots: List<Slot>, level: Level, written: [PageNumber]) {
  for run in written.chunks_by(number => position_of(number, level)) {
    position = position_of(run[0], level)
    slots.grow_to(position + 1, Slot {})
    if level == 0 {
      slots[position] = Slot { page: run[0], version: @new_version() }
    } else {
      var below = @slots_below(slots[position])
      @update_slots(edit below, level - 1, run)
      slots[position] = @write_node(slots[position], below)
    }
  }
}

// Returns the ledger's own pages, and checks each of them.
pub fn Pager.ledger_pages(self) -> List<PageNumber> {
  var found = List<PageNumber>(), slots = @header.ledger.top
  for _ in 0..@header.ledger.top_level {
    found.append(slots.filter(slot => not slot.is_unused()).map(slot => slot.page))
    slots = slots.flat_map(slot => @slots_below(slot))
  }

  found
}
