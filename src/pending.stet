// The pending area: changes that are saved but not yet in place. It's a single page, so a small
// change only writes that one and the header, and a search only reads one more.
import ./deltas { Delta }
import ./packing
import ./pager { Pager, pending_page }
import ./pages
import ./records { Record }
import ./tags { Tag }

pub type Pending { pub readonly deltas: Map<Tag, Delta> = Map() }

pub fn Pending.empty() -> Pending { Pending {} }

pub fn Pending.delta_of(self, tag: Tag) -> Delta {
  claim every record: Record, was_tagged: Bool {
    result.leaves_tagged(record, was_tagged) == @leaves_tagged(tag, record, was_tagged)
  }

  @deltas.get(tag) else Delta.new([], [])
}

pub spec fn Pending.leaves_tagged(self, tag: Tag, record: Record, was_tagged: Bool) -> Bool {
  if @deltas.get(tag) is some(delta) { delta.leaves_tagged(record, was_tagged) } else { was_tagged }
}

// Adds changes that come after those that are waiting.
pub fn Pending.add(edit self, tag: Tag, take later: Delta) {
  claim every record: Record, was_tagged: Bool {
    @leaves_tagged(tag, record, was_tagged)
      == (old later).leaves_tagged(record, (old self).leaves_tagged(tag, record, was_tagged))
  }

  claim every other: Tag {
    other == tag or @deltas.get(other) == (old @deltas).get(other)
  }

  if later.added.is_empty() and later.removed.is_empty() { return }
  @deltas[tag] = if @deltas.get(tag) is some(earlier) { earlier.followed_by(later) } else { later }
}

// Adds the changes to several tags.
pub fn Pending.add_all(edit self, take changes: Map<Tag, Delta>) {
  claim every tag: Tag, record: Record, was_tagged: Bool {
    before = (old self).leaves_tagged(tag, record, was_tagged)
    @leaves_tagged(tag, record, was_tagged)
      == if (old changes).get(tag) is some(later) {
        later.leaves_tagged(record, before)
      } else {
        before
      }
  }

  spec var done = 0
  for changed, delta in take changes {
    invariant every tag: Tag, record: Record, was_tagged: Bool {
      before = (old self).leaves_tagged(tag, record, was_tagged)
      @leaves_tagged(tag, record, was_tagged)
        == if (old changes).entry_list()[..done].any(entry => entry.key == tag)
            and (old changes).get(tag) is some(later) {
              later.leaves_tagged(record, before)
            } else {
              before
            }
    }

    @add(changed, delta)
    spec done += 1
  }
}

pub fn load(file: Pager) -> Pending { file.load(pending_page, :pending, decode) }

// Returns false, and writes nothing, if the changes don't fit.
pub fn Pending.save(self, edit file: Pager) -> Bool {
  payload = @encode() else return false
  file.write(pending_page, :pending, payload)
  true
}

pub fn clear(edit file: Pager) { file.write(pending_page, :pending, []) }

// Returns none if the changes don't fit.
fn Pending.encode(self) -> List<u8>? {
  claim if result is some(payload) { payload.size <= 4088 }

  var out = List<u8>()
  for tag, delta in @deltas {
    packing.put_field(edit out, tag)
    packing.put_field(edit out, packing.pack(delta.added))
    packing.put_field(edit out, packing.pack(delta.removed))
    if out.size > pages.capacity { return none }
  }

  out
}

fn decode(payload: [u8]) -> Pending? {
  var pending = Pending {}, at = 0
  while at < payload.size {
    tag = try tags.parse(try packing.read_field(payload, edit at))
    added = try packing.unpack(try packing.read_field(payload, edit at))
    removed = try packing.unpack(try packing.read_field(payload, edit at))
    pending.deltas[tag] = Delta.new(added, removed)
  }

  pending
}
