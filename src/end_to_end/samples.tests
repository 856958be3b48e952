// Indexes that the tests of damage, layouts, crashes and waiting start from.
import server/scenarios
import ../main { change, lines, with_index }

// Gives an empty index a list in each form and a free page. Its next drain changes the form of
// three lists, splits a leaf of a fourth and makes the file longer.
pub fn make_busy() {
  change("add grows -", lines(1, 32))
  change("add shrinks -", lines(1, 40))
  change("add fills -", lines(1, 4000))
  change("add gone -", lines(1, 40))
  change("add large -", lines(1, 8100))
  change("drain")
  change("remove gone -", lines(1, 40))
  change("drain")

  change("add grows 33")
  change("remove shrinks -", lines(5, 35))
  change("add fills -", lines(4001, 4100))
  change("add large -", lines(8101, 8200))
}

pub fn with_busy_index(scene: fn()) {
  with_index(() => {
    make_busy()
    scene()
  })
}

// Between them, these read every list of the busy index.
pub const searches: List<Text> = [
  "idx find grows shrinks",
  "idx find fills",
  "idx find large",
  "idx find grows --or fills large --not shrinks --before 4050 --reverse --limit 4030",
  "idx find large --not fills --not shrinks --count",
]

// Only four of these tags fit in a node, or in the pending area.
pub fn long_tag(number: Int) -> Text { number.zero_pad(2).pad_end(900, 'x') }

// Returns a batch that gives record 1 to these tags, or takes it off them.
pub fn long_tags_batch(sign: Str, first: Int, last: Int) -> Text {
  var text = ""
  for number in first..=last { text.add("{sign}1 {long_tag(number)}\n") }
  text
}

pub fn with_long_tags(count: Int, scene: fn()) {
  with_index(() => {
    change("batch", long_tags_batch("+", 1, count))
    change("drain")
    scene()
  })
}
