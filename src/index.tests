import system { FakeDisk }
import ./orders { Order }
import ./records { Record }

with Fs, Disk, FileInfo, FileControl = FakeDisk.new()

fn add(tag: Tag, records: [Record]) {
  change("index", Map.of_pairs([(copy tag, Delta.new(copy records, []))]))
}

// Returns how many reads the search makes beyond those for a tag that's inline.
fn reads_of(query: Query, expected: [Record]) -> Int {
  start = Disk.read_at.calls.size
  _ = find("index", Query { groups: [["inline"]] })
  middle = Disk.read_at.calls.size
  expect find("index", query).records == expected.list()
  (Disk.read_at.calls.size - middle) - (middle - start)
}

fn extra_reads(wanted: [Tag], expected: [Record]) -> Int {
  reads_of(Query { groups: wanted.map(tag => [copy tag]) }, expected)
}

test "a search reads its shortest list, and only the leaves of the others that could match" {
  // The long tag comes both before and after the short one, by name and on the command line.
  long: Tag = each("a long", "z long")
  pager.create("index")
  add("inline", [7, 9, 39_000, 50_000])
  add("packed", List.filled_by(100, i => Record(39_950 + i)))
  add(long, List.filled_by(40_000, i => Record(i)))

  // The tree has a branch and ten leaves.
  expect extra_reads([long], List.filled_by(40_000, i => Record(i))) == 11
  expect extra_reads([long, "inline"], [7, 9, 39_000]) == 3
  expect extra_reads(["inline", long], [7, 9, 39_000]) == 3
  expect extra_reads([long, "packed"], List.filled_by(50, i => Record(39_950 + i))) == 3
  expect extra_reads([long, "unknown"], []) == 0
}

// Makes an index whose long tags have a branch and ten leaves, or five for "even". The 100 records
// of "spread" are all over them.
fn make_long_tags() {
  pager.create("index")
  add("inline", [7, 9, 39_000, 50_000])
  add("spread", List.filled_by(100, i => Record(400 * i)))
  add("even", List.filled_by(20_000, i => Record(2 * i)))
  add("long", List.filled_by(40_000, i => Record(i)))
  add("twin", List.filled_by(40_000, i => Record(i)))
}

test "a search skips what's outside its bounds, and stops soon after its limit" {
  make_long_tags()
  long = Query { groups: [["long"]] }
  expect reads_of(Query { ..long, limit: 2 }, [0, 1]) == 2
  expect reads_of(Query { ..long, after: 21_000, limit: 2 }, [21_001, 21_002]) == 2
  expect reads_of(Query { ..long, after: 21_000, before: 21_003 }, [21_001, 21_002]) == 2
  expect reads_of(Query { ..long, order: :falling, limit: 2 }, [39_999, 39_998]) == 2
  expect reads_of(Query { ..long, order: :falling, before: 21_000, limit: 1 }, [20_999]) == 2
  expect reads_of(Query { ..long, limit: 0 }, []) == 0
  expect reads_of(Query { ..long, after: 5, before: 5 }, []) == 0

  several = Query { groups: [["long"], ["twin", "long"]], excluded: ["even"], after: 21_000 }
  expect reads_of(Query { ..several, limit: 2 }, [21_001, 21_003]) == 8
  expect reads_of(Query { ..several, order: :falling, limit: 2 }, [39_999, 39_997]) == 8

  // The first round of candidates is in four of the ten leaves.
  expect reads_of(Query { groups: [["long"], ["spread"]], limit: 1 }, [0]) == 6
}

test "a rare tag only reads the leaves that could match of a long group or a long --not tag" {
  make_long_tags()
  expect reads_of(Query { groups: [["long", "twin"], ["inline"]] }, [7, 9, 39_000]) == 6
  expect reads_of(Query { groups: [["inline"]], excluded: ["long"] }, [50_000]) == 3
}

test "the lead skips what's in another group's gap, up to a record that's only pending" {
  make_long_tags()

  // This is longer than "long", and only has its last ten records.
  add("later", List.filled_by(50_000, i => Record(39_990 + i)))
  both = Query { groups: [["long"], ["later"]], limit: 2 }
  expect reads_of(both, [39_990, 39_991]) == 5

  add("later", [21_000])
  expect reads_of(both, [21_000, 39_990]) == 6
  expect reads_of(Query { ..both, order: :falling, before: 39_991 }, [39_990, 21_000]) == 5
}

// A run is inline, packed, or a tree whose leaves are dense or sparse.
type Color = red | green | blue | gray
type Offset = Int where 0 <= it <= 12

table Run | count: Int | gap: Record {
  one     | 1          | 1
  few     | 12         | 1000
  dozens  | 40         | 3
  dense   | 9000       | 1
  thirds  | 4500       | 3
  sparse  | 1100       | 1 << 53
}

// A run starts near the lowest record number, or else near the highest and falls from there.
data Place { run: Run, offset: Offset, is_high: Bool }

fn Place.records(self) -> List<Record> {
  List.filled_by(@run.count, i => {
    record = Record(@offset) + Record(i) * @run.gap
    if @is_high { Record.max_value() - record } else { record }
  })
}

type Step = add(Color, Place) | remove(Color, Place) | drain
type Steps = List<Step> where it.size <= 8
type Colors = List<Color> where 1 <= it.size <= 3
type Groups = List<Colors> where 1 <= it.size <= 3

// A bound is one of the records of a run.
data Bound { place: Place, position: u16 }

fn Bound.record(self) -> Record {
  records = @place.records()
  records[Int(@position) % records.size]
}

data Draft {
  groups: Groups,
  excluded: Colors?,
  after: Bound?,
  before: Bound?,
  order: Order,
  limit: u16?,
}

type Drafts = List<Draft> where 1 <= it.size <= 4

fn Color.tag(self) -> Tag { @name }

fn Draft.query(self) -> Query {
  Query {
    groups: @groups.map(group => group.map(color => color.tag())),
    excluded: (@excluded?.list() else []).map(color => color.tag()),
    after: @after.map(bound => bound.record()),
    before: @before.map(bound => bound.record()),
    order: @order,
    limit: @limit.map(count => u64(count)),
  }
}

// The slow, plain version of an index.
type Model { tagged: Map<Tag, Set<Record>> }

// Makes an index, in which each color starts with a run, and a model that has the same.
fn build(starts: [Place; 4], steps: [Step]) -> Model {
  pager.create("index")
  var model = Model { tagged: Map.of(Color.all, color => (color.tag(), Set<Record>())) }
  for step in List.filled_by(4, i => Step.add(Color.all[i], starts[i])) + steps {
    match step {
      :add(color, place) => {
        add(color.tag(), place.records())
        model.tagged[color.tag()].extend(place.records())
      }
      :remove(color, place) => {
        change("index", Map.of_pairs([(color.tag(), Delta.new([], place.records()))]))
        model.tagged[color.tag()] = model.tagged[color.tag()].difference(Set.of(place.records()))
      }
      :drain => drain("index")
    }
  }

  model
}

fn Model.find(self, query: Query) -> List<Record> {
  var all = Set<Record>()
  for tag in query.groups[0] { all.add_all(@tagged[tag]) }
  var found = all.keys().sorted().filter(record => {
    query.groups.all(group => group.any(tag => @tagged[tag].has(record)))
      and not query.excluded.any(tag => @tagged[tag].has(record))
  })

  if query.after is some(bound) { found.retain(record => record > bound) }
  if query.before is some(bound) { found.retain(record => record < bound) }
  if query.order is :falling { found.reverse() }
  if query.limit is some(count) { found.truncate(Int(count)) }
  found
}

test "any search agrees with plain sets" (starts: [Place; 4], steps: Steps, drafts: Drafts) {
  set_time_limit(120s)
  model = build(starts, steps)
  for draft in drafts {
    query = draft.query()
    records = model.find(query)
    (listed, counted) = (find("index", query), find("index", Query { ..query, only_counts: true }))
    expect listed.records == records and listed.count == u64(records.size)
    expect counted.records.is_empty() and counted.count == u64(records.size)
  }
}

// Asks for each page as a user would, until one is empty.
fn joined_pages(whole: Query, limit: u64) -> List<Record> {
  var query = Query { ..whole, limit }, joined = List<Record>()
  loop {
    page = find("index", query).records
    expect u64(page.size) <= limit
    last = page.last() else return joined
    joined.append(page)
    if query.order is :rising { query.after = last } else { query.before = last }
  }
}

type PageCount = Int where 1 <= it <= 12

test "the pages of any search join up into its whole answer" (
  starts: [Place; 4],
  steps: Steps,
  draft: Draft,
  page_count: PageCount,
) {
  set_time_limit(120s)
  model = build(starts, steps)
  for order in Order.all {
    query = Query { ..draft.query(), order, limit: none }
    whole = model.find(query)
    expect joined_pages(query, limit: u64(max(whole.size / page_count, 1))) == whole
    expect find("index", Query { ..query, only_counts: true }).count == u64(whole.size)
  }
}

// How many tags join a group's colors. These are on each side of where it needs bundles, and
// bundles of those.
table Width | count: Int {
  few       | 0
  dozens    | 62
  more      | 64
  hundreds  | 300
  thousands | 4100
}

// These tags sort among the colors, and their records are among the colors' too.
fn minor_tag(number: Int) -> Tag { "{["a", "c", "grb", "h"][number % 4]}{number}" }

fn minor_records(number: Int) -> List<Record> {
  [Record(3 * number), Record.max_value() - Record(2 * number)]
}

fn minor_changes() -> Map<Tag, Delta> {
  Map.of_pairs(List.filled_by(4200, n => (minor_tag(n), Delta.new(minor_records(n), []))))
}

// Adds minor tags to a group. The model gets a single tag that has all of their records.
fn Model.widen(edit self, edit wide: List<Tag>, edit narrow: List<Tag>, first: Int, width: Width) {
  var records = Set<Record>()
  for number in first..first + width.count {
    wide.push(minor_tag(number))
    records.extend(minor_records(number))
  }

  narrow.push("from {first}")
  @tagged["from {first}"] = records
}

test "a search with any number of tags agrees with plain sets" (
  starts: [Place; 4],
  steps: Steps,
  draft: Draft,
  widths: [Width; 4],
) {
  set_time_limit(120s)
  pager.create("index")
  change("index", minor_changes())
  var model = build(starts, steps), wide = draft.query(), narrow = draft.query()
  for at in 0..wide.groups.size {
    model.widen(edit wide.groups[at], edit narrow.groups[at], first: 20 * at, width: widths[at])
  }

  model.widen(edit wide.excluded, edit narrow.excluded, first: 90, width: widths[3])
  records = model.find(narrow)
  expect find("index", wide).records == records
  expect find("index", Query { ..wide, only_counts: true }).count == u64(records.size)
}

test "many tags don't make a search read more of its long lists" {
  make_long_tags()
  unused = List.filled_by(each(70, 4200), minor_tag)
  long: List<Tag> = unused + ["long"]
  base = reads_of(Query { groups: [unused + ["inline"]] }, [7, 9, 39_000, 50_000])
  expect reads_of(Query { groups: [long], after: 21_000, limit: 2 }, [21_001, 21_002]) == base + 2
  expect reads_of(Query { groups: [long], order: :falling, limit: 1 }, [39_999]) == base + 2
  expect reads_of(Query { groups: [long, ["inline"]] }, [7, 9, 39_000]) == base + 3
  expect reads_of(Query { groups: [["inline"]], excluded: long }, [50_000]) == base + 3
}
