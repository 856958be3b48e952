import system { FakeDisk }

with Fs, Disk, FileInfo, FileControl = FakeDisk.new()

fn add(tag: Tag, records: [Record]) {
  change("index", Map.of_pairs([(copy tag, Delta.new(copy records, []))]))
}

// Returns how many reads the search makes beyond those for a tag that's inline.
fn extra_reads(wanted: [Tag], expected: [Record]) -> Int {
  start = Disk.read_at.calls.size
  _ = find("index", Query { groups: [["inline"]] })
  middle = Disk.read_at.calls.size
  expect find("index", Query { groups: wanted.map(tag => [copy tag]) }) == expected.list()
  (Disk.read_at.calls.size - middle) - (middle - start)
}

test "a search reads its shortest list, and only the leaves of the others that could match" {
  // The long tag comes both before and after the short one, by name and on the command line.
  long: Tag = each("a long", "z long")
  pager.create("index")
  add("inline", [7, 9, 39_000, 50_000])
  add("packed", List.filled_by(100, i => Record(39_950 + i)))
  add(long, List.filled_by(40_000, i => Record(i)))

  // The tree has a branch and ten leaves.
  expect extra_reads([long], List.filled_by(40_000, i => Record(i))) == 11
  expect extra_reads([long, "inline"], [7, 9, 39_000]) == 3
  expect extra_reads(["inline", long], [7, 9, 39_000]) == 3
  expect extra_reads([long, "packed"], List.filled_by(50, i => Record(39_950 + i))) == 3
  expect extra_reads([long, "unknown"], []) == 0
}

// These are drawn. A run is empty, inline, packed, or a tree whose leaves are dense or sparse.
type Color = red | green | blue | gray
type Offset = Int where 0 <= it <= 12

table Run | count: Int | gap: Record {
  one     | 1          | 1
  few     | 12         | 1000
  dozens  | 40         | 3
  dense   | 9000       | 1
  thirds  | 4500       | 3
  sparse  | 1100       | 1 << 53
}

// A run starts near the lowest record number, or else near the highest and falls from there.
data Place { run: Run, offset: Offset, is_high: Bool }

fn Place.records(self) -> List<Record> {
  List.filled_by(@run.count, i => {
    record = Record(@offset) + Record(i) * @run.gap
    if @is_high { Record.max_value() - record } else { record }
  })
}

type Step = add(Color, Place) | remove(Color, Place) | drain
type Steps = List<Step> where it.size <= 8
type Colors = List<Color> where 1 <= it.size <= 3
type Groups = List<Colors> where 1 <= it.size <= 3

data Draft { groups: Groups, excluded: Colors? }
type Drafts = List<Draft> where 1 <= it.size <= 4

fn Color.tag(self) -> Tag { @name }

fn Draft.query(self) -> Query {
  Query {
    groups: @groups.map(group => group.map(color => color.tag())),
    excluded: (@excluded?.list() else []).map(color => color.tag()),
  }
}

// The slow, plain version of an index.
type Model { tagged: Map<Tag, Set<Record>> }

// Makes an index, in which each color starts with a run, and a model that has the same.
fn build(starts: [Place; 4], steps: [Step]) -> Model {
  pager.create("index")
  var model = Model { tagged: Map.of(Color.all, color => (color.tag(), Set<Record>())) }
  for step in List.filled_by(4, i => Step.add(Color.all[i], starts[i])) + steps {
    match step {
      :add(color, place) => {
        add(color.tag(), place.records())
        model.tagged[color.tag()].extend(place.records())
      }
      :remove(color, place) => {
        change("index", Map.of_pairs([(color.tag(), Delta.new([], place.records()))]))
        model.tagged[color.tag()] = model.tagged[color.tag()].difference(Set.of(place.records()))
      }
      :drain => drain("index")
    }
  }

  model
}

fn Model.find(self, query: Query) -> List<Record> {
  var all = Set<Record>()
  for tag in query.groups[0] { all.add_all(@tagged[tag]) }
  all.keys().sorted().filter(record => {
    query.groups.all(group => group.any(tag => @tagged[tag].has(record)))
      and not query.excluded.any(tag => @tagged[tag].has(record))
  })
}

test "any search agrees with plain sets" (starts: [Place; 4], steps: Steps, drafts: Drafts) {
  set_time_limit(120s)
  model = build(starts, steps)
  for draft in drafts {
    expect find("index", draft.query()) == model.find(draft.query())
  }
}
