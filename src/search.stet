// Works through a search a stretch at a time. The group with the fewest records leads, and the
// others are only asked about its records. Until the end, those are images in the search's order.
import ./cursors { Cursor, Group }
import ./directory { Entry }
import ./orders { Order }
import ./pager { Pager }
import ./pending { Pending }
import ./queries { Query }
import ./records { Record, Span }
import ./tags { Tag, in_order }

// A match has to be in the group, or else has not to be.
data Filter { group: Group, is_wanted: Bool }

// A search that only counts keeps no records.
pub data Answer { count: u64 = 0, records: List<Record> = [] }

type Search {
  lead: Group,
  filters: List<Filter>,
  limit: u64,
  only_counts: Bool,
  found: Answer = Answer {},
}

// Near its limit, a search still tries this many candidates at once, in case few of them match.
const min_batch_size = 32

// Returns the matches in the query's order. The entries have to be those of its tags, in order.
pub fn run(file: Pager, waiting: Pending, entries: [Entry], query: Query) -> Answer {
  var search = plan(waiting, entries, query), rest = query.order.image_of_span(query.span())
  while rest.low <= rest.high and search.room() > 0 {
    end = min(search.lead.move_to(file, rest.low).high, rest.high)
    search.add_matches(
      file,
      search.lead.records_in(Span { low: rest.low, high: end }),
      is_last: end == rest.high,
    )
    rest.low = search.skip_gaps(end.checked_add(1) else break)
  }

  for edit image in search.found.records { image = query.order.image(image) }
  search.found
}

// Returns how many more matches are wanted.
fn Search.room(self) -> u64 { @limit - @found.count }

// Returns where the lead should go on from. Nothing can match where a wanted group has no records.
fn Search.skip_gaps(self, start: Record) -> Record {
  var next = start
  for filter in @filters {
    if filter.is_wanted { next = filter.group.end_of_gap(next) }
  }

  next
}

fn plan(waiting: Pending, entries: [Entry], query: Query) -> Search {
  var filters = Set.of(query.groups)
    .keys()
    .map(group => Filter { group: group_of(waiting, entries, group, query.order), is_wanted: true })

  filters.sort_by(filter => filter.group.stored_count())
  lead = filters.remove(0).group
  if not query.excluded.is_empty() {
    filters.push(Filter {
      group: group_of(waiting, entries, query.excluded, query.order),
      is_wanted: false,
    })
  }

  Search { lead, filters, limit: query.limit else u64.max_value(), only_counts: query.only_counts }
}

fn group_of(waiting: Pending, entries: [Entry], wanted: [Tag], order: Order) -> Group {
  Group(
    in_order(wanted)
      .map(tag => Cursor(directory.entry_in(entries, tag).list, waiting.delta_of(tag), order))
  )
}

// Each candidate may cost a leaf of every other list, so it tries few more than it has room for.
fn Search.add_matches(edit self, file: Pager, candidates: [Record], is_last: Bool) {
  var done = 0
  while done < candidates.size and @room() > 0 {
    batch = first_of(candidates[done..], max(@room(), min_batch_size))
    done += batch.size
    matches = @narrow(file, batch, is_last: is_last and done == candidates.size)
    wanted = first_of(matches, @room())
    @found.count += u64(wanted.size)
    if not @only_counts { @found.records.extend(wanted) }
  }
}

fn first_of(list: [Record], count: u64) -> [Record] { list[..Int(min(count, u64(list.size)))] }

// Returns the candidates that pass every filter.
fn Search.narrow(edit self, file: Pager, candidates: [Record], is_last: Bool) -> List<Record> {
  var kept = copy candidates
  for edit filter in @filters {
    if kept.is_empty() { break }
    kept = filter.group.select(file, kept, in_group: filter.is_wanted)

    // A search of many tags is quicker if the next group can use this one's memory.
    if is_last { filter.group.drop_leaves() }
  }

  kept
}
