// Works through a search a stretch at a time. The group with the fewest records leads, and the
// others are only asked about its records.
import ./cursors { Cursor, Group }
import ./directory { Entry }
import ./pager { Pager }
import ./pending { Pending }
import ./queries { Query }
import ./records { Record }
import ./tags { Tag, in_order }

// A match has to be in the group, or else has not to be.
data Filter { group: Group, is_wanted: Bool }

type Search { lead: Group, filters: List<Filter>, found: List<Record> = [] }

// Returns the matches in rising order. The entries have to be those of the query's tags, in order.
pub fn run(file: Pager, waiting: Pending, entries: [Entry], query: Query) -> List<Record> {
  var search = plan(waiting, entries, query), start: Record = 0
  loop {
    span = search.lead.move_to(file, start)
    search.add_matches(file, search.lead.records_in(span))
    start = span.high.checked_add(1) else return search.found
  }
}

fn plan(waiting: Pending, entries: [Entry], query: Query) -> Search {
  var filters = Set.of(query.groups)
    .keys()
    .map(group => Filter { group: group_of(waiting, entries, group), is_wanted: true })

  filters.sort_by(filter => filter.group.stored_count())
  lead = filters.remove(0).group
  if not query.excluded.is_empty() {
    filters.push(Filter { group: group_of(waiting, entries, query.excluded), is_wanted: false })
  }

  Search { lead, filters }
}

fn group_of(waiting: Pending, entries: [Entry], wanted: [Tag]) -> Group {
  Group(
    in_order(wanted)
      .map(tag => Cursor(directory.entry_in(entries, tag).list, waiting.delta_of(tag)))
  )
}

fn Search.add_matches(edit self, file: Pager, take candidates: List<Record>) {
  for edit filter in @filters {
    candidates = filter.group.select(file, candidates, in_group: filter.is_wanted)
  }

  @found.append(candidates)
}
