// Works through a search a stretch at a time. The group with the fewest records leads, and the
// others are only asked about its records. Until the end, those are images in the search's order.
part search_specs

import ./cursors { Cursor, Group, Subject, reads_agree }
import ./directory { Entry }
import ./lists { Stored }
import ./orders { Order }
import ./pager { Pager }
import ./pending { Pending }
import ./queries { Query }
import ./records { Record, Span, includes, rises }
import ./tags { Tag, in_order }

// A match has to be in the group, or else has not to be.
data Filter { group: Group, is_wanted: Bool }

pub data Answer {
  count: u64 = 0,
  records: List<Record> = [],
  matches: ProofOnly<List<Record>> = proof_only([]),  // What's printed, or else counted.
}

// A search that only counts keeps no records.
pub spec fn Answer.is_tallied(self, only_counts: Bool) -> Bool {
  @count == @matches.size and if only_counts { @records.is_empty() } else { @records == @matches }
}

type Search {
  lead: Group,
  filters: List<Filter>,
  limit: u64,
  only_counts: Bool,
  found: Answer = Answer {},
  tried_count: u64 = 0,  // This is how many of the lead's records it has put to the filters.
}

// The subject has just those tags whose lists hold it, once the pending changes are counted.
pub spec fn tags_agree(subject: Subject, waiting: Pending, entries: [Entry]) -> Bool {
  every entry in entries {
    subject.tags.has(entry.tag)
      == waiting.leaves_tagged(entry.tag, subject.record, subject.holders.has(entry.list))
  }
}

// Returns the matches in the query's order. Each of its tags has to have an entry.
pub fn run(file: Pager, waiting: Pending, entries: [Entry], query: Query) -> Answer {
  claim if succeeds { result.is_tallied(query.only_counts) }
  claim every subject: Subject {
    if succeeds
        and subject.order == query.order
        and reads_agree(subject)
        and tags_agree(subject, waiting, entries) {
      query.is_answered_by(result.matches, subject.record, subject.tags)
    }
  }

  lists = Map.of(entries, entry => (entry.tag, entry.list))
  var search = plan(waiting, lists, query)
  search.scan(file, query.order.image_of_span(query.span()))
  from_images(search.found, query.order)
}

fn from_images(take found: Answer, order: Order) -> Answer {
  claim every only_counts: Bool {
    if (old found).is_tallied(only_counts) { result.is_tallied(only_counts) }
  }

  claim result.matches == (old found).matches.map(image => order.image(image))

  for edit image in found.records { image = order.image(image) }
  found.matches = proof_only(found.matches.map(image => order.image(image)))
  found
}

// Finds the matches in the span, up to the limit.
fn Search.scan(edit self, file: Pager, span: Span) {
  claim @only_counts == old @only_counts and @limit == old @limit
  claim if succeeds and (old self).is_tallied() { @is_tallied() }
  claim every subject: Subject {
    if succeeds
        and reads_agree(subject)
        and (old self).agrees(subject)
        and (old self).is_tallied()
        and (old @found).count == 0 {
      @has_found(subject, span.has(subject.image()) and (old self).accepts(subject))
    }
  }

  var start = span.low
  while start <= span.high and @room() > 0 {
    invariant span.low <= start and if (old self).is_tallied() { @is_tallied() }
    invariant every subject: Subject {
      if reads_agree(subject)
          and (old self).agrees(subject)
          and (old self).is_tallied()
          and (old @found).count == 0 {
        @agrees(subject)
          and @accepts(subject) == (old self).accepts(subject)
          and (every image in @found.matches { image < start })
          and @has_found(
            subject,
            span.has(subject.image()) and subject.image() < start and @accepts(subject),
          )
      }
    }

    end = min(@lead.move_to(file, start).high, span.high)
    @add_matches(file, @lead.records_in(Span { low: start, high: end }), is_last: end == span.high)
    if end == span.high { return }
    start = @skip_gaps(end + 1)
  }
}

// Returns how many more matches are wanted.
fn Search.room(self) -> u64 { @limit - @found.count }

// Returns how many candidates go to the filters in the next round. Each may cost a leaf of every
// other list, so a round has few more than there's room for. But each round goes through all of the
// tags, so they grow if the search turns out to be long.
fn Search.round_size(self) -> u64 { max(@room(), 32 + @tried_count / 8) }

// Returns where the lead should go on from. Nothing can match where a wanted group has no records.
fn Search.skip_gaps(self, start: Record) -> Record {
  claim every subject: Subject {
    if all_agree(@filters, subject) {
      result >= start and not (start <= subject.image() < result and passes(@filters, subject))
    }
  }

  var next = start
  for filter in @filters {
    if filter.is_wanted { next = filter.group.end_of_gap(next) }
  }

  next
}

// The shorter groups go first, so that the longer ones are asked about fewer records.
fn plan(waiting: Pending, lists: Map<Tag, Stored>, query: Query) -> Search {
  claim result.is_tallied() and result.found.count == 0
  claim result.only_counts == query.only_counts
    and result.limit == (query.limit else u64.max_value())
  claim every subject: Subject {
    if subject.order == query.order and lists_agree(subject, waiting, lists) {
      result.agrees(subject) and result.accepts(subject) == query.accepts(subject.tags)
    }
  }

  var filters = List<Filter>()
  groups = Set.of(query.groups).keys()
  for done, wanted in groups {
    invariant every filter in filters { filter.is_wanted }
    invariant every subject: Subject {
      if subject.order == query.order and lists_agree(subject, waiting, lists) {
        all_agree(filters, subject)
          and passes(filters, subject) == every group in groups[..done] {
            any tag in group { subject.tags.has(tag) }
          }
      }
    }

    filters.push(Filter { group: group_of(waiting, lists, wanted, query.order), is_wanted: true })
  }

  filters.sort_by(filter => filter.group.stored_count())
  lead = filters.remove(0).group
  if not query.excluded.is_empty() {
    group = group_of(waiting, lists, query.excluded, query.order)
    filters.push(Filter { group, is_wanted: false })
  }

  Search { lead, filters, limit: query.limit else u64.max_value(), only_counts: query.only_counts }
}

fn group_of(waiting: Pending, lists: Map<Tag, Stored>, wanted: [Tag], order: Order) -> Group {
  claim every subject: Subject {
    if subject.order == order and lists_agree(subject, waiting, lists) {
      result.agrees(subject) and result.has(subject) == any tag in wanted { subject.tags.has(tag) }
    }
  }

  var members = List<Cursor>()
  distinct_tags = in_order(wanted)
  for done, tag in distinct_tags {
    invariant every subject: Subject {
      if subject.order == order and lists_agree(subject, waiting, lists) {
        members.size == done and every k in 0..done {
          members[k].agrees(subject)
            and members[k].has(subject) == subject.tags.has(distinct_tags[k])
        }
      }
    }

    members.push(Cursor(lists[tag], waiting.delta_of(tag), order))
  }

  Group(members, order)
}

// Adds the candidates that match, up to the limit. `is_last` says that no more will follow.
fn Search.add_matches(edit self, file: Pager, candidates: [Record], is_last: Bool) {
  claim if succeeds and (old self).is_tallied() { @is_tallied() }
  claim every subject: Subject {
    if succeeds and reads_agree(subject) { @has_tried(old self, candidates, subject) }
  }

  var done = 0
  while done < candidates.size and @room() > 0 {
    invariant 0 <= done <= candidates.size and if (old self).is_tallied() { @is_tallied() }
    invariant every subject: Subject {
      if reads_agree(subject) and rises(candidates) {
        @has_tried(old self, candidates[..done], subject)
      }
    }

    round = first_of(candidates[done..], @round_size())
    done += round.size
    @tried_count += u64(round.size)
    @accept(narrow(edit @filters, file, round, is_last: is_last and done == candidates.size))
  }
}

fn Search.accept(edit self, matches: [Record]) {
  wanted = first_of(matches, @room())
  @found.count += u64(wanted.size)
  if not @only_counts { @found.records.extend(wanted) }
  @found.matches = proof_only(@found.matches + wanted)
}

fn first_of(list: [Record], count: u64) -> [Record] { list[..Int(min(count, u64(list.size)))] }

// Returns the candidates that pass every filter.
fn narrow(
  edit filters: [Filter],
  file: Pager,
  candidates: [Record],
  is_last: Bool,
) -> List<Record> {
  claim every subject: Subject {
    if succeeds and reads_agree(subject) and all_agree(old filters, subject) and rises(candidates) {
      follow(filters, old filters, subject)
        and rises(result)
        and includes(candidates, result)
        and result.has(subject.image())
          == (candidates.has(subject.image()) and passes(filters, subject))
    }
  }

  var kept = copy candidates
  for at, edit filter in filters {
    invariant every subject: Subject {
      if reads_agree(subject) {
        every k in 0..filters.size { filters[k].group.follows((old filters)[k].group, subject) }
      }
    }

    invariant every subject: Subject {
      if reads_agree(subject) and all_agree(old filters, subject) and rises(candidates) {
        rises(kept)
          and includes(candidates, kept)
          and kept.has(subject.image())
            == (candidates.has(subject.image()) and passes((old filters)[..at], subject))
      }
    }

    if kept.is_empty() { break }
    kept = filter.group.select(file, kept, in_group: filter.is_wanted)

    // A search of many tags is quicker if the next group can use this one's memory.
    if is_last { filter.group.drop_leaves() }
  }

  kept
}
