// What a search asks for, and how that's written on the command line.
import cli { AnyText }
import ./input { tag_of }
import ./orders { Order }
import ./records { Record, Span, no_numbers }
import ./tags { Tag }

pub type Term =
  | plain(Text)           // start a group, as in: cat --or dog 2025 --not hidden
  | group(AnyText)        // the same, for a tag that may start with a dash
  | alternative(AnyText)  // add to a group, directly after one of its tags
  | without(AnyText)      // leave out the records that have this tag
  | after(Text)           // keep only records above N, such as the last of a page
  | before(Text)          // keep only records below N, such as the last of a reversed page
  | reverse               // print in falling order
  | limit(Text)           // print only the first N records, as a page
  | count                 // print only how many records would have been printed

pub Term is cli.Cli {
  plain as "TAG",
  group as "--and TAG",
  alternative as "--or TAG",
  without as "--not TAG",
  after as "--after N",
  before as "--before N",
  reverse as "--reverse",
  limit as "--limit N",
  count as "--count"
}

pub data Query {
  groups: List<List<Tag>>,
  excluded: List<Tag> = [],
  after: Record? = none,
  before: Record? = none,
  order: Order = :rising,
  limit: u64? = none,
  only_counts: Bool = false,
}

pub spec fn Query.names(self, tag: Tag) -> Bool {
  @excluded.has(tag) or any group in @groups { group.has(tag) }
}

pub spec fn Query.accepts(self, its_tags: [Tag]) -> Bool {
  (every group in @groups {
    any tag in group { its_tags.has(tag) }
  }) and every tag in @excluded { not its_tags.has(tag) }
}

pub spec fn Query.is_in_bounds(self, record: Record) -> Bool {
  (if @after is some(bound) { record > bound }) and if @before is some(bound) { record < bound }
}

// Whether the list could be the answer, as far as one record with these tags can tell. A match is
// only left out if the list is full of records that come before it.
pub spec fn Query.is_answered_by(self, list: [Record], record: Record, its_tags: [Tag]) -> Bool {
  limit = @limit else u64.max_value()
  is_cut_off = list.size == limit and every listed in list { @order.precedes(listed, record) }
  @order.sorts(list)
    and list.size <= limit
    and list.has(record) == (@accepts(its_tags) and @is_in_bounds(record) and not is_cut_off)
}

pub fn Query.tags(self) -> List<Tag> {
  claim every tag: Tag { result.has(tag) == @names(tag) }

  @groups.flatten() + @excluded
}

// Returns the numbers that are between the bounds.
pub fn Query.span(self) -> Span {
  claim every record: Record { result.has(record) == @is_in_bounds(record) }

  if @after == Record.max_value() or @before == 0 { return no_numbers }
  Span {
    low: if @after is some(bound) { bound + 1 } else { 0 },
    high: if @before is some(bound) { bound - 1 } else { Record.max_value() },
  }
}

pub table BadQuery | message: LogLine {
  no_group         | "a search needs a tag that isn't after --not"
  misplaced_or     | "--or has to come directly after a tag of its group"
  bad_number       | "N is a whole number from 0 to 18446744073709551615"
  repeated_option  | "only --and, --or and --not can be given more than once"
}

pub fn parse(terms: [Term]) -> Query {
  var query = Query { groups: [] }, is_in_group = false
  for term in terms {
    match term {
      :plain(word) => query.groups.push([tag_of(word)])
      :group(word) => query.groups.push([tag_of(word.text())])
      :alternative(word) => {
        if not is_in_group { fail BadQuery.misplaced_or }
        query.groups[query.groups.size - 1].push(tag_of(word.text()))
      }
      :without(word) => query.excluded.push(tag_of(word.text()))
      :after(word) => set_number(edit query.after, word)
      :before(word) => set_number(edit query.before, word)
      :reverse => {
        if query.order is :falling { fail BadQuery.repeated_option }
        query.order = :falling
      }
      :limit(word) => set_number(edit query.limit, word)
      :count => {
        if query.only_counts { fail BadQuery.repeated_option }
        query.only_counts = true
      }
    }

    is_in_group = term is :plain(_) | :group(_) | :alternative(_)
  }

  if query.groups.is_empty() { fail BadQuery.no_group }
  query
}

fn set_number(edit option: u64?, word: Str) {
  if option is not none { fail BadQuery.repeated_option }
  option = word.to_u64() else fail BadQuery.bad_number
}
