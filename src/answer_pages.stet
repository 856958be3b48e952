// Why the pages of a search join up into its whole answer. This follows from what `search.run`
// claims of each one, so there's no code here.
import ./queries { Query }
import ./records { Record }
import ./tags { Tag }

// `tagged` has each record's tags.
spec fn is_answer(query: Query, list: [Record], tagged: Map<Record, List<Tag>>) -> Bool {
  every record: Record {
    query.is_answered_by(list, record, tagged.get(record) else [])
  }
}

// The search that a user makes next, after a page that ends with this record.
spec fn next_query(query: Query, last: Record) -> Query {
  if query.order is :rising {
    Query { ..query, after: last }
  } else {
    Query { ..query, before: last }
  }
}

// These are a search's pages, up to the first that's empty.
spec fn are_pages(query: Query, pages: [List<Record>], tagged: Map<Record, List<Tag>>) -> Bool {
  decreases pages.size

  page = pages.first() else return false
  is_answer(query, page, tagged)
    and if page.last() is some(last) {
      are_pages(next_query(query, last), pages[1..], tagged)
    } else {
      pages.size == 1
    }
}

spec fn joined(pages: [List<Record>]) -> [Record] {
  decreases pages.size

  page = pages.first() else return []
  page + joined(pages[1..])
}

// Joined together, the pages have every match within the first search's bounds, in order, each
// once.
pub proof fn pages_join_up(query: Query, pages: [List<Record>], tagged: Map<Record, List<Tag>>) {
  require query.limit != 0, are_pages(query, pages, tagged)
  decreases pages.size

  claim query.order.sorts(joined(pages))
  claim every record: Record {
    joined(pages).has(record)
      == (query.accepts(tagged.get(record) else []) and query.is_in_bounds(record))
  }

  if pages[0].last() is some(last) { pages_join_up(next_query(query, last), pages[1..], tagged) }
}
