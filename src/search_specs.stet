// The spec functions that the steps of a search use in their claims.
part of search

spec fn lists_agree(subject: Subject, waiting: Pending, lists: Map<Tag, Stored>) -> Bool {
  every tag, list in lists {
    subject.tags.has(tag) == waiting.leaves_tagged(tag, subject.record, subject.holders.has(list))
  }
}

spec fn all_agree(filters: [Filter], subject: Subject) -> Bool {
  every filter in filters { filter.group.agrees(subject) }
}

spec fn passes(filters: [Filter], subject: Subject) -> Bool {
  every filter in filters { filter.group.has(subject) == filter.is_wanted }
}

// The filters have moved from where they were, and still pass the same records.
spec fn follow(filters: [Filter], earlier: [Filter], subject: Subject) -> Bool {
  if all_agree(earlier, subject) {
    all_agree(filters, subject) and passes(filters, subject) == passes(earlier, subject)
  }
}

spec fn Search.is_tallied(self) -> Bool {
  @found.is_tallied(@only_counts) and @found.count <= @limit
}

// The limit doesn't keep this image out.
spec fn Search.reaches(self, image: Record) -> Bool {
  @found.matches.size < @limit
    or (@found.matches.size > 0 and image <= @found.matches[@found.matches.size - 1])
}

spec fn Search.agrees(self, subject: Subject) -> Bool {
  @lead.agrees(subject) and all_agree(@filters, subject)
}

spec fn Search.accepts(self, subject: Subject) -> Bool {
  @lead.has(subject) and passes(@filters, subject)
}

// What was found is in order, and has the subject if it's a match and the limit doesn't keep it
// out.
spec fn Search.has_found(self, subject: Subject, is_match: Bool) -> Bool {
  rises(@found.matches)
    and @found.matches.has(subject.image()) == (is_match and @reaches(subject.image()))
}

// The search has gone on from where it was earlier, and has decided on each of the candidates.
spec fn Search.has_tried(self, earlier: Search, candidates: [Record], subject: Subject) -> Bool {
  if all_agree(earlier.filters, subject)
      and earlier.is_tallied()
      and rises(earlier.found.matches)
      and rises(candidates)
      and (every a in earlier.found.matches {
        every b in candidates { a < b }
      }) {
    follow(@filters, earlier.filters, subject)
      and rises(@found.matches)
      and (every image in @found.matches {
        earlier.found.matches.has(image) or candidates.has(image)
      })
      and earlier.found.matches.is_prefix_of(@found.matches)
      and if candidates.has(subject.image()) {
        @found.matches.has(subject.image())
          == (passes(@filters, subject) and @reaches(subject.image()))
      }
  }
}
