// What a search asks for, and how that's written on the command line.
import cli { AnyText }
import ./input { Problem, tag_of }
import ./tags { Tag }

pub type Term =
  | plain(Text)           // start a group
  | group(AnyText)        // start a group, with a tag that may begin with a dash
  | alternative(AnyText)  // add a tag to the group that's directly before this
  | without(AnyText)      // leave out the records that have this tag

pub Term is cli.Cli {
  plain as "TAG", group as "--and TAG", alternative as "--or TAG", without as "--not TAG"
}

pub data Query { groups: List<List<Tag>>, excluded: List<Tag> = [] }

// Whether a record that has just these tags is one that the search is for.
pub spec fn Query.accepts(self, its_tags: [Tag]) -> Bool {
  (every group in @groups {
    any tag in group { its_tags.has(tag) }
  }) and every tag in @excluded { not its_tags.has(tag) }
}

pub fn Query.tags(self) -> List<Tag> { @groups.flatten() + @excluded }

pub fn parse(terms: [Term]) -> Query {
  var query = Query { groups: [] }, is_in_group = false
  for term in terms {
    match term {
      :plain(word) => query.groups.push([tag_of(word)])
      :group(word) => query.groups.push([tag_of(word.text())])
      :alternative(word) => {
        if not is_in_group { fail Problem.misplaced_or }
        query.groups[query.groups.size - 1].push(tag_of(word.text()))
      }
      :without(word) => query.excluded.push(tag_of(word.text()))
    }

    is_in_group = term is :plain(_) | :group(_) | :alternative(_)
  }

  if query.groups.is_empty() { fail Problem.no_group }
  query
}
