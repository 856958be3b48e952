// How a tag is stored, in words.
import ./lists { Stored }
import ./tags { Tag }

pub data TagReport {
  tag: Tag,
  list: Stored,
  page_count: Int,  // the pages that the list has to itself
  pending_adds: Int,
  pending_removals: Int,
}

pub fn TagReport.line(self) -> Text {
  records = counted(@list.count(), "record")
  place = match @list {
    :inline([]) => "nothing stored"
    :inline(_) => "inline, {records}"
    :page(_, _) => "packed page, {records}"
    :tree(_, root) => {
      "tree, {records}, {counted(@page_count, "page")}, {counted(Int(root.height) + 1, "level")}"
    }
  }

  if @pending_adds == 0 and @pending_removals == 0 { return "{@tag}: {place}\n" }
  "{@tag}: {place}; pending +{@pending_adds} -{@pending_removals}\n"
}

fn counted(count: Int, noun: Str) -> Text { "{count} {noun}{if count == 1 { "" } else { "s" }}" }
