// Reads a whole index, to find damage that no search has run into yet.
import ./directory
import ./forms
import ./lists
import ./pager
import ./pages { Damaged, PageNumber }
import ./pending

pub data Summary { tag_count: Int, page_count: Int, free_count: Int, pending_count: Int }

pub fn Summary.line(self) -> Text {
  "ok: stored tags {@tag_count}, pending changes {@pending_count}, "
    + "pages {@page_count}, free pages {@free_count}"
}

// Fails unless every page is sound and has exactly one use, and every list has a form that suits
// it.
pub fn check(folder: Path) -> Summary {
  file = pager.open(folder, :search)
  waiting = pending.load(file)
  entries = directory.read_all(file)
  free_pages = file.free_pages()

  var used = pager.fixed_pages.list() + file.ledger_pages() + entries.pages + free_pages
  for entry in entries.items {
    contents = entry.list.read_all(file)
    form = entry.list.form()
    if forms.next_form(form, lists.extent_of(contents.items)) != form {
      fail Damaged.page(contents.pages.first() else entries.pages[0])
    }

    used.extend(contents.pages)
  }

  if first_misused(used, file.page_count()) is some(number) { fail Damaged.page(number) }
  Summary {
    tag_count: entries.items.size,
    page_count: file.page_count(),
    free_count: free_pages.size,
    pending_count: waiting.deltas.map((_, delta) => delta.added.size + delta.removed.size).sum(),
  }
}

// Returns the first page that has no use, or more than one.
fn first_misused(take used: List<PageNumber>, page_count: PageNumber) -> PageNumber? {
  used.sort()
  for at, number in used {
    if Int(number) != at { return min(number, PageNumber(at)) }
  }

  if used.size < Int(page_count) { PageNumber(used.size) } else { none }
}
