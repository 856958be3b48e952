// A new index, and trees that are made by hand, for the tests of what's stored in one.
import ./nodes { Item, Keyed, Link }
import ./pager { Pager, Root }
import ./records { Record }

// Makes an empty index in the folder "index", and opens it for a change.
pub fn new_file() -> Pager {
  pager.create("index")
  pager.open("index", :change)
}

// Returns a link that has the key `named`, to a new leaf. Its checksum is good, whatever it holds.
pub fn link_to_leaf(edit file: Pager, named: Record, items: [Record]) -> Link {
  Link { first_key: named.key(), page: file.add(:record_leaf, Record.encode(items)) }
}

// Does the same for a new branch.
pub fn link_to_branch(edit file: Pager, named: Record, links: [Link]) -> Link {
  Link { first_key: named.key(), page: file.add(:branch, Link.encode(links)) }
}

// Returns a tree whose top is a new branch with these links.
pub fn root_above(edit file: Pager, links: [Link], height: u8 = 1) -> Root {
  Root { page: link_to_branch(edit file, 0, links).page, height }
}
