test "a list that grows and shrinks by one record changes form four times" {
  var form = Form.inline, moves = List<(Int, Form)>()
  for step in 0..=10_000 {
    count = min(step, 10_000 - step)
    next = next_form(form, Extent { count, bytes: count })
    if next != form { moves.push((count, next)) }
    form = next
  }

  expect moves == [(33, :page), (4089, :tree), (2044, :page), (16, :inline)]
}

test "a large change skips the page" {
  expect next_form(:inline, Extent { count: 3_000_000, bytes: 3_000_000 }) == :tree
  expect next_form(:tree, Extent { count: 3, bytes: 30 }) == :inline
}
