// Reads a list with one item on each page, and a new cursor on each but the last.
fn read_pages(count: Int) -> List<Int> {
  var sent = 0
  all_pages<Int>(_ => {
    sent += 1
    next: Text? = if sent < count { "{sent}" } else { none }
    Page { items: [sent], next: some(next) }
  })
}

test "a list whose pages go on and on is given up" {
  expect read_pages(20_000) fails error.Error { .. }
}

test "a list may have 1,000 pages, and no more" {
  expect read_pages(1000) == List.filled_by(1000, at => at + 1)
  expect read_pages(1001) fails error.Error { .. }
}
