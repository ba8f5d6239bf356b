import ./pages { page_size }
import ./readings { reading_of }

fn page_at_level(level: Int) -> Page {
  Page([reading_of(0, 0, false, 0, i32(level), 0); page_size + 1])
}

test "a book keeps its pages in order, from one volume to the next" {
  var book = Book()
  for i in 0..2 * volume_size + 1 { book.push(page_at_level(i % 101)) }
  expect book.size == 2 * volume_size + 1
  for i in 0..book.size { expect book.page(i) == page_at_level(i % 101) }
}
