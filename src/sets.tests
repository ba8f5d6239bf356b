import ./pages { has_slot }

// Its frames just fill two pages, so its last point has a third.
const two_pages = Timeline { sample_rate: 8000, length: 128 * 64 }

fn listed(page_count: Size, mask_in: fn(Size) -> u64) -> List<Int> {
  List
    .filled_by(page_count * page_size, i => i)
    .filter(i => has_slot(mask_in(i / page_size), i % page_size))
}

test "the frames near a set's can be on the next page" {
  var frames = Frames(two_pages)
  frames.add(62, 64)
  expect listed(2, page => frames.frames_near(page, 2)) == [60, 61, 62, 63, 64, 65]
}

test "the point at the end of the last frame can be on a page of its own" {
  var frames = Frames(two_pages)
  frames.add(127, 128)
  points = Points.by_page(two_pages, page => frames.points_near(page, 1, 1))
  expect listed(3, page => points.page(page)) == [126, 127, 128]
}
