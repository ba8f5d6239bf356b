// Lays a scene's pages out as a reading for each frame, which is easier to test.

import ../src/books { Book }
import ../src/pages { page_size }
import ../src/readings { Phase }

pub data Unpacked { phase: Phase, level: i8, noise: Int }

pub fn unpack(book: Book, frame_count: Size) -> List<Unpacked> {
  List.filled_by(frame_count, frame => {
    (page, slot) = (book.page(frame / page_size), frame % page_size)
    Unpacked { phase: page.phase(slot), level: page.levels[slot], noise: page.noise(slot) }
  })
}
