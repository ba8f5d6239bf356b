// Lays a scene's pages out as a reading for each frame, which is easier to test.

import ../src/pages { Page, page_size }
import ../src/readings { Phase }

pub data Unpacked { phase: Phase, level: i8, noise: Int }

pub fn unpack(pages: [Page], frame_count: Size) -> List<Unpacked> {
  List.filled_by(frame_count, frame => {
    (page, slot) = (pages[frame / page_size], frame % page_size)
    Unpacked { phase: page.phase(slot), level: page.levels[slot], noise: page.noise(slot) }
  })
}
