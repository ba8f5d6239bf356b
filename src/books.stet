// One track's pages. They're bound in volumes, since one long list would be copied each time that
// it grew, and would leave half as much memory again behind it.

import ./pages { Page }

const volume_size = 256

pub type Book { pub readonly size: Size = 0, volumes: List<List<Page>> = [] }

pub fn Book.new() -> Book { Book {} }

pub inline fn Book.page(self, index: Size) -> edit Page {
  @volumes[index / volume_size][index % volume_size]
}

pub inline fn Book.prefetch(self, index: Size) {
  if index < @size { @volumes[index / volume_size].prefetch(index % volume_size) }
}

pub fn Book.push(edit self, page: Page) {
  if @size % volume_size == 0 {
    @volumes.push([])

    // The first volume grows as it's filled, so that a short scene stays small.
    if @size > 0 { @volumes[@volumes.size - 1].reserve_exact(volume_size) }
  }

  @volumes[@volumes.size - 1].push(page)
  @size += 1
}
