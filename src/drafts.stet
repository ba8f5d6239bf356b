// A scene's gains while they're being planned. They seldom change and are mostly 0, so each change
// is noted once, and the rows are written out at the end.

import parallel
import ./curves { Curves }
import ./pages { Slot, mask_of, page_size }
import ./sharing { Gain }
import ./timeline { Timeline }

data Share { track: u32, gain: Gain }

// `changes` has the points of a page where new gains were set, and `earlier` counts those before
// it.
data DraftPage { earlier: Size, changes: u64 }

// The gains that were set by change `i` are `shares[bounds[i]..bounds[i + 1]]`.
pub type Draft {
  pub readonly track_count: Size,
  pub readonly total: Gain,
  shares: List<Share> = [],
  bounds: List<Size> = [0],
  pages: List<DraftPage> = [],
}
  claim @bounds.size > 0 and @bounds[@bounds.size - 1] == @shares.size
  claim every i in 0..@bounds.size - 1 {
    @bounds[i] <= @bounds[i + 1] <= @shares.size
      and sum_of(@shares[@bounds[i]..@bounds[i + 1]]) <= @total
  }

spec fn sum_of(shares: [Share]) -> Int { shares.sum(share => Int(share.gain)) }

pub fn Draft.new(track_count: Size, total: Gain) -> Draft { Draft { track_count, total } }

// Sets the gains of these tracks from a point on, and closes the others. Points come in order, and
// slot 0 starts a new page.
pub fn Draft.set(edit self, slot: Slot, tracks: [Size], gains: [Gain]) {
  require tracks.size == gains.size
  proved require gains.sum() <= @total

  if slot == 0 {
    @pages.push(DraftPage { earlier: @bounds.size - 1, changes: 0 })
  }

  @pages[@pages.size - 1].changes |= u64(1) << slot
  for i, gain in gains {
    invariant sum_of(@shares[old @shares.size..]) == gains[..i].sum()

    if gain != 0 { @shares.push(Share { track: u32(tracks[i]), gain }) }
  }

  @bounds.push(@shares.size)
}

fn Draft.row(self, point: Size) -> List<Gain> {
  claim result.size == @track_count and result.sum() <= @total

  page = @pages[point / page_size]
  change = page.earlier + (page.changes & mask_of(1, point % page_size + 1)).count_ones()
  var row = List.filled(@track_count, Gain(0))
  shares = @shares[@bounds[change]..@bounds[change + 1]]
  for i, share in shares {
    invariant row.size == @track_count and row.sum() <= sum_of(shares[..i])

    row[share.track] = share.gain
  }

  row
}

// Fewer rows take less time to write than to hand to other cores.
const fewest_shared_rows = 4096

pub fn Draft.curves(self, timeline: Timeline) -> Curves {
  claim result.timeline == timeline
    and result.track_count == @track_count
    and result.total == @total

  count = timeline.point_count()
  rows = if count < fewest_shared_rows {
    List.filled_by(count, point => @row(point))
  } else {
    parallel.filled_by(count, point => @row(point))
  }

  Curves(timeline, @track_count, @total, rows)
}
