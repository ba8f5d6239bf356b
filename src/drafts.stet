// A scene's gains while they're being planned. They seldom change and are mostly 0, so each change
// is noted once, and the rows are written out at the end.

part proofs/drafts

import parallel
import ./curves { Curves }
import ./pages { Slot, mask_from, mask_of, page_size }
import ./sharing { Gain, is_rising }
import ./timeline { Timeline }

data Share { track: u32, gain: Gain }

// `changes` has the points of a page where new gains were set, and `earlier` counts those before
// it.
data DraftPage { earlier: Size, changes: u64 }

// Returns the number of the change that's in force at a point.
inline fn DraftPage.change_at(self, slot: Slot) -> Int {
  @earlier + (@changes & mask_of(1, slot + 1)).count_ones()
}

// The gains that were set by change `i` are `shares[bounds[i]..bounds[i + 1]]`.
pub type Draft {
  pub readonly track_count: Size,
  pub readonly total: Gain,
  shares: List<Share> = [],
  bounds: List<Size> = [0],
  pages: List<DraftPage> = [],
}
  claim @bounds.size > 0 and @bounds[@bounds.size - 1] == @shares.size
  claim every i in 0..@bounds.size - 1 {
    @bounds[i] <= @bounds[i + 1] <= @shares.size
      and sum_of(@shares[@bounds[i]..@bounds[i + 1]]) <= @total
  }
  // Each point has a change, and the last one lasts to the end of its page.
  claim every page in @pages {
    every slot in 0..page_size {
      page.earlier + changes_up_to(page.changes, slot) < @bounds.size - 1
    }
  }
  claim if @pages.last() is some(page) {
    page.earlier + changes_up_to(page.changes, page_size - 1) == @bounds.size - 2
  }

spec fn sum_of(shares: [Share]) -> Int { shares.sum(share => Int(share.gain)) }

pub spec fn Draft.page_count(self) -> Int { @pages.size }

// Returns a track's gain at a point.
pub spec fn Draft.gain(self, point: Int, track: Int) -> Int {
  opaque
  if not 0 <= point < @pages.size * page_size { return 0 }
  page = @pages[point / page_size]
  change = page.earlier + changes_up_to(page.changes, point % page_size)
  gain_in(@shares[@bounds[change]..@bounds[change + 1]], track)
}

// Says whether a slot comes after all that have been set in the last page, or starts a new one.
pub spec fn Draft.can_set(self, slot: Slot) -> Bool {
  slot == 0 or (@pages.last() is some(page) and page.changes & mask_from(slot) == 0)
}

// Returns the gain that's listed beside a track, or 0 if the track isn't listed.
pub spec fn listed_gain(tracks: [Size], gains: [Gain], track: Int) -> Int {
  if tracks.find_where(each => each == track) is some(i) and i < gains.size { gains[i] } else { 0 }
}

pub fn Draft.new(track_count: Size, total: Gain) -> Draft {
  claim result.track_count == track_count and result.total == total and result.page_count() == 0

  Draft { track_count, total }
}

// Sets the gains of these tracks from a point on, and closes the others. Points come in order, and
// slot 0 starts a new page.
pub fn Draft.set(edit self, slot: Slot, tracks: [Size], gains: [Gain]) {
  require tracks.size == gains.size
  proved require gains.sum() <= @total, is_rising(tracks), @can_set(slot)

  claim @page_count() == old @page_count() + Int(slot == 0)
  claim every later in slot + 1..page_size { @can_set(later) }
  claim every point in 0..@page_count() * page_size {
    every track: Size {
      @gain(point, track)
        == if point < (@page_count() - 1) * page_size + slot {
          (old self).gain(point, track)
        } else {
          listed_gain(tracks, gains, track)
        }
    }
  }

  if slot == 0 {
    @pages.push(DraftPage { earlier: @bounds.size - 1, changes: 0 })
  }

  proof later_change_is_counted(@pages[@pages.size - 1].changes, slot)
  @pages[@pages.size - 1].changes |= u64(1) << slot
  for i, gain in gains {
    invariant sum_of(@shares[old @shares.size..]) == gains[..i].sum()
    invariant every track: Size {
      gain_in(@shares[old @shares.size..], track) == listed_gain(tracks[..i], gains, track)
    }

    if gain != 0 { @shares.push(Share { track: u32(tracks[i]), gain }) }
  }

  @bounds.push(@shares.size)
}

fn Draft.row(self, point: Size) -> List<Gain> {
  claim result.size == @track_count and result.sum() <= @total
  claim every track, gain in result { gain == @gain(point, track) }

  change = @pages[point / page_size].change_at(point % page_size)
  var row = List.filled(@track_count, Gain(0))
  shares = @shares[@bounds[change]..@bounds[change + 1]]
  for i, share in shares {
    invariant row.size == @track_count and row.sum() <= sum_of(shares[..i])
    invariant every track, gain in row { gain == gain_in(shares[..i], track) }

    row[share.track] = share.gain
  }

  row
}

// Fewer rows take less time to write than to hand to other cores.
const fewest_shared_rows = 4096

pub fn Draft.curves(self, timeline: Timeline) -> Curves {
  claim result.timeline == timeline
    and result.track_count == @track_count
    and result.total == @total
  claim every point, row in result.rows {
    every track, gain in row { gain == @gain(point, track) }
  }

  count = timeline.point_count()
  rows = if count < fewest_shared_rows {
    List.filled_by(count, point => @row(point))
  } else {
    parallel.filled_by(count, point => @row(point))
  }

  Curves(timeline, @track_count, @total, rows)
}
