// Moves samples from their tracks into lanes. Sixteen samples of sixteen tracks are a square that
// has to be transposed, which these two shuffles do between them. Each works on four rows, so the
// work can be spread out in small pieces that need few registers.

pub const lanes = 16

// One number for each lane.
pub type Row = [F32; lanes]

pub type Quad = [Row; 4]

// Moves quarter q of row r to quarter r of row q.
pub inline fn across_quarters(rows: Quad) -> Quad {
  var halves = [[F32(0); lanes]; 4], out = [[F32(0); lanes]; 4]
  for i in 0..4 {
    (a, b) = (rows[i / 2 * 2], rows[i / 2 * 2 + 1])
    for k in 0..lanes {
      at = 8 * (i % 2) + k % 8
      halves[i][k] = if k < 8 { a[at] } else { b[at] }
    }
  }

  for i in 0..4 {
    (a, b) = (halves[i / 2], halves[i / 2 + 2])
    for k in 0..lanes {
      at = k / 4 % 2 * 8 + 4 * (i % 2) + k % 4
      out[i][k] = if k < 8 { a[at] } else { b[at] }
    }
  }

  out
}

// In each quarter, moves item i of row r to item r of row i.
pub inline fn within_quarters(rows: Quad) -> Quad {
  var pairs = [[F32(0); lanes]; 4], out = [[F32(0); lanes]; 4]
  for i in 0..4 {
    (a, b) = (rows[i / 2 * 2], rows[i / 2 * 2 + 1])
    for k in 0..lanes {
      at = k / 4 * 4 + 2 * (i % 2) + k % 4 / 2
      pairs[i][k] = if k % 2 == 0 { a[at] } else { b[at] }
    }
  }

  for i in 0..4 {
    (a, b) = (pairs[i / 2], pairs[i / 2 + 2])
    for k in 0..lanes {
      at = k / 4 * 4 + 2 * (i % 2) + k % 2
      out[i][k] = if k % 4 < 2 { a[at] } else { b[at] }
    }
  }

  out
}
