// Why a sheet's findings can be counted from bits, or a lane at a time.
part of tally

proof fn ones_count_row(bits: u64, sizes: [u32], lanes: Int, y: Int) {
  require 0 <= lanes < 64
  require every k in 0..64 {
    has_bit(bits, k) == (1 <= k <= lanes and is_set(sizes, k, y))
  }

  decreases lanes

  claim bits.count_ones() == count_in_row(sizes, lanes, y)

  if lanes != 0 {
    ones_count_row(bits & ~(u64(1) << lanes), sizes, lanes - 1, y)
  }
}

pub spec fn count_in_column(sizes: [u32], x: Int, rows: Int) -> Int {
  claim 0 <= result <= max(rows, 0)

  if rows <= 0 {
    0
  } else {
    count_in_column(sizes, x, rows - 1) + Int(is_set(sizes, x, rows))
  }
}

pub spec fn count_by_columns(sizes: [u32], lanes: Int, rows: Int) -> Int {
  if lanes <= 0 {
    0
  } else {
    count_by_columns(sizes, lanes - 1, rows) + count_in_column(sizes, lanes, rows)
  }
}

pub proof fn columns_add_up(sizes: [u32], lanes: Int, rows: Int) {
  require rows >= 0

  claim count_by_columns(sizes, lanes, rows) == count_own(sizes, lanes, rows)

  if rows > 0 {
    columns_add_up(sizes, lanes, rows - 1)
    adds_row(sizes, lanes, rows)
  }
}

proof fn adds_row(sizes: [u32], lanes: Int, rows: Int) {
  require rows > 0

  claim count_by_columns(sizes, lanes, rows)
    == count_by_columns(sizes, lanes, rows - 1) + count_in_row(sizes, lanes, rows)
}

pub proof fn same_count(a: [u32], b: [u32], lanes: Int, rows: Int) {
  require every y in 1..=rows {
    every x in 1..=lanes { is_set(a, x, y) == is_set(b, x, y) }
  }

  claim count_own(a, lanes, rows) == count_own(b, lanes, rows)

  if rows > 0 { same_count(a, b, lanes, rows - 1) }
}

pub proof fn counts_nothing(sizes: [u32], lanes: Int, rows: Int) {
  require every y in 1..=rows {
    every x in 1..=lanes { not is_set(sizes, x, y) }
  }

  claim count_own(sizes, lanes, rows) == 0

  if rows > 0 { counts_nothing(sizes, lanes, rows - 1) }
}

pub proof fn counts_add(both: [u32], a: [u32], b: [u32], lanes: Int, rows: Int) {
  require every y in 1..=rows {
    every x in 1..=lanes {
      Int(is_set(both, x, y)) == Int(is_set(a, x, y)) + Int(is_set(b, x, y))
    }
  }

  claim count_own(both, lanes, rows) == count_own(a, lanes, rows) + count_own(b, lanes, rows)

  if rows > 0 {
    counts_add(both, a, b, lanes, rows - 1)
    prove every n in 0..=lanes {
      count_in_row(both, n, rows) == count_in_row(a, n, rows) + count_in_row(b, n, rows)
    }
  }
}
