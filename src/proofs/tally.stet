// Why a sheet's findings can be counted from bits, or a lane at a time.
part of tally

proof fn ones_count_row(bits: u64, sizes: [u32], lanes: Int, y: Int) {
  require 0 <= lanes < 64
  require every k in 0..64 {
    has_bit(bits, k) == (1 <= k <= lanes and is_set(sizes, k, y))
  }

  decreases lanes

  claim bits.count_ones() == count_in_row(sizes, lanes, y)

  if lanes == 0 {
    prove (every k in 0..64 { not has_bit(bits, k) }) == (bits == 0) by bits
  } else {
    takes_one_bit(bits, lanes)
    ones_count_row(bits & ~(u64(1) << lanes), sizes, lanes - 1, y)
  }
}

proof fn takes_one_bit(bits: u64, at: Int) {
  require 0 <= at < 64

  spec rest = bits & ~(u64(1) << at)
  claim bits.count_ones() == rest.count_ones() + Int(has_bit(bits, at)) by { cases at }
  claim every k in 0..64 { has_bit(rest, k) == (k != at and has_bit(bits, k)) }
}
