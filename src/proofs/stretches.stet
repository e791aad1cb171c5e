// Why a stretch can be measured from the bits of a word.
part of stretches

proof fn leading_zeros_measure(flat: Int, same: u32, steps: Steps) {
  require same <= steps.all_bits()

  spec breaks = same ^ steps.all_bits()
  spec last = breaks.leading_zeros() - (32 - steps.count)
  claim 0 <= last <= steps.count
    and length_after(flat, same, steps.count) == if breaks == 0 { flat + last } else { last }

  top_bits_are_same(same, steps)
  start = steps.count - last
  prove every n in start..=steps.count {
    length_after(flat, same, n) == length_after(flat, same, start) + n - start
  }
}

proof fn top_bits_are_same(same: u32, steps: Steps) {
  require same <= steps.all_bits()

  spec breaks = same ^ steps.all_bits()
  spec start = 32 - breaks.leading_zeros()
  claim 0 <= start <= steps.count and (start == 0) == (breaks == 0)
  claim every k in 0..32 {
    if k < steps.count and k >= start - 1 { has_bit32(same, k) == (k >= start) }
  } by bits
}
