// Keeps a list of counts in little memory. There's one for each line that passes from a block to
// the next, and those of neighboring lines are usually close together, or all the same.
import cpu/simd512

// Each count is `least` more than its offset. The default is any number of zeros.
pub type Packed { least: u32 = 0, offsets: Offsets = :zeros }

type Offsets = zeros | bytes(List<u8>) | halves(List<u16>) | words(List<u32>)

pub spec fn Packed.get(self, k: Int) -> Int {
  @least + match @offsets {
    :zeros => 0
    :bytes(offsets) => Int(offsets.get(k) else 0)
    :halves(offsets) => Int(offsets.get(k) else 0)
    :words(offsets) => Int(offsets.get(k) else 0)
  }
}

pub fn Packed.new() -> Packed {
  claim every k: Size { result.get(k) == 0 }

  Packed {}
}

// Replaces the counts, in the same memory if it's the right size.
pub simd fn Packed.pack(edit self, counts: [u32]) {
  require counts.size > 0
  claim every k, count in counts { @get(k) == count }

  simd512.enable()
  var least = u32.max_value(), most: u32 = 0
  for done, count in counts {
    invariant every k in 0..done { least <= counts[k] <= most }

    least = min(least, count)
    most = max(most, count)
  }

  @least = least
  match most - least {
    0 => @offsets = :zeros
    1..=0xff => {
      if @offsets is not :bytes(_) { @offsets = :bytes([]) }
      if edit @offsets is :bytes(offsets) {
        narrow(edit offsets, counts, count => u8.wrap(count -% least))
      }
    }
    0x100..=0xffff => {
      if @offsets is not :halves(_) { @offsets = :halves([]) }
      if edit @offsets is :halves(offsets) {
        narrow(edit offsets, counts, count => u16.wrap(count -% least))
      }
    }
    else => @offsets = :words(counts.map(count => count - least))
  }
}

inline fn narrow<T: Plain>(edit offsets: List<T>, counts: [u32], offset_of: fn(u32) -> T) {
  claim offsets.size == counts.size
    and every k, count in counts { identical(offsets[k], offset_of(count)) }

  offsets.truncate(counts.size)
  offsets.grow_to(counts.size, offset_of(0))
  edit out = offsets[..counts.size]
  for k in 0..counts.size { out[k] = offset_of(counts[k]) }
}

// Returns the count, if they're all the same.
pub fn Packed.common(self) -> u32? {
  claim if result is some(count) {
    every k: Size { @get(k) == count }
  }

  if @offsets is :zeros { @least } else { none }
}

pub fn Packed.add_to_each(edit self, amount: u32) {
  claim every k: Size { @get(k) == (old self).get(k) + amount }

  @least += amount
}

pub simd fn Packed.unpack(self, edit counts: [u32]) {
  claim every k, count in counts { count == u32.wrap(@get(k)) }

  simd512.enable()
  least = @least
  match @offsets {
    :zeros => counts.fill(least)
    :bytes(offsets) => widen(edit counts, offsets, offset => least +% u32(offset))
    :halves(offsets) => widen(edit counts, offsets, offset => least +% u32(offset))
    :words(offsets) => widen(edit counts, offsets, offset => least +% offset)
  }
}

inline fn widen<T: Plain>(edit counts: [u32], offsets: [T], count_of: fn(T) -> u32) {
  require offsets.size == counts.size

  for k in 0..counts.size { counts[k] = count_of(offsets[k]) }
}

test "counts come back as they went in, however far apart they are" (least: u16, added: u8) {
  spread: u32 = each(0, 1, 0xff, 0x100, 0xffff, 0x1_0000, 0xfff0_0000)
  counts = [spread + least, u32(least), spread / 2 + least]
  var packed = Packed(), unpacked = [u32(0); 3]
  packed.pack([1, 2, 3, each(4, 400)])
  packed.pack(counts)
  packed.add_to_each(added)
  packed.unpack(edit unpacked)
  expect unpacked[..] == counts.map(count => count + added)
  expect (packed.common() is none) == (spread > 0)
}
