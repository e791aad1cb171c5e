// Counts backward results: less damage from more attack or level, or more from more defense.
import bitset { BitSet }
import cpu/simd512
import ./expression { Stat }
import ./formula { Formula, Range }
import ./machine { Machine }
import ./rows
import ./tally { Row, Tally }

// Each combination is compared with the nearest one below it that has a damage. An example is the
// higher of the two, and its size is the difference in damage. `places` has n if one of these
// cases is n steps up the stat's range.
pub data Cases { tally: Tally = Tally {}, places: BitSet = BitSet.new() }

pub data Backward {
  by_formula: Cases = Cases {},   // Neither of the two overflowed.
  by_overflow: Cases = Cases {},  // One of them did.
  behind: Int = 0,                // The combinations that are backward from any one below them.
}

pub fn Backward.count(self) -> Int { @by_formula.tally.count + @by_overflow.tally.count }

pub fn Backward.join(edit self, other: Backward, swept: Stat) {
  @by_formula.join(other.by_formula, swept)
  @by_overflow.join(other.by_overflow, swept)
  @behind += other.behind
}

fn Cases.join(edit self, other: Cases, swept: Stat) {
  @tally.join(other.tally, swept)
  @places.add_all(other.places)
}

fn Cases.add_losses(edit self, row: Row, position: Size, losses: [u32]) {
  count_before = @tally.count
  @tally.add_sizes(row, losses)
  if @tally.count > count_before { @places.add(position) }
}

// Visits each run of the stat's values at which there's a case.
pub fn Cases.each_place(self, range: Range, visit: fn(Range)) {
  var from = 0
  while @places.first_from(from) is some(start) {
    from = start + 1
    while @places.has(from) { from += 1 }
    visit(Range { low: range.low + start, high: range.low + from - 1 })
  }
}

// What each lane remembers of its sweep. A score is a damage XORed with `key`, which makes it
// something that should never fall.
pub type Tracker {
  range: Range,
  key: i32,
  previous: List<i32>,
  best: List<i32>,
  had_overflow: List<i32>,
  formula_losses: List<u32>,
  overflow_losses: List<u32>,
}

pub fn Tracker.new(width: Size, swept: Stat, formula: Formula) -> Tracker {
  key = rows.order_key(formula.number_type)
  Tracker {
    range: formula.range(swept),
    key: if swept is :defense { ~key } else { key },
    previous: List.filled(width, i32.min_value()),
    best: List.filled(width, i32.min_value()),
    had_overflow: List.filled(width, i32(0)),
    formula_losses: List.filled(width, u32(0)),
    overflow_losses: List.filled(width, u32(0)),
  }
}

pub fn Tracker.add_row(edit self, edit found: Backward, row: Row, machine: Machine) {
  behind = @compare(machine.damage(), machine.blame.overflow, machine.blame.zero)

  // A lane that has fallen is also behind, so most rows end here.
  if behind == 0 { return }
  found.behind += behind
  found.by_formula.add_losses(row, row.value - @range.low, @formula_losses)
  found.by_overflow.add_losses(row, row.value - @range.low, @overflow_losses)
}

// Fills in the losses, and returns how many lanes are behind their best.
simd fn Tracker.compare(edit self, damage: [i32], overflow: [i32], zero: [i32]) -> u32 {
  require overflow.size == damage.size, zero.size == damage.size
  require @previous.size == damage.size,
    @best.size == damage.size,
    @had_overflow.size == damage.size
  require @formula_losses.size == damage.size, @overflow_losses.size == damage.size

  simd512.enable()
  key = @key
  var behind: u32 = 0
  for k in 0..damage.size {
    has_damage = zero[k] == rows.no_blame
    has_overflow: i32 = if overflow[k] == rows.no_blame { 0 } else { -1 }
    (previous, had_overflow) = (@previous[k], @had_overflow[k])
    score = if has_damage { damage[k] ^ key } else { previous }
    loss = u32.wrap(max(previous, score) -% score)
    either = u32.wrap(has_overflow | had_overflow)
    @formula_losses[k] = loss & ~either
    @overflow_losses[k] = loss & either
    behind +%= if has_damage & (score < @best[k]) { 1 } else { 0 }
    @best[k] = max(@best[k], score)
    @previous[k] = score
    @had_overflow[k] = if has_damage { has_overflow } else { had_overflow }
  }

  behind
}
