// Counts backward results: less damage from more attack or level, or more from more defense.
part proofs/backward

import bitset { BitSet }
import cpu/simd512
import ./expression { Stat }
import ./blocks { Axis, Block, row_size }
import ./formula { Range }
import ./healing { Ceiling, ceiling_for, heals }
import ./numbers { NumberType, Value }
import ./packed { Packed }
import ./sheet { Sheet, clean, hole }
import ./tally { Tally, count_own, is_set }

// Each combination is compared with the nearest one below it that has a damage. An example is the
// higher of the two, and its size is the difference in damage. `places` has n if one of these
// cases is n moves up the stat's range.
pub data Falls { tally: Tally = Tally {}, places: BitSet = BitSet.new() }

pub data Backward {
  healing: Int = 0,               // Both of the two heal, so there's nothing to fix.
  by_formula: Falls = Falls {},   // They don't, and neither overflowed.
  by_overflow: Falls = Falls {},  // One of them did.
  behind: Int = 0,                // The combinations that are backward from any one below them.
}

pub fn Backward.count(self) -> Int { @healing + @count_to_fix() }

pub fn Backward.count_to_fix(self) -> Int { @by_formula.tally.count + @by_overflow.tally.count }

pub fn Backward.join(edit self, other: Backward, swept: Stat) {
  @healing += other.healing
  @by_formula.join(other.by_formula, swept)
  @by_overflow.join(other.by_overflow, swept)
  @behind += other.behind
}

fn Falls.join(edit self, other: Falls, swept: Stat) {
  @tally.join(other.tally, swept)
  @places.add_all(other.places)
}

fn Falls.add_losses(edit self, block: Block, axis: Axis, z: Size, losses: [u32]) {
  claim if block.x.size < row_size {
    @tally.count == old @tally.count + count_own(losses, block.x.size, block.y.size)
  }

  span = block.span(axis)
  found = @tally.add_sheet(block, z, span.stat, losses)
  indexes = match axis {
    :x => found.lanes
    :y => found.rows
    :z => u64(min(found.count, 1)) << z
  }

  span.add_positions(indexes, edit @places)
}

// Visits each run of the stat's values at which there's a case.
pub fn Falls.each_place(self, range: Range, visit: fn(Range)) {
  var from = 0
  while @places.first_from(from) is some(start) {
    from = start + 1
    while @places.has(from) { from += 1 }
    visit(Range { low: range.low + start, high: range.low + from - 1 })
  }
}

// One combination, with its score flipped, if need be, so that it should never fall.
type Point { score: u32, state: u32 }

// What a line has to remember, besides its latest point. `held` is the last point that had a
// damage, while the line is in a hole. `lag` is how far its last damage is behind its best. Most
// lines have nothing but zeros here.
type Line { lag: u32, held: Point }

// A loss is clean if neither of its combinations overflowed, whether or not they heal.
type Move { line: Line, clean_loss: u32, overflow_loss: u32, behind: u32 }

inline fn Line.move(self, lower: Point, higher: Point) -> Move {
  claim if lower.state == clean and higher.state == clean { result.overflow_loss == 0 }

  (was_hole, is_hole) = (lower.state == hole, higher.state == hole)
  before = if was_hole { @held.score } else { lower.score }
  state_before = if was_hole { @held.state } else { lower.state }
  after = if is_hole { before } else { higher.score }
  (loss, lag) = (max(before, after) -% after, max(before +% @lag, after) -% after)
  clean_loss = if (state_before | higher.state) == clean { loss } else { 0 }
  held = Point {
    score: if is_hole { before } else { 0 },
    state: if is_hole { state_before } else { clean },
  }

  Move {
    line: Line { lag, held },
    clean_loss,
    overflow_loss: loss ^ clean_loss,
    behind: if is_hole { 0 } else { min(lag, 1) },
  }
}

// The nearest of these points to the end that has a damage.
spec fn last_damage(points: [Point]) -> Point? {
  last = points.last() else return none
  if last.state != hole { last } else { last_damage(points[..points.size - 1]) }
}

spec fn best_score(points: [Point]) -> Int {
  claim result >= (last_damage(points)?.score else 0) and result <= u32.max_value()
  claim every point in points { point.state == hole or point.score <= result }
  claim result == 0 or any point in points { point.state != hole and point.score == result }

  last = points.last() else return 0
  max(best_score(points[..points.size - 1]), if last.state == hole { 0 } else { Int(last.score) })
}

// Says whether this is what a line should remember of all its points so far, from any block.
spec fn Line.remembers(self, points: [Point]) -> Bool {
  latest = points.last() else return false
  nothing = Point { score: 0, state: clean }
  last = last_damage(points) else nothing
  @lag == best_score(points) - last.score
    and @held == if latest.state == hole { last } else { nothing }
}

// Each fall from the nearest damage below is counted once, under the right cause, and a point is
// behind just if some lower one does better. A line keeps all that it needs for that.
pub proof fn moves_count_each_fall(line: Line, points: [Point], next: Point) {
  require points.size > 0, line.remembers(points)

  spec move = line.move(points[points.size - 1], next)
  claim move.line.remembers(points + [next])
  claim (move.clean_loss, move.overflow_loss)
    == if next.state != hole and last_damage(points) is some(last) and last.score > next.score {
      loss = u32(last.score - next.score)
      if last.state == clean and next.state == clean { (loss, u32(0)) } else { (u32(0), loss) }
    } else {
      (u32(0), u32(0))
    }

  claim move.behind == Int(
    next.state != hole and any point in points { point.state != hole and point.score > next.score }
  )
}

// So a line starts as zeros, and stays so through a block that has no hole and no fall.
pub proof fn zeros_are_enough(first: Point, next: Point) {
  claim zeros().remembers([first])
  claim if first.state != hole and next.state != hole and first.score <= next.score {
    zeros().move(first, next) == Move { line: zeros(), clean_loss: 0, overflow_loss: 0, behind: 0 }
  }
}

// Says whether a move lost something between two combinations that heal. It ends at `score`, and
// began at `score` plus the loss, even if there's a hole between them.
inline fn is_healing(clean_loss: u32, score: u32, flip: u32, ceiling: Ceiling) -> Bool {
  // Both scores are flipped, but the ceiling isn't. XORing them again undoes the flip.
  (before, after) = ((score +% clean_loss) ^ flip, score ^ flip)
  (clean_loss != 0) & (max(before, after) <= ceiling.score)
}

spec fn Point.damage(self, flip: u32, number_type: NumberType) -> Int {
  number_type.low + (@score ^ flip)
}

// A fall is taken for healing just if both of its combinations heal, even across a hole.
pub proof fn only_healing_is_excused(
  line: Line,
  points: [Point],
  next: Point,
  flip: u32,
  bonus: Value,
  number_type: NumberType,
) {
  require points.size > 0, line.remembers(points), flip == 0 or flip == u32.max_value()

  spec loss = line.move(points[points.size - 1], next).clean_loss
  spec is_excused =
    ceiling_for(bonus, number_type) is some(ceiling) and is_healing(loss, next.score, flip, ceiling)
  claim is_excused
    == (last_damage(points) is some(last)
      and last.score > next.score
      and bonus < 0
      and last.state == clean
      and next.state == clean
      and last.damage(flip, number_type) <= 0
      and next.damage(flip, number_type) <= 0)

  // That's the rule that a weapon's turn is held to.
  claim is_excused
    == (last_damage(points) is some(last)
      and last.score > next.score
      and heals(bonus, last.damage(flip, number_type), last.state != clean)
      and heals(bonus, next.damage(flip, number_type), next.state != clean))
}

// The `Line`s that leave a block along one axis, if they aren't all zeros.
pub type Memory {
  lags: Packed = Packed(),
  held_scores: Packed = Packed(),
  held_states: Packed = Packed(),
}

spec fn remembered(memory: Box<Memory>?, index: Int) -> Line {
  kept = memory else return zeros()
  Line {
    lag: u32.wrap(kept.value.lags.get(index)),
    held: Point {
      score: u32.wrap(kept.value.held_scores.get(index)),
      state: u32.wrap(kept.value.held_states.get(index)),
    },
  }
}

// Room for a sheet of losses of each kind. The clean ones are counted either as healing or as the
// formula's fault.
pub type Losses { clean: List<u32> = [], overflowed: List<u32> = [] }

pub fn Losses.new() -> Losses { Losses {} }

// A block's `Line`s along one axis. The lists are empty until one has something to remember. Along
// y and z they have whole rows, and not just the block's own lanes.
pub type Tracker {
  axis: Axis,
  lags: List<u32> = [],
  held_scores: List<u32> = [],
  held_states: List<u32> = [],
}
  claim @held_scores.size == @lags.size and @held_states.size == @lags.size

spec fn Tracker.line(self, index: Int) -> Line {
  Line {
    lag: @lags.get(index) else 0,
    held: Point { score: @held_scores.get(index) else 0, state: @held_states.get(index) else 0 },
  }
}

spec fn room_for(axis: Axis, block: Block) -> Int {
  match axis {
    :x => block.y.size * block.z.size
    :y => block.z.size * row_size
    :z => block.y.size * row_size
  }
}

pub fn Tracker.new(axis: Axis, block: Block, memory: Box<Memory>?) -> Tracker {
  claim every index in 0..room_for(axis, block) { result.line(index) == remembered(memory, index) }

  var tracker = Tracker { axis }
  if memory is some(kept) {
    tracker.make_room(block)
    kept.value.lags.unpack(edit tracker.lags)
    kept.value.held_scores.unpack(edit tracker.held_scores)
    kept.value.held_states.unpack(edit tracker.held_states)
  }

  tracker
}

fn Tracker.make_room(edit self, block: Block) {
  claim @axis == old @axis and @lags.size == max((old @lags).size, room_for(@axis, block))
  claim every index: Size { @line(index) == (old self).line(index) }

  size = match @axis {
    :x => block.line_count(:x)
    :y => block.z.size * row_size
    :z => block.y.size * row_size
  }

  @lags.grow_to(size, 0)
  @held_scores.grow_to(size, 0)
  @held_states.grow_to(size, 0)
}

pub fn Tracker.save(self, edit memory: Box<Memory>?) {
  // The next block is handed just what each line remembers.
  claim every index in 0..@lags.size { remembered(memory, index) == @line(index) }

  if @lags.is_empty() { return }
  var boxed = memory.take() else Box.of(Memory {})
  edit kept = boxed.value
  kept.lags.pack(@lags)
  kept.held_scores.pack(@held_scores)
  kept.held_states.pack(@held_states)
  if kept.lags.common() != 0 or kept.held_scores.common() != 0 or kept.held_states.common() != 0 {
    memory = boxed
  }
}

// Takes each move up to a lane of sheet `z`. `below` is sheet `z - 1`. `ceiling` is none if the
// block's element never heals.
pub fn Tracker.add_sheet(
  edit self,
  edit found: Backward,
  edit losses: Losses,
  block: Block,
  z: Size,
  sheet: Sheet,
  below: Sheet,
  may_fall: Bool,
  ceiling: Ceiling?,
) {
  spec expected = SheetMoves(old @axis, block, z, sheet, below)
  spec applies = expected.fit()
    and sheet.covers(block)
    and below.covers(block)
    and repeats_last_lane(sheet, block)
    and (old self).holds_only_in_holes(expected)
    and (may_fall or not expected.fall())

  // Whichever kernel is chosen, or none, the counts are those of walking each line a move at a
  // time.
  claim if applies {
    found.by_formula.tally.count + found.healing
        == (old found).by_formula.tally.count
          + (old found).healing
          + (old self).count_losses(expected, false)
      and found.by_overflow.tally.count
        == (old found).by_overflow.tally.count + (old self).count_losses(expected, true)
      and found.behind == (old found).behind + (old self).count_behind(expected)
  }

  claim if applies {
    found.healing == (old found).healing + (old self).count_healing(expected, ceiling)
  }

  claim if applies { @has_taken(old self, expected) }

  moves = SheetMoves(@axis, block, z, sheet, below)
  has_holes = sheet.has_holes() or (@axis is :z and below.has_holes())
  may_lose = has_holes or (may_fall and moves.has_fall())
  proof if applies {
    prove has_holes or @has_no_holes(moves)
    prove @axis != :x or moves.are_along_rows()
    if not may_lose {
      no_fall_no_loss(self, moves)
      if @lags.is_empty() { nothing_to_remember(self, moves) }
    }

    if ceiling is some(top) and not may_lose {
      tally.counts_nothing(@healing(moves, top), block.x.size, block.y.size)
    }
  }

  if not may_lose and @lags.is_empty() { return }

  @make_room(block)
  proof if applies {
    same_lines_take_same_moves(old self, self, moves)
    prove has_holes or @has_no_holes(moves)
  }

  if not may_lose {
    found.behind += if @axis is :x { @climb_rows(moves) } else { @climb_across_rows(moves) }
    return
  }

  losses.clean.grow_to(block.sheet_size(), 0)
  losses.overflowed.grow_to(block.sheet_size(), 0)
  found.behind += match @axis {
    :x if has_holes => @walk_rows(edit losses, moves)
    :x => @scan_rows(edit losses, moves)
    :y | :z => @cross_rows(edit losses, moves)
  }

  proof if applies {
    tally.same_count(losses.clean, (old self).losses(moves, false), block.x.size, block.y.size)
    tally.same_count(losses.overflowed, (old self).losses(moves, true), block.x.size, block.y.size)
    if max(sheet.worst_state, below.worst_state) == clean {
      clean_moves_have_clean_losses(old self, moves)
    }
  }

  if ceiling is some(top) {
    spec marked = (old self).healing(moves, top)
    prove if applies { moves.are_healing(marked, losses.clean, top) }

    found.healing += moves.remove_healing(edit losses.clean, top)
  }

  found.by_formula.add_losses(block, @axis, z, losses.clean)
  if max(sheet.worst_state, below.worst_state) != clean {
    found.by_overflow.add_losses(block, @axis, z, losses.overflowed)
  }
}

// The moves up to sheet `z` along one axis, from each point of `lower` to the same of `higher`.
// Both begin with the block's first own row. XORing a score with `flip` reverses
// the order of scores for defense, where it has every bit set, and changes nothing otherwise.
type SheetMoves { block: read Block, z: Size, lower: sheet.Lanes, higher: sheet.Lanes, flip: u32 }

inline fn SheetMoves.new(
  axis: Axis,
  block: Block,
  z: Size,
  sheet: Sheet,
  below: Sheet,
) -> SheetMoves {
  claim result.block == block and result.z == z and result.go_up(axis, sheet, below)

  // More defense should give less damage, so its scores are flipped upside down.
  claim every a: u32 {
    every b: u32 {
      ((a ^ result.flip) > (b ^ result.flip))
        == if block.span(axis).stat is :defense { a < b } else { a > b }
    }
  }

  lower = match axis {
    :x => sheet.from(row_size - 1)
    :y => sheet.from(0)
    :z => below.from(row_size)
  }

  flip = if block.span(axis).stat is :defense { u32.max_value() } else { 0 }
  SheetMoves { block, z, lower, higher: sheet.from(row_size), flip }
}

simd fn SheetMoves.has_fall(self) -> Bool {
  claim if @fit() { result == @fall() }

  simd512.enable()
  (own, flip) = (@block.own_lanes(), @flip)
  var falls = [u32(0); row_size]
  for y in 0..@block.y.size {
    invariant every x in 0..row_size {
      (falls[x] != 0) == any row in 1..y + 1 { @from(x, row).score > @to(x, row).score }
    }

    (before, after) = (blocks.row(@lower.scores, y), blocks.row(@higher.scores, y))
    spec falls_were = falls
    for k in 0..row_size {
      falls[k] |= max(before[k] ^ flip, after[k] ^ flip) ^ (after[k] ^ flip)
    }

    prove every x in 0..row_size {
      (falls[x] != 0) == (falls_were[x] != 0 or @from(x, y + 1).score > @to(x, y + 1).score)
    }
  }

  var fallen: u32 = 0
  for k in 0..row_size {
    invariant if @fit() {
      (fallen != 0) == any x in 1..min(k, @block.x.size + 1) { falls[x] != 0 }
    }

    fallen |= falls[k] & own[k]
  }

  fallen != 0
}

// Sets each loss that's a case of healing to 0, and returns how many there were.
simd fn SheetMoves.remove_healing(self, edit clean_losses: [u32], ceiling: Ceiling) -> u32 {
  claim every marked: List<u32> {
    if @fit() and @are_healing(marked, old clean_losses, ceiling) {
      result == count_own(marked, @block.x.size, @block.y.size)
        and count_own(old clean_losses, @block.x.size, @block.y.size)
          == count_own(clean_losses, @block.x.size, @block.y.size) + result
    }
  } by {
    if @fit() and @are_healing(marked, old clean_losses, ceiling) {
      tally.counts_add(old clean_losses, clean_losses, marked, @block.x.size, @block.y.size)
    }
  }

  simd512.enable()
  flip = @flip
  var counts = [u32(0); row_size]
  for y in 0..@block.y.size {
    invariant every row in 1..=@block.y.size {
      every x in 0..row_size {
        loss_at(clean_losses, x, row)
          == if row <= y and @heals(old clean_losses, ceiling, x, row) {
            0
          } else {
            loss_at(old clean_losses, x, row)
          }
      }
    }

    invariant every marked: List<u32> {
      if @fit() and @are_healing(marked, old clean_losses, ceiling) {
        every x in 1..=@block.x.size { counts[x] == tally.count_in_column(marked, x, y) }
      }
    }

    spec counts_were = counts
    edit losses = blocks.row(edit clean_losses, y + 1)
    scores = blocks.row(@higher.scores, y)
    for k in 0..row_size {
      is_excused = is_healing(losses[k], scores[k] ^ flip, flip, ceiling)
      counts[k] +%= if is_excused { 1 } else { 0 }
      losses[k] = if is_excused { 0 } else { losses[k] }
    }

    prove every x in 0..row_size {
      counts[x]
        == counts_were[x] +% (if @heals(old clean_losses, ceiling, x, y + 1) { 1 } else { 0 })
    }
  }

  sum_of_own(counts, @block)
}

inline fn sum_of_own(counts: [u32; row_size], block: Block) -> u32 {
  claim every sizes: List<u32> {
    if block.x.size < row_size and block.y.size <= 32 and every x in 1..=block.x.size {
      counts[x] == tally.count_in_column(sizes, x, block.y.size)
    } {
      result == count_own(sizes, block.x.size, block.y.size)
    }
  } by {
    tally.columns_add_up(sizes, block.x.size, block.y.size)
  }

  own = block.own_lanes()
  var sum: u32 = 0
  for k in 0..row_size {
    invariant every sizes: List<u32> {
      if block.x.size < row_size and block.y.size <= 32 and every x in 1..=block.x.size {
        counts[x] == tally.count_in_column(sizes, x, block.y.size)
      } {
        sum <= 32 * k
          and sum == tally.count_by_columns(sizes, min(k - 1, block.x.size), block.y.size)
      }
    }

    sum +%= counts[k] & own[k]
  }

  sum
}

// Each of the rest takes the moves, fills in the losses and returns how many points are behind.
// This one is for y and z, where each lane is a line of its own.
simd fn Tracker.cross_rows(edit self, edit losses: Losses, moves: SheetMoves) -> u32 {
  spec applies = moves.fit() and old @axis != :x
  claim if applies {
    @has_taken(old self, moves) and losses.are_from(old self, moves, moves.block.y.size)
  }

  claim if applies { result == (old self).count_behind(moves) }

  simd512.enable()
  flip = moves.flip
  var behind = [u32(0); row_size]
  for y in 0..moves.block.y.size {
    invariant if applies {
      @has_crossed(old self, moves, y) and losses.are_from(old self, moves, y)
    }

    invariant if applies { (old self).counts_by_lane(behind, moves, y) }

    index = if @axis is :y { moves.z - 1 } else { y }
    spec (was, behind_was) = (self, behind)
    edit lags = blocks.row(edit @lags, index)
    edit held_scores = blocks.row(edit @held_scores, index)
    edit held_states = blocks.row(edit @held_states, index)
    edit clean_losses = blocks.row(edit losses.clean, y + 1)
    edit overflow_losses = blocks.row(edit losses.overflowed, y + 1)
    (before, states_before) = (blocks.row(moves.lower.scores, y), blocks.row(moves.lower.states, y))
    (after, states_after) = (blocks.row(moves.higher.scores, y), blocks.row(moves.higher.states, y))
    for k in 0..row_size {
      move = Line {
        lag: lags[k],
        held: Point { score: held_scores[k], state: held_states[k] },
      }.move(
        Point { score: before[k] ^ flip, state: states_before[k] },
        Point { score: after[k] ^ flip, state: states_after[k] },
      )

      lags[k] = move.line.lag
      held_scores[k] = move.line.held.score
      held_states[k] = move.line.held.state
      clean_losses[k] = move.clean_loss
      overflow_losses[k] = move.overflow_loss
      behind[k] +%= move.behind
    }

    prove every x in 0..row_size {
      move = was.line(index * row_size + x).move(moves.from(x, y + 1), moves.to(x, y + 1))
      @line(index * row_size + x) == move.line
        and losses.has(move, x, y + 1)
        and behind[x] == behind_was[x] +% move.behind
    }

    prove if applies {
      every x in 1..=moves.block.x.size {
        was.line(index * row_size + x).move(moves.from(x, y + 1), moves.to(x, y + 1))
          == (old self).move_to(moves, x, y + 1)
      }
    }
  }

  sum_of_own(behind, moves.block)
}

// Along x, a row is one line. This takes it a move at a time, which holes need.
fn Tracker.walk_rows(edit self, edit losses: Losses, moves: SheetMoves) -> u32 {
  spec applies = moves.fit() and old @axis == :x
  claim if applies {
    @has_taken(old self, moves) and losses.are_from(old self, moves, moves.block.y.size)
  }

  claim if applies { result == (old self).count_behind(moves) }

  var behind: u32 = 0
  for y in 0..moves.block.y.size {
    invariant if applies {
      @has_walked(old self, moves, y) and losses.are_from(old self, moves, y)
    }

    index = (moves.z - 1) * moves.block.y.size + y
    var line = Line {
      lag: @lags[index],
      held: Point { score: @held_scores[index], state: @held_states[index] },
    }

    spec behind_before = behind
    for k in y * row_size + 1..y * row_size + moves.block.x.size + 1 {
      spec done = k - y * row_size - 1

      invariant if applies {
        line
          == if done == 0 {
            (old self).line(index)
          } else {
            (old self).move_to(moves, done, y + 1).line
          }
      }

      invariant if applies {
        losses.are_from(old self, moves, y)
          and every x in 1..done + 1 { losses.has((old self).move_to(moves, x, y + 1), x, y + 1) }
      }

      invariant if applies {
        behind == behind_before + tally.count_in_row((old self).behind(moves), done, y + 1)
      }

      move = line.move(
        Point { score: moves.lower.scores[k] ^ moves.flip, state: moves.lower.states[k] },
        Point { score: moves.higher.scores[k] ^ moves.flip, state: moves.higher.states[k] },
      )

      line = move.line
      losses.clean[row_size + k] = move.clean_loss
      losses.overflowed[row_size + k] = move.overflow_loss
      behind += move.behind
    }

    (@lags[index], @held_scores[index], @held_states[index]) =
      (line.lag, line.held.score, line.held.state)
  }

  behind
}

// With no holes along x, the best score so far is a running maximum.
simd fn Tracker.scan_rows(edit self, edit losses: Losses, moves: SheetMoves) -> u32 {
  spec applies =
    moves.fit() and old @axis == :x and (old self).has_no_holes(moves) and moves.are_along_rows()
  claim if applies {
    @has_taken(old self, moves) and losses.are_from(old self, moves, moves.block.y.size)
  }

  claim if applies { result == (old self).count_behind(moves) }

  simd512.enable()
  flip = moves.flip
  var behind = [u32(0); row_size]
  for y in 0..moves.block.y.size {
    invariant if applies {
      @has_walked(old self, moves, y) and losses.are_from(old self, moves, y)
    }

    invariant if applies { (old self).counts_by_lane(behind, moves, y) }

    spec behind_was = behind
    edit lag = @lags[(moves.z - 1) * moves.block.y.size + y]
    edit clean_losses = blocks.row(edit losses.clean, y + 1)
    edit overflow_losses = blocks.row(edit losses.overflowed, y + 1)
    (before, states_before) = (blocks.row(moves.lower.scores, y), blocks.row(moves.lower.states, y))
    (scores, states) = (blocks.row(moves.higher.scores, y), blocks.row(moves.higher.states, y))
    best_before = (scores[0] ^ flip) + lag
    var after = [u32(0); row_size], best = [u32(0); row_size]
    for k in 0..row_size { after[k] = scores[k] ^ flip }
    for k in 0..row_size { best[k] = max(after[k], best_before) }
    best = running_max(best)
    proof if applies {
      prove every x in 0..row_size { after[x] == moves.to(x, y + 1).score }
      lags_behind_best(old self, moves, best, y + 1)
    }

    for k in 0..row_size { behind[k] +%= min(best[k] -% after[k], 1) }
    prove if applies {
      every x in 1..=moves.block.x.size {
        behind[x] == behind_was[x] +% (old self).move_to(moves, x, y + 1).behind
      }
    }

    for k in 0..row_size {
      loss = max(before[k] ^ flip, after[k]) -% after[k]
      clean_loss = if (states_before[k] | states[k]) == clean { loss } else { 0 }
      clean_losses[k] = clean_loss
      overflow_losses[k] = loss ^ clean_loss
    }

    lag = best[row_size - 1] - after[row_size - 1]

    prove if applies {
      every x in 1..=moves.block.x.size {
        losses.has((old self).move_to(moves, x, y + 1), x, y + 1)
      }
    }
  }

  sum_of_own(behind, moves.block)
}

inline fn running_max(row: [u32; row_size]) -> [u32; row_size] {
  claim result[0] == row[0] and every k in 1..row_size { result[k] == max(result[k - 1], row[k]) }

  prove is_max_over(row, row, 1)
  spread(spread(spread(spread(spread(spread(row, 1), 2), 4), 8), 16), 32)
}

inline fn spread(row: [u32; row_size], distance: Size) -> [u32; row_size] {
  claim every first: [u32; row_size] {
    if distance > 0 and is_max_over(row, first, distance) {
      is_max_over(result, first, 2 * distance)
    }
  }

  var moved = [u32(0); row_size]
  for k in 0..row_size {
    moved[k] = row[if k < distance { k } else { k - distance }]
  }

  for k in 0..row_size { moved[k] = max(moved[k], row[k]) }
  moved
}

// With no falls or holes, there are no losses, and a line can only be catching up. This is for x.
simd fn Tracker.climb_rows(edit self, moves: SheetMoves) -> u32 {
  spec applies = moves.fit()
    and old @axis == :x
    and (old self).has_no_holes(moves)
    and moves.are_along_rows()
    and not moves.fall()
  claim if applies {
    @has_taken(old self, moves) and result == (old self).count_behind(moves)
  }

  simd512.enable()
  flip = moves.flip
  var behind = [u32(0); row_size]
  for y in 0..moves.block.y.size {
    invariant if applies {
      @has_walked(old self, moves, y) and (old self).counts_by_lane(behind, moves, y)
    }

    edit lag = @lags[(moves.z - 1) * moves.block.y.size + y]
    scores = blocks.row(moves.higher.scores, y)
    best = (scores[0] ^ flip) + lag
    proof if applies {
      climbing_is_running_best(moves, best, y + 1)
      lags_behind_best(old self, moves, moves.climbed(best, y + 1), y + 1)
    }

    for k in 0..row_size {
      behind[k] +%= if (scores[k] ^ flip) < best { 1 } else { 0 }
    }

    lag = best - min(best, scores[row_size - 1] ^ flip)
  }

  sum_of_own(behind, moves.block)
}

// The same, for y and z.
simd fn Tracker.climb_across_rows(edit self, moves: SheetMoves) -> u32 {
  spec applies = moves.fit() and old @axis != :x and (old self).has_no_holes(moves)
  claim if applies {
    @has_taken(old self, moves) and result == (old self).count_behind(moves)
  }

  simd512.enable()
  flip = moves.flip
  var behind = [u32(0); row_size]
  for y in 0..moves.block.y.size {
    invariant if applies {
      @has_crossed(old self, moves, y) and (old self).counts_by_lane(behind, moves, y)
    }

    spec (behind_was, index) = (behind, if @axis is :y { moves.z - 1 } else { y })
    edit lags = blocks.row(edit @lags, if @axis is :y { moves.z - 1 } else { y })
    (before, after) = (blocks.row(moves.lower.scores, y), blocks.row(moves.higher.scores, y))
    for k in 0..row_size {
      lag = max((before[k] ^ flip) +% lags[k], after[k] ^ flip) -% (after[k] ^ flip)
      lags[k] = lag
      behind[k] +%= min(lag, 1)
    }

    prove if applies {
      every x in 1..=moves.block.x.size {
        move = (old self).move_to(moves, x, y + 1)
        @line(index * row_size + x) == move.line and behind[x] == behind_was[x] +% move.behind
      }
    }
  }

  sum_of_own(behind, moves.block)
}
