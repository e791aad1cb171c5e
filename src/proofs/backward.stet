// What a sheet's moves come to if each line is walked a move at a time, which is what each of the
// vector kernels has to match. Rows are numbered from 1, as in a sheet.
part of backward

spec fn zeros() -> Line { Line { lag: 0, held: Point { score: 0, state: clean } } }

spec fn point(lanes: sheet.Lanes, k: Int, flip: u32) -> Point {
  Point { score: (lanes.scores.get(k) else 0) ^ flip, state: lanes.states.get(k) else 0 }
}

spec fn SheetMoves.from(self, x: Int, y: Int) -> Point {
  point(@lower, (y - 1) * row_size + x, @flip)
}

spec fn SheetMoves.to(self, x: Int, y: Int) -> Point {
  point(@higher, (y - 1) * row_size + x, @flip)
}

spec fn SheetMoves.fit(self) -> Bool {
  1 <= @block.x.size < row_size and 1 <= @block.y.size <= 32 and 1 <= @z <= 32
}

spec fn SheetMoves.line_index(self, axis: Axis, x: Int, y: Int) -> Int {
  match axis {
    :x => (@z - 1) * @block.y.size + y - 1
    :y => (@z - 1) * row_size + x
    :z => (y - 1) * row_size + x
  }
}

// The move up to lane x of row y.
spec fn Tracker.move_to(self, moves: SheetMoves, x: Int, y: Int) -> Move {
  decreases max(x, 0) + max(y, 0)

  line = if @axis is :x and x > 1 {
    @move_to(moves, x - 1, y).line
  } else if @axis is :y and y > 1 {
    @move_to(moves, x, y - 1).line
  } else {
    @line(moves.line_index(@axis, x, y))
  }

  line.move(moves.from(x, y), moves.to(x, y))
}

// A sheet with a 1 for each point that's behind.
spec fn Tracker.behind(self, moves: SheetMoves) -> [u32] {
  opaque

  claim every y in 1..=32 {
    every x in 0..row_size { is_set(result, x, y) == (@move_to(moves, x, y).behind != 0) }
  }

  range_list(0, blocks.max_sheet_size).map(k => @move_to(moves, k % row_size, k / row_size).behind)
}

spec fn Tracker.count_behind(self, moves: SheetMoves) -> Int {
  count_own(@behind(moves), moves.block.x.size, moves.block.y.size)
}

// Says whether each line remembers what it would after its last move in this sheet.
spec fn Tracker.has_taken(self, before: Tracker, moves: SheetMoves) -> Bool {
  (lanes, rows) = (moves.block.x.size, moves.block.y.size)
  @axis == before.axis
    and match @axis {
      :x => every y in 1..=rows {
        @line(moves.line_index(:x, lanes, y)) == before.move_to(moves, lanes, y).line
      }
      :y => every x in 1..=lanes {
        @line(moves.line_index(:y, x, rows)) == before.move_to(moves, x, rows).line
      }
      :z => every y in 1..=rows {
        every x in 1..=lanes {
          @line(moves.line_index(:z, x, y)) == before.move_to(moves, x, y).line
        }
      }
    }
    and @keeps_others(before, moves)
}

// Along x and y, each sheet has lines of its own.
spec fn Tracker.keeps_others(self, before: Tracker, moves: SheetMoves) -> Bool {
  size = if @axis is :x { moves.block.y.size } else { row_size }
  @axis == before.axis
    and (@axis is :z or every index: Size {
      (moves.z - 1) * size <= index < (moves.z - 1) * size + size
        or @line(index) == before.line(index)
    })
}

spec fn Losses.has(self, move: Move, x: Int, y: Int) -> Bool {
  @clean.get(y * row_size + x) == move.clean_loss
    and @overflowed.get(y * row_size + x) == move.overflow_loss
}

spec fn Losses.are_from(self, tracker: Tracker, moves: SheetMoves, rows: Int) -> Bool {
  every y in 1..rows + 1 {
    every x in 1..=moves.block.x.size { @has(tracker.move_to(moves, x, y), x, y) }
  }
}

// Says whether the first `rows` rows are done, along y or z.
spec fn Tracker.has_crossed(self, before: Tracker, moves: SheetMoves, rows: Int) -> Bool {
  @keeps_others(before, moves) and every x in 1..=moves.block.x.size {
    if @axis is :y {
      index = moves.line_index(:y, x, 1)
      @line(index)
        == if rows == 0 { before.line(index) } else { before.move_to(moves, x, rows).line }
    } else {
      every y in 1..=moves.block.y.size {
        index = moves.line_index(:z, x, y)
        @line(index) == if y > rows { before.line(index) } else { before.move_to(moves, x, y).line }
      }
    }
  }
}

// The same, along x.
spec fn Tracker.has_walked(self, before: Tracker, moves: SheetMoves, rows: Int) -> Bool {
  @keeps_others(before, moves) and every y in 1..=moves.block.y.size {
    index = moves.line_index(:x, 1, y)
    @line(index)
      == if y > rows {
        before.line(index)
      } else {
        before.move_to(moves, moves.block.x.size, y).line
      }
  }
}

spec fn Tracker.counts_by_lane(
  self,
  behind: [u32; row_size],
  moves: SheetMoves,
  rows: Int,
) -> Bool {
  every x in 1..=moves.block.x.size {
    behind[min(x, row_size - 1)] == tally.count_in_column(@behind(moves), x, rows)
  }
}

// The quicker kernels are for moves with no hole, where a line has no point to hold on to.
spec fn Tracker.has_no_holes(self, moves: SheetMoves) -> Bool {
  every y in 1..=moves.block.y.size {
    every x in 1..=moves.block.x.size {
      moves.from(x, y).state != hole
        and moves.to(x, y).state != hole
        and @line(moves.line_index(@axis, x, y)).held == zeros().held
    }
  }
}

spec fn SheetMoves.fall(self) -> Bool {
  any y in 1..=@block.y.size {
    any x in 1..=@block.x.size { @from(x, y).score > @to(x, y).score }
  }
}

// Each move begins where the one on its left ended, and the spare lanes repeat the last own one.
spec fn SheetMoves.are_along_rows(self) -> Bool {
  every y in 1..=@block.y.size {
    every x in 1..row_size {
      @from(x, y) == @to(x - 1, y)
        and (x <= @block.x.size or @to(x, y).score == @to(@block.x.size, y).score)
    }
  }
}

// Says whether `best` has the best score up to each lane of row y, starting from `first`.
spec fn SheetMoves.has_running_best(self, best: [u32], first: Int, y: Int) -> Bool {
  best.size == row_size
    and best[0] == first
    and every x in 1..row_size { best[x] == max(best[x - 1], @to(x, y).score) }
}

// Says whether each lane has the greatest of the `width` lanes of `row` that end there.
spec fn is_max_over(spread_out: [u32; row_size], row: [u32; row_size], width: Int) -> Bool {
  every k in 0..row_size {
    (every j in max(k + 1 - width, 0)..k + 1 { row[j] <= spread_out[k] })
      and any j in max(k + 1 - width, 0)..k + 1 { row[j] == spread_out[k] }
  }
}

proof fn lags_behind_best(tracker: Tracker, moves: SheetMoves, best: [u32], y: Int) {
  require tracker.axis is :x,
    moves.fit(),
    tracker.has_no_holes(moves),
    moves.are_along_rows(),
    1 <= y <= moves.block.y.size
  require moves.has_running_best(
    best,
    moves.to(0, y).score + tracker.line(moves.line_index(:x, 1, y)).lag,
    y,
  )

  claim every x in 1..=moves.block.x.size {
    move = tracker.move_to(moves, x, y)
    move.line.held == zeros().held and move.line.lag == best[x] - moves.to(x, y).score
  }

  claim best[row_size - 1] == best[moves.block.x.size]

  prove every x in moves.block.x.size..row_size { best[x] == best[moves.block.x.size] }
}

proof fn climbing_is_running_best(moves: SheetMoves, first: u32, y: Int) {
  require moves.fit(),
    moves.are_along_rows(),
    not moves.fall(),
    1 <= y <= moves.block.y.size,
    first >= moves.to(0, y).score

  claim moves.has_running_best(moves.climbed(first, y), first, y)
}

spec fn SheetMoves.climbed(self, first: u32, y: Int) -> [u32] {
  range_list(0, row_size).map(x => max(first, @to(x, y).score))
}

// A sheet with each move's loss of one kind.
spec fn Tracker.losses(self, moves: SheetMoves, by_overflow: Bool) -> [u32] {
  opaque

  claim every y in 1..=32 {
    every x in 0..row_size {
      move = @move_to(moves, x, y)
      is_set(result, x, y)
        == ((if by_overflow { move.overflow_loss } else { move.clean_loss }) != 0)
    }
  }

  range_list(0, blocks.max_sheet_size).map(k => {
    move = @move_to(moves, k % row_size, k / row_size)
    if by_overflow { move.overflow_loss } else { move.clean_loss }
  })
}

spec fn Tracker.count_losses(self, moves: SheetMoves, by_overflow: Bool) -> Int {
  count_own(@losses(moves, by_overflow), moves.block.x.size, moves.block.y.size)
}

// A sheet with a 1 for each move that's a case of healing.
spec fn Tracker.healing(self, moves: SheetMoves, ceiling: Ceiling) -> [u32] {
  opaque

  claim every y in 1..=32 {
    every x in 0..row_size { is_set(result, x, y) == @heals(moves, ceiling, x, y) }
  }

  range_list(0, blocks.max_sheet_size)
    .map(k => if @heals(moves, ceiling, k % row_size, k / row_size) { u32(1) } else { 0 })
}

spec fn Tracker.heals(self, moves: SheetMoves, ceiling: Ceiling, x: Int, y: Int) -> Bool {
  is_healing(@move_to(moves, x, y).clean_loss, moves.to(x, y).score, moves.flip, ceiling)
}

spec fn Tracker.count_healing(self, moves: SheetMoves, ceiling: Ceiling?) -> Int {
  top = ceiling else return 0
  count_own(@healing(moves, top), moves.block.x.size, moves.block.y.size)
}

spec fn loss_at(losses: [u32], x: Int, y: Int) -> u32 { losses.get(y * row_size + x) else 0 }

spec fn SheetMoves.heals(self, losses: [u32], ceiling: Ceiling, x: Int, y: Int) -> Bool {
  is_healing(loss_at(losses, x, y), @to(x, y).score, @flip, ceiling)
}

// Says whether `marked` has just the losses that are cases of healing.
spec fn SheetMoves.are_healing(self, marked: [u32], losses: [u32], ceiling: Ceiling) -> Bool {
  every y in 1..=@block.y.size {
    every x in 1..=@block.x.size { is_set(marked, x, y) == @heals(losses, ceiling, x, y) }
  }
}

// Says whether a line only holds on to a point if it comes into this sheet in a hole.
spec fn Tracker.holds_only_in_holes(self, moves: SheetMoves) -> Bool {
  every y in 1..=moves.block.y.size {
    every x in 1..=moves.block.x.size {
      first = moves.from(if @axis is :x { 1 } else { x }, if @axis is :y { 1 } else { y })
      first.state == hole or @line(moves.line_index(@axis, x, y)).held == zeros().held
    }
  }
}

proof fn same_lines_take_same_moves(a: Tracker, b: Tracker, moves: SheetMoves) {
  require moves.fit(), a.axis == b.axis, every index: Size { a.line(index) == b.line(index) }

  claim every y in 1..=moves.block.y.size {
    every x in 1..=moves.block.x.size { a.move_to(moves, x, y) == b.move_to(moves, x, y) }
  }

  claim a.count_behind(moves) == b.count_behind(moves) by {
    prove every y in 1..=moves.block.y.size {
      every x in 1..=moves.block.x.size { a.move_to(moves, x, y) == b.move_to(moves, x, y) }
    }

    tally.same_count(a.behind(moves), b.behind(moves), moves.block.x.size, moves.block.y.size)
  }
}

proof fn no_fall_no_loss(tracker: Tracker, moves: SheetMoves) {
  require moves.fit(), tracker.has_no_holes(moves), not moves.fall()

  claim tracker.count_losses(moves, false) == 0 and tracker.count_losses(moves, true) == 0

  tally.counts_nothing(tracker.losses(moves, false), moves.block.x.size, moves.block.y.size)
  tally.counts_nothing(tracker.losses(moves, true), moves.block.x.size, moves.block.y.size)
}

proof fn clean_moves_have_clean_losses(tracker: Tracker, moves: SheetMoves) {
  require moves.fit()
  require every y in 1..=moves.block.y.size {
    every x in 1..=moves.block.x.size {
      moves.from(x, y).state == clean and moves.to(x, y).state == clean
    }
  }

  claim tracker.count_losses(moves, true) == 0

  tally.counts_nothing(tracker.losses(moves, true), moves.block.x.size, moves.block.y.size)
}

proof fn nothing_to_remember(tracker: Tracker, moves: SheetMoves) {
  require moves.fit(), tracker.has_no_holes(moves), not moves.fall(), tracker.lags.is_empty()

  claim tracker.count_behind(moves) == 0 and tracker.has_taken(tracker, moves)

  prove every y in 1..=moves.block.y.size {
    every x in 1..=moves.block.x.size {
      tracker.move_to(moves, x, y).line == zeros() and tracker.move_to(moves, x, y).behind == 0
    }
  }

  tally.counts_nothing(tracker.behind(moves), moves.block.x.size, moves.block.y.size)
}

// Says whether each move goes to a lane of the sheet, from the one below it along the axis.
spec fn SheetMoves.go_up(self, axis: Axis, sheet: Sheet, below: Sheet) -> Bool {
  every y in 1..=@block.y.size {
    every x in 0..row_size {
      k = y * row_size + x
      @to(x, y) == point_of(sheet, k, @flip)
        and @from(x, y) == match axis {
          :x => point_of(sheet, k - 1, @flip)
          :y => point_of(sheet, k - row_size, @flip)
          :z => point_of(below, k, @flip)
        }
    }
  }
}

spec fn point_of(of: Sheet, k: Int, flip: u32) -> Point {
  Point { score: (of.scores.get(k) else 0) ^ flip, state: of.states.get(k) else 0 }
}

// Says whether the lanes past a block's last own one repeat it.
spec fn repeats_last_lane(of: Sheet, block: Block) -> Bool {
  every y in 1..=block.y.size {
    every x in block.x.size..row_size {
      of.scores.get(y * row_size + x) == of.scores.get(y * row_size + block.x.size)
    }
  }
}
