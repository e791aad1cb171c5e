// Audits one block at a time, on one core.
import cpu/simd512
import ./audit { Audit }
import ./backward { Losses, Memory, Tracker }
import ./blocks { Axis, Block, row_size }
import ./formula { Range }
import ./healing
import ./machine { Machine }
import ./marks { Marks }
import ./packed { Packed }
import ./program { Program }
import ./sheet { Sheet, clean, hole }
import ./stretches { Finder }

// What a block's lines along one axis carry into the next block.
pub data Face { flat: Packed = Packed(), memory: Box<Memory>? = none }

// `found` has a trend for each axis, and the rest is room to work in. `changes` has the block's
// moves that change the outcome, and `breaks` those that leave a hole, if there are any.
pub type Worker {
  pub readonly found: Audit,
  machine: Machine,
  changes: Marks = Marks(),
  breaks: Marks? = none,
  narrow: List<u16> = List.filled(blocks.max_sheet_size, u16(0)),
  narrow_below: List<u16> = List.filled(blocks.max_sheet_size, u16(0)),
  damage: List<i32> = [],
  sheet: Sheet = Sheet {},
  below: Sheet = Sheet {},
  losses: Losses = Losses(),
  finder: Finder = Finder(),
}

pub fn Worker.new(found: Audit, program: Program) -> Worker {
  Worker { found, machine: Machine(program) }
}

// The blocks that differ only in their element have to come one after another, in order.
pub fn Worker.add_block(
  edit self,
  program: Program,
  block: Block,
  edit x: Face,
  edit y: Face,
  edit z: Face,
) {
  if block.element == 0 { @machine.share(program, block) }
  @machine.start(program, block)
  has_memory = x.memory is not none or y.memory is not none or z.memory is not none
  if has_memory or not @compare_quickly(program, block) {
    var trackers = [
      Tracker(:x, block, x.memory),
      Tracker(:y, block, y.memory),
      Tracker(:z, block, z.memory),
    ]
    @compare_fully(program, block, edit trackers)
    trackers[0].save(edit x.memory)
    trackers[1].save(edit y.memory)
    trackers[2].save(edit z.memory)
  }

  @find_stretches(block, :x, edit x)
  @find_stretches(block, :y, edit y)
  @find_stretches(block, :z, edit z)
  @breaks = none
}

fn Worker.find_stretches(edit self, block: Block, axis: Axis, edit face: Face) {
  edit found = @found.trends[Int(axis)].stretches
  @finder.add_block(edit found, edit face.flat, block, axis, @changes, @breaks)
  if block.span(axis).is_last() { face = Face {} }
}

// Most blocks have nothing wrong in them, and can be compared in 16-bit lanes. For any other, this
// gives up and returns false, having counted nothing.
fn Worker.compare_quickly(edit self, program: Program, block: Block) -> Bool {
  base = @machine.narrow_base(program) else return false
  var lowest = u16.max_value(), highest: u16 = 0
  for z in 0..=block.z.size {
    swap(edit @narrow, edit @narrow_below)
    if z < 2 or not @machine.has_same_damage_in_each_sheet() {
      @machine.run(block, z)
      @machine.narrow_damage(edit @narrow[..block.sheet_size()], base)
    }

    if z > 0 and @changes.compare(block, z, @narrow, @narrow_below) { return false }

    // With nothing backward, the least and greatest damage are at corners of the block.
    if z == 1 or z == block.z.size {
      for corner in [
        row_size + 1,
        2 * row_size - 1,
        block.y.size * row_size + 1,
        block.sheet_size() - 1,
      ] {
        (lowest, highest) = (min(lowest, @narrow[corner]), max(highest, @narrow[corner]))
      }
    }
  }

  @found.faults.widen(Range { low: base + lowest, high: base + highest })
  true
}

fn Worker.compare_fully(edit self, program: Program, block: Block, edit trackers: [Tracker]) {
  @changes.clear()
  @damage.grow_to(block.sheet_size(), 0)
  ceiling = healing.ceiling_for(program.bonus(block.element), program.number_type)
  for z in 0..=block.z.size {
    @machine.run(block, z)
    swap(edit @sheet, edit @below)
    @sheet.read(@machine, edit @damage[..block.sheet_size()], program.number_type)
    if z == 0 { continue }

    @found.faults.add_scores(@sheet.lowest, @sheet.highest, program.number_type)
    if @sheet.worst_state != clean {
      @found.faults.add_sheet(block, z, program, @machine.overflow(), @machine.zero())
    }

    may_fall = @mark(block, z)
    for axis, edit tracker in trackers {
      tracker.add_sheet(
        edit @found.trends[axis].backward,
        edit @losses,
        block,
        z,
        @sheet,
        @below,
        may_fall,
        ceiling,
      )
    }
  }

  if edit @breaks is some(breaks) { breaks.add_all(@changes) }
}

// Marks the moves up to sheet `z`. Returns false if it has seen that none of them is backward.
simd fn Worker.mark(edit self, block: Block, z: Size) -> Bool {
  simd512.enable()
  has_holes = @sheet.has_holes() or @below.has_holes()
  least = min(@sheet.lowest, @below.lowest)
  if not has_holes and max(@sheet.highest, @below.highest) - least < 1 << 16 {
    @sheet.narrow(edit @narrow[..block.sheet_size()], least)
    @below.narrow(edit @narrow_below[..block.sheet_size()], least)
    return @changes.compare(block, z, @narrow, @narrow_below)
  }

  @changes.add_sheet(block, z, @sheet.scores, @below.scores, (a, b) => a != b)
  if not has_holes { return true }

  @changes.add_sheet(block, z, @sheet.states, @below.states, (a, b) => (a == hole) != (b == hole))
  var breaks = @breaks.take() else Marks()
  breaks.add_sheet(block, z, @sheet.states, @below.states, (a, _) => a == hole)
  @breaks = breaks
  true
}
