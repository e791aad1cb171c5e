// Audits one block at a time, on one core.
import cpu/simd512
import ./audit { Audit }
import ./backward { Losses, Memory, Tracker }
import ./blocks { Axis, Block }
import ./machine { Machine }
import ./marks { Marks }
import ./packed { Packed }
import ./program { Program }
import ./sheet { Sheet, clean, hole }
import ./stretches { Finder }

// What a block's lines along one axis carry into the next block.
pub data Face { flat: Packed = Packed.zeros(), memory: Box<Memory>? = none }

// `found` has a trend for each axis, and the rest is room to work in. `changes` has the block's
// steps that change the outcome, and `breaks` those that leave a hole, if there are any.
pub type Worker {
  pub readonly found: Audit,
  machine: Machine,
  changes: Marks = Marks(),
  breaks: Marks? = none,
  sheet: Sheet = Sheet {},
  below: Sheet = Sheet {},
  losses: Losses = Losses(),
  finder: Finder = Finder(),
}

pub fn Worker.new(found: Audit, program: Program) -> Worker {
  Worker { found, machine: Machine(program) }
}

pub fn Worker.add_block(
  edit self,
  program: Program,
  block: Block,
  edit x: Face,
  edit y: Face,
  edit z: Face,
) {
  var trackers = [
    Tracker(:x, block, x.memory),
    Tracker(:y, block, y.memory),
    Tracker(:z, block, z.memory),
  ]
  @compare(program, block, edit trackers)
  (x.memory, y.memory, z.memory) =
    (trackers[0].memory(), trackers[1].memory(), trackers[2].memory())

  if edit @breaks is some(breaks) { breaks.add_all(@changes) }
  @find_stretches(block, :x, edit x)
  @find_stretches(block, :y, edit y)
  @find_stretches(block, :z, edit z)
  @breaks = none
}

fn Worker.find_stretches(edit self, block: Block, axis: Axis, edit face: Face) {
  edit found = @found.trends[Int(axis)].stretches
  @finder.add_block(edit found, edit face.flat, block, axis, @changes, @breaks)
}

fn Worker.compare(edit self, program: Program, block: Block, edit trackers: [Tracker]) {
  @machine.start(program, block)
  @changes.clear()
  for z in 0..=block.z.size {
    @machine.run(block, z)
    swap(edit @sheet, edit @below)
    @sheet.read(@machine, block, program.number_type)
    if z == 0 { continue }

    @found.faults.add_scores(@sheet.lowest, @sheet.highest, program.number_type)
    if @sheet.worst_state != clean {
      @found.faults.add_sheet(block, z, program, @machine.overflow(), @machine.zero())
    }

    @mark(block, z)
    for axis, edit tracker in trackers {
      tracker.add_sheet(edit @found.trends[axis].backward, edit @losses, block, z, @sheet, @below)
    }
  }
}

simd fn Worker.mark(edit self, block: Block, z: Size) {
  simd512.enable()
  @changes.add_sheet(block, z, @sheet.scores, @below.scores, (a, b) => a != b)
  if not (@sheet.has_holes() or @below.has_holes()) { return }

  @changes.add_sheet(block, z, @sheet.states, @below.states, (a, b) => (a == hole) != (b == hole))
  var breaks = @breaks.take() else Marks()
  breaks.add_sheet(block, z, @sheet.states, @below.states, (a, _) => a == hole)
  @breaks = breaks
}
