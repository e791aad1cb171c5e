// Runs a formula over every combination in range.
//
// A sweep takes one stat from the bottom of its range to the top. Each lane holds one combination
// of the other stats, so the next step up is always the same lane of the next row. The lanes are
// cut into blocks, which are shared among the cores.
import cores
import parallel
import cpu/simd512
import ./marks { Marks }
import ./packed { Packed }
import ./blocks { Block, Grid }
import ./sheet { Sheet }
import ./wavefront
import ./backward { Backward }
import ./expression { Stat }
import ./faults { Faults }
import ./formula { Combination, Formula }
import ./machine { Machine, Plan }
import ./program
import ./stretches { Stretches }
import ./tally { Row }

// What one step up in a stat does.
pub data Trend { stat: Stat, backward: Backward = Backward {}, stretches: Stretches = Stretches {} }

// A stat whose range is a single value has no trend.
pub data Audit { faults: Faults, trends: List<Trend> }

const parts = 64

// Tests lower `max_sizes`, to cut the ranges into smaller blocks.
pub fn run(formula: Formula, max_sizes: [Size; 3] = [blocks.row_size; 3]) -> Audit {
  (compiled, grid) = (program.compile(formula), Grid(formula, max_sizes))
  plan = Plan(compiled, grid.z.span(0).stat)
  trends = [grid.x, grid.y, grid.z].map(cut => Trend { stat: cut.span(0).stat })
  var found = Audit { faults: Faults(formula.steps.size), trends }
  workers = wavefront.run(
    grid.x.count,
    grid.y.count,
    cores.count(),
    Worker { found },
    List<Face>(),
    (edit job) => {
      job.along_x.grow_to(grid.z.count * grid.element_count, Face {})
      job.along_y.grow_to(grid.z.count * grid.element_count, Face {})
      var along_z = List.filled(grid.element_count, Face {})
      for z in 0..grid.z.count {
        for element in 0..grid.element_count {
          block = Block { x: grid.x.span(job.x), y: grid.y.span(job.y), z: grid.z.span(z), element }
          face = z * grid.element_count + element
          job.worker.add_block(
            formula,
            plan,
            block,
            edit job.along_x[face],
            edit job.along_y[face],
            edit along_z[element],
          )
        }
      }
    },
  )

  for worker in workers {
    found.faults.join(worker.found.faults)
    for axis, trend in worker.found.trends {
      found.trends[axis].stretches.join(trend.stretches, trend.stat)
    }
  }

  found.trends.retain(trend => formula.range(trend.stat).size() > 1)
  found.trends.sort_by(trend => Int(trend.stat))
  for edit trend in found.trends {
    trend.backward = sweep(formula, Plan(compiled, trend.stat), 4 * max_sizes[0]).trend.backward
  }

  found
}

// What a block's lines along one axis carry into the next block.
type Face { flat: Packed = Packed.zeros() }

// One core's findings, with a trend for each axis, and its room to work in.
type Worker {
  found: Audit,
  changes: Marks = Marks(),
  sheet: Sheet = Sheet {},
  below: Sheet = Sheet {},
  finder: stretches.Finder = stretches.Finder(),
}

simd fn Worker.add_block(
  edit self,
  formula: Formula,
  plan: Plan,
  block: Block,
  edit x_face: Face,
  edit y_face: Face,
  edit z_face: Face,
) {
  simd512.enable()
  lanes =
    List.filled_by(block.sheet_size(), k => block.at(k % blocks.row_size, k / blocks.row_size, 0))
  var machine = Machine(plan, formula, lanes), breaks: Marks? = none
  @changes.clear()
  for z in 0..=block.z.size {
    machine.run(block.z.value(z))
    swap(edit @sheet, edit @below)
    @sheet.read(machine.damage(), machine.blame.overflow, machine.blame.zero, formula.number_type)
    if z == 0 { continue }

    @found.faults.add_scores(@sheet.lowest, @sheet.highest, formula.number_type)
    if @sheet.worst_state != sheet.clean {
      @found.faults.add_sheet(block, z, plan.program, machine.blame.overflow, machine.blame.zero)
    }

    @changes.add_sheet(block, z, @sheet.scores, @below.scores, (a, b) => a != b)
    if @sheet.has_holes() or @below.has_holes() {
      @changes.add_sheet(
        block,
        z,
        @sheet.states,
        @below.states,
        (a, b) => (a == sheet.hole) != (b == sheet.hole),
      )
      var holes = breaks.take() else Marks()
      holes.add_sheet(block, z, @sheet.states, @below.states, (a, _) => a == sheet.hole)
      breaks = holes
    }
  }

  if edit breaks is some(holes) { holes.add_all(@changes) }
  @finder.add_block(edit @found.trends[0].stretches, edit x_face.flat, block, :x, @changes, breaks)
  @finder.add_block(edit @found.trends[1].stretches, edit y_face.flat, block, :y, @changes, breaks)
  @finder.add_block(edit @found.trends[2].stretches, edit z_face.flat, block, :z, @changes, breaks)
}

type Findings { trend: Trend }

fn sweep(formula: Formula, plan: Plan, width: Int) -> Findings {
  lane_count = formula.combination_count() / formula.range(plan.swept).size()
  parallel.fold(
    lane_count.ceil_div(width),
    parts,
    Findings { trend: Trend { stat: plan.swept } },
    (edit found, block) => {
      first = block * width
      lanes = lanes_from(formula, plan.swept, first, min(width, lane_count - first))
      found.add_block(formula, plan, lanes)
    },
    (edit found, take later) => found.join(later),
  )
}

fn Findings.add_block(edit self, formula: Formula, plan: Plan, lanes: [Combination]) {
  (swept, range) = (plan.swept, formula.range(plan.swept))
  var machine = Machine(plan, formula, lanes)
  var falls = backward.Tracker(lanes.size, swept, formula)
  for value in range.low..=range.high {
    machine.run(value)
    row = Row { lanes, swept, value }
    falls.add_row(edit @trend.backward, row, machine)
  }
}

fn Findings.join(edit self, other: Findings) {
  @trend.backward.join(other.trend.backward, @trend.stat)
}

// Lanes are numbered like the digits of a number: attack, defense, level and then element, leaving
// out the swept stat.
fn lanes_from(formula: Formula, swept: Stat, first: Int, count: Int) -> List<Combination> {
  List.filled_by(count, offset => {
    lane = first + offset
    var at = Combination {
      attack: 0,
      defense: 0,
      level: 0,
      element: lane % formula.element_count(),
    }

    var rest = lane / formula.element_count()
    for stat in reverse Stat.all {
      if stat == swept { continue }
      range = formula.range(stat)
      at = at.with_stat(stat, range.low + rest % range.size())
      rest /= range.size()
    }

    at
  })
}
