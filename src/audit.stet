// Runs a formula over every combination in range.
//
// A sweep takes one stat from the bottom of its range to the top. Each lane holds one combination
// of the other stats, so the next step up is always the same lane of the next row. The lanes are
// cut into blocks, which are shared among the cores.
import cores
import parallel
import ./blocks { Block, Grid }
import ./sheet { Sheet }
import ./wavefront
import ./backward { Backward }
import ./expression { Stat }
import ./faults { Faults }
import ./formula { Combination, Formula }
import ./machine { Machine, Plan }
import ./program
import ./stretches { Stretches }
import ./tally { Row }

// What one step up in a stat does.
pub data Trend { stat: Stat, backward: Backward = Backward {}, stretches: Stretches = Stretches {} }

// A stat whose range is a single value has no trend.
pub data Audit { faults: Faults, trends: List<Trend> }

const parts = 64

// Tests lower `max_sizes`, to cut the ranges into smaller blocks.
pub fn run(formula: Formula, max_sizes: [Size; 3] = [blocks.row_size; 3]) -> Audit {
  (compiled, grid) = (program.compile(formula), Grid(formula, max_sizes))
  plan = Plan(compiled, grid.z.span(0).stat)
  var faults = Faults(formula.steps.size)
  workers = wavefront.run(grid.x.count, grid.y.count, cores.count(), faults, 0, (edit job) => {
    for z in 0..grid.z.count {
      for element in 0..grid.element_count {
        block = Block { x: grid.x.span(job.x), y: grid.y.span(job.y), z: grid.z.span(z), element }
        add_faults(edit job.worker, formula, plan, block)
      }
    }
  })

  for worker in workers { faults.join(worker) }
  trends = Stat.all
    .filter(stat => formula.range(stat).size() > 1)
    .map(stat => { sweep(formula, Plan(compiled, stat), 4 * max_sizes[0]).trend })

  Audit { faults, trends }
}

fn add_faults(edit faults: Faults, formula: Formula, plan: Plan, block: Block) {
  lanes =
    List.filled_by(block.sheet_size(), k => block.at(k % blocks.row_size, k / blocks.row_size, 0))
  var machine = Machine(plan, formula, lanes), sheet = Sheet {}
  for z in 1..=block.z.size {
    machine.run(block.z.value(z))
    sheet.read(machine.damage(), machine.blame.overflow, machine.blame.zero, formula.number_type)
    faults.add_scores(sheet.lowest, sheet.highest, formula.number_type)
    faults.add_sheet(block, z, plan.program, machine.blame.overflow, machine.blame.zero)
  }
}

type Findings { trend: Trend }

fn sweep(formula: Formula, plan: Plan, width: Int) -> Findings {
  lane_count = formula.combination_count() / formula.range(plan.swept).size()
  parallel.fold(
    lane_count.ceil_div(width),
    parts,
    Findings { trend: Trend { stat: plan.swept } },
    (edit found, block) => {
      first = block * width
      lanes = lanes_from(formula, plan.swept, first, min(width, lane_count - first))
      found.add_block(formula, plan, lanes)
    },
    (edit found, take later) => found.join(later),
  )
}

fn Findings.add_block(edit self, formula: Formula, plan: Plan, lanes: [Combination]) {
  (swept, range) = (plan.swept, formula.range(plan.swept))
  var machine = Machine(plan, formula, lanes)
  var falls = backward.Tracker(lanes.size, swept, formula)
  var flats = stretches.Tracker(lanes.size, range)
  for value in range.low..=range.high {
    machine.run(value)
    row = Row { lanes, swept, value }
    falls.add_row(edit @trend.backward, row, machine)
    flats.add_row(edit @trend.stretches, row, machine)
  }
}

fn Findings.join(edit self, other: Findings) {
  @trend.backward.join(other.trend.backward, @trend.stat)
  @trend.stretches.join(other.trend.stretches, @trend.stat)
}

// Lanes are numbered like the digits of a number: attack, defense, level and then element, leaving
// out the swept stat.
fn lanes_from(formula: Formula, swept: Stat, first: Int, count: Int) -> List<Combination> {
  List.filled_by(count, offset => {
    lane = first + offset
    var at = Combination {
      attack: 0,
      defense: 0,
      level: 0,
      element: lane % formula.element_count(),
    }

    var rest = lane / formula.element_count()
    for stat in reverse Stat.all {
      if stat == swept { continue }
      range = formula.range(stat)
      at = at.with_stat(stat, range.low + rest % range.size())
      rest /= range.size()
    }

    at
  })
}
