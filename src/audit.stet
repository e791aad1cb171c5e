// Runs a formula over every combination in range.
//
// A sweep takes one stat from the bottom of its range to the top. Each lane holds one combination
// of the other stats, so the next step up is always the same lane of the next row. The lanes are
// cut into blocks, which are shared among the cores.
import parallel
import ./backward { Backward }
import ./expression { Stat }
import ./faults { Faults }
import ./formula { Combination, Formula }
import ./machine { Machine, Plan }
import ./program
import ./stretches { Stretches }
import ./tally { Row }

// What one step up in a stat does.
pub data Trend { stat: Stat, backward: Backward = Backward {}, stretches: Stretches = Stretches {} }

// A stat whose range is a single value has no trend.
pub data Audit { faults: Faults, trends: List<Trend> }

// With this many lanes, the rows of a typical formula fit in a core's fastest cache.
const block_width = 256
const parts = 64

pub fn run(formula: Formula, width: Int = block_width) -> Audit {
  require width > 0

  compiled = program.compile(formula)
  by_attack = sweep(formula, Plan(compiled, :attack), width)
  trends = Stat.all.filter(stat => formula.range(stat).size() > 1).map(stat => {
    if stat is :attack {
      by_attack.trend
    } else {
      sweep(formula, Plan(compiled, stat), width).trend
    }
  })

  Audit { faults: by_attack.faults, trends }
}

// Every sweep meets the same faults, so only the one for attack counts them.
type Findings { faults: Faults, trend: Trend }

fn sweep(formula: Formula, plan: Plan, width: Int) -> Findings {
  lane_count = formula.combination_count() / formula.range(plan.swept).size()
  parallel.fold(
    lane_count.ceil_div(width),
    parts,
    Findings { faults: Faults(formula.steps.size), trend: Trend { stat: plan.swept } },
    (edit found, block) => {
      first = block * width
      lanes = lanes_from(formula, plan.swept, first, min(width, lane_count - first))
      found.add_block(formula, plan, lanes)
    },
    (edit found, take later) => found.join(later),
  )
}

fn Findings.add_block(edit self, formula: Formula, plan: Plan, lanes: [Combination]) {
  (swept, range) = (plan.swept, formula.range(plan.swept))
  var machine = Machine(plan, formula, lanes)
  var falls = backward.Tracker(lanes.size, swept, formula)
  var flats = stretches.Tracker(lanes.size, range)
  for value in range.low..=range.high {
    machine.run(value)
    row = Row { lanes, swept, value }
    if swept is :attack { @faults.add_row(row, plan.program, machine) }
    falls.add_row(edit @trend.backward, row, machine)
    flats.add_row(edit @trend.stretches, row, machine)
  }
}

fn Findings.join(edit self, other: Findings) {
  @faults.join(other.faults)
  @trend.backward.join(other.trend.backward, @trend.stat)
  @trend.stretches.join(other.trend.stretches, @trend.stat)
}

// Lanes are numbered like the digits of a number: attack, defense, level and then element, leaving
// out the swept stat.
fn lanes_from(formula: Formula, swept: Stat, first: Int, count: Int) -> List<Combination> {
  List.filled_by(count, offset => {
    lane = first + offset
    var at = Combination {
      attack: 0,
      defense: 0,
      level: 0,
      element: lane % formula.element_count(),
    }

    var rest = lane / formula.element_count()
    for stat in reverse Stat.all {
      if stat == swept { continue }
      range = formula.range(stat)
      at = at.with_stat(stat, range.low + rest % range.size())
      rest /= range.size()
    }

    at
  })
}
