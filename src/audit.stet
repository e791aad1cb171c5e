// Runs a formula over every combination in range.
//
// A sweep takes one stat from the bottom of its range to the top. Each lane holds one combination
// of the other stats, so the next step up is always the same lane of the next row. The lanes are
// cut into blocks, which are shared among the cores.
import parallel
import ./expression { Stat }
import ./faults { Faults }
import ./formula { Combination, Formula }
import ./machine { Machine, Plan }
import ./program
import ./tally { Row }

pub data Audit { faults: Faults }

// With this many lanes, the rows of a typical formula fit in a core's fastest cache.
const block_width = 256
const parts = 64

pub fn run(formula: Formula, width: Int = block_width) -> Audit {
  require width > 0

  plan = Plan(program.compile(formula), :attack)
  Audit { faults: sweep(formula, plan, width) }
}

fn sweep(formula: Formula, plan: Plan, width: Int) -> Faults {
  lane_count = formula.combination_count() / formula.range(plan.swept).size()
  parallel.fold(
    lane_count.ceil_div(width),
    parts,
    Faults(formula.steps.size),
    (edit found, block) => {
      first = block * width
      lanes = lanes_from(formula, plan.swept, first, min(width, lane_count - first))
      sweep_block(edit found, formula, plan, lanes)
    },
    (edit found, take later) => found.join(later),
  )
}

fn sweep_block(edit found: Faults, formula: Formula, plan: Plan, lanes: [Combination]) {
  range = formula.range(plan.swept)
  var machine = Machine(plan, formula, lanes)
  for value in range.low..=range.high {
    machine.run(value)
    found.add_row(Row { lanes, swept: plan.swept, value }, plan.program, machine)
  }
}

// Lanes are numbered like the digits of a number: attack, defense, level and then element, leaving
// out the swept stat.
fn lanes_from(formula: Formula, swept: Stat, first: Int, count: Int) -> List<Combination> {
  List.filled_by(count, offset => {
    lane = first + offset
    var at = Combination {
      attack: 0,
      defense: 0,
      level: 0,
      element: lane % formula.element_count(),
    }

    var rest = lane / formula.element_count()
    for stat in reverse Stat.all {
      if stat == swept { continue }
      range = formula.range(stat)
      at = at.with_stat(stat, range.low + rest % range.size())
      rest /= range.size()
    }

    at
  })
}
