// Runs a formula over every combination in range.
//
// The ranges are cut into blocks. Each combination is worked out in a lane of its block, and
// compared there with the one below it in each stat. What a line of combinations has to remember is
// handed from each block to the next, so the cores move through the blocks as a wave does.
import cores
import ./backward { Backward }
import ./blocks { Axis, Block, Grid }
import ./expression { Stat }
import ./faults { Faults }
import ./formula { Enemy, Formula, Range }
import ./program { Program }
import ./stretches { Stretches }
import ./wavefront { Job }
import ./worker { Face, Worker }

// What one move up in a stat does.
pub data Trend { stat: Stat, backward: Backward = Backward {}, stretches: Stretches = Stretches {} }

// A stat whose range is a single value has no trend.
pub data Audit { faults: Faults, trends: List<Trend> }

// The audit of an enemy that leaves the range of `stat`. `formula` is for that enemy alone.
pub data Outsider { enemy: Enemy, stat: Stat, formula: Formula, found: Audit }

// Tests lower these, so that short ranges are cut up too. A job has at least `blocks_per_job`,
// since handing it to a core takes about as long as a block does.
pub data Sizes { block: [Size; 3] = [blocks.row_size; 3], blocks_per_job: Size = 32 }

pub fn run(formula: Formula, sizes: Sizes = Sizes {}) -> Audit {
  grid = Grid(formula, sizes.block)
  compiled = program.compile(formula)
  trends = [grid.x, grid.y, grid.z].map(cut => Trend { stat: cut.stat })
  var found = Audit { faults: Faults(formula.steps.size), trends }

  width = sizes.blocks_per_job.ceil_div(grid.z.count * grid.element_count)
  workers = wavefront.run(
    grid.x.count.ceil_div(width),
    grid.y.count,
    cores.count(),
    Worker(found, compiled),
    List<Face>(),
    (edit job) => run_job(edit job, compiled, grid, width),
  )

  for worker in workers { found.join(worker.found) }
  found.trends.retain(trend => formula.range(trend.stat).size() > 1)
  found.trends.sort_by(trend => Int(trend.stat))
  found
}

// Audits the enemies that `run` doesn't cover, so that no chart or weapon meets a problem that
// wasn't counted.
pub fn outsiders(formula: Formula) -> List<Outsider> {
  // Wherever an enemy is met, its defense and that level are in the ranges of some audit.
  claim every enemy in formula.enemies {
    every level: Int {
      if (enemy.levels else formula.level).has(level) {
        tries(formula, enemy, level) or any each in result { tries(each.formula, enemy, level) }
      }
    }
  }

  formula.enemies.filter_map(enemy => {
    stat = try stat_outside(formula, enemy)
    alone = formula.against(enemy)
    Outsider { enemy, stat, formula: alone, found: run(alone) }
  })
}

pub fn outsider_count(formula: Formula) -> Size {
  formula.enemies.count(enemy => stat_outside(formula, enemy) is not none)
}

spec fn tries(formula: Formula, enemy: Enemy, level: Int) -> Bool {
  formula.defense.has(enemy.defense) and formula.level.has(level)
}

fn stat_outside(formula: Formula, enemy: Enemy) -> Stat? {
  if not formula.defense.covers(Range.only(enemy.defense)) { return :defense }
  if not formula.level.covers(formula.levels_of(enemy)) { return :level }
  none
}

// A job has `width` spans of x, one span of y, and every span of z with every element.
fn run_job(edit job: Job<Worker, List<Face>>, program: Program, grid: Grid, width: Size) {
  (first, depth) = (job.x * width, grid.z.count * grid.element_count)
  job.along_x.grow_to(depth, Face {})
  job.along_y.grow_to(width * depth, Face {})
  for x in 0..min(width, grid.x.count - first) {
    var along_z = List.filled(grid.element_count, Face {})
    for z in 0..grid.z.count {
      var block = Block {
        x: grid.x.span(first + x),
        y: grid.y.span(job.y),
        z: grid.z.span(z),
        element: 0,
      }

      for element in 0..grid.element_count {
        block.element = element
        index = z * grid.element_count + element
        job.worker.add_block(
          program,
          block,
          edit job.along_x[index],
          edit job.along_y[x * depth + index],
          edit along_z[element],
        )
      }
    }
  }
}

fn Audit.join(edit self, other: Audit) {
  @faults.join(other.faults)
  for index, trend in other.trends {
    @trends[index].backward.join(trend.backward, trend.stat)
    @trends[index].stretches.join(trend.stretches, trend.stat)
  }
}
