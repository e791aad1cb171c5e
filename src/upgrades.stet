// Compares each weapon upgrade with the weapon that it replaces, for every enemy, strength and
// level at which that enemy is met.
//
// The strengths and levels are cut into blocks of one sheet, which have the strength as their
// attack. The machine works a weapon's damage in a copy of the block that's moved by that weapon's
// attack, so a lane has the same strength and level for both weapons.
import parallel
import ./blocks { Axis, Block, Cut, Span, row_size }
import ./expression { Stat }
import ./formula { Enemy, Formula, HitPoints, Range, Strikes, Weapon }
import ./machine { Machine }
import ./numbers { NumberType, Value }
import ./program { Program }
import ./sheet { Sheet, hole, overflowed }
import ./turns { Case, Class, Counts, Fight, Turn }

pub data Upgrade { from: Weapon, to: Weapon, by_enemy: List<Counts> }

pub fn Upgrade.counts(self) -> Counts {
  claim every class: Class {
    result.get(class) == @by_enemy.sum(counts => counts.get(class))
  }

  var total = Counts()
  for counts in @by_enemy { total.join(counts) }
  total
}

// The strengths times the enemy's own levels, or times the level range if it has none.
spec fn case_count(formula: Formula, enemy: Enemy) -> Int? {
  (try formula.strength).size() * (enemy.levels else formula.level).size()
}

// Tests lower `max_span`, so that short ranges are cut up too.
pub fn compare(formula: Formula, max_span: Size = row_size) -> List<Upgrade> {
  // No upgrade or enemy is left out, and each pair has the right number of cases.
  claim result.size == formula.weapons.count(weapon => weapon.from is not none)
  claim every upgrade in result {
    upgrade.by_enemy.size == formula.enemies.size and every index, counts in upgrade.by_enemy {
      counts.total() == case_count(formula, formula.enemies[index])
    }
  }

  pairs = formula.weapons.filter_map(weapon => (formula.weapons[try weapon.from], weapon))
  if pairs.is_empty() { return [] }

  // A program is only right within its ranges, and an enemy may be outside the file's.
  arena = Arena { formula, program: program.compile(formula.covering_enemies()), max_span }
  parallel.map(pairs, ((from, to)) => Upgrade {
    from,
    to,
    by_enemy: parallel.filled_by(formula.enemies.size, enemy => arena.count(from, to, enemy)),
  })
}

// What all the upgrades share.
type Arena { formula: read Formula, program: Program, max_span: Size }

// The longer range goes along x, which fills the lanes.
fn Arena.cuts(self, enemy: Enemy) -> (Cut, Cut) {
  strength = @formula.strength else panic("a file with a weapon has a range of strength")
  levels = @formula.levels_of(enemy)
  var x = (Stat.attack, strength), y = (Stat.level, copy levels)
  if strength.size() < levels.size() { swap(edit x, edit y) }

  (Cut(x.0, x.1, min(@max_span, Axis.x.max_size)), Cut(y.0, y.1, min(@max_span, Axis.y.max_size)))
}

fn Arena.count(self, from: Weapon, to: Weapon, index: Size) -> Counts {
  claim result.total() == case_count(@formula, @formula.enemies[index])

  // No case is counted at a level where the enemy isn't met.
  claim before Counts.add(_, case, _) {
    (@formula.enemies[index].levels else @formula.level).has(case.fight.level)
  }

  enemy = @formula.enemies[index]
  (old_element, new_element) = (enemy.element_met_by(from), enemy.element_met_by(to))
  (xs, ys) = @cuts(enemy)
  z = Span { stat: :defense, range: Range.only(enemy.defense), start: 0, size: 1 }

  var counts = Counts(), bench = Bench { program: @program, machine: Machine(@program) }
  for y in 0..ys.count {
    invariant counts.total() == xs.range.size() * ys.covered_by(y)

    for x in 0..xs.count {
      invariant counts.total()
        == xs.range.size() * ys.covered_by(y) + xs.covered_by(x) * ys.span(y).size

      block = Block { x: xs.span(x), y: ys.span(y), z, element: old_element }
      before = bench.work(block, from)
      after = bench.work(Block { ..block, element: new_element }, to)
      unresisted = if new_element == old_element { after } else { bench.work(block, to) }
      cases = Cases { enemy: index, block, before, after, unresisted }
      cases.add_to(edit counts, enemy.hit_points)
    }
  }

  counts
}

// `damage` is room to work in.
type Bench { program: read Program, machine: Machine, damage: List<i32> = [] }

fn Bench.work(edit self, unarmed: Block, weapon: Weapon) -> Turns {
  block = Block { ..unarmed, x: armed(unarmed.x, weapon), y: armed(unarmed.y, weapon) }
  @machine.share(@program, block)
  @machine.start(@program, block)
  @machine.run(block, 1)

  var strike = Sheet {}
  @damage.grow_to(block.sheet_size(), 0)
  strike.read(@machine, edit @damage[..block.sheet_size()], @program.number_type)
  bonus = @program.bonus(block.element)
  Turns { strike, strikes: weapon.strikes, bonus, number_type: @program.number_type }
}

fn armed(span: Span, weapon: Weapon) -> Span {
  if span.stat is not :attack { return span }
  range = Range { low: span.range.low + weapon.attack, high: span.range.high + weapon.attack }
  Span { ..span, range }
}

// A weapon's turn in each lane of a block.
type Turns { strike: Sheet, strikes: Strikes, bonus: Value, number_type: NumberType }

fn Turns.get(self, lane: Size) -> Turn? {
  state = @strike.states[lane]
  if state == hole { return none }
  damage = (Int(@strike.scores[lane]) + @number_type.low) * @strikes
  Turn { damage, has_overflow: state == overflowed, bonus: @bonus }
}

// The case in each lane of a block.
type Cases { enemy: Size, block: Block, before: Turns, after: Turns, unresisted: Turns }

fn Cases.get(self, x: Size, y: Size) -> Case {
  (at, lane) = (@block.at(x, y, 1), y * row_size + x)
  Case {
    fight: Fight { enemy: @enemy, strength: at.attack, level: at.level },
    before: @before.get(lane),
    after: @after.get(lane),
    unresisted: @unresisted.get(lane),
  }
}

fn Cases.add_to(self, edit counts: Counts, hit_points: HitPoints) {
  claim counts.total() == (old counts).total() + @block.x.size * @block.y.size

  for y in 1..@block.y.size + 1 {
    invariant counts.total() == (old counts).total() + @block.x.size * (y - 1)

    for x in 1..@block.x.size + 1 {
      invariant counts.total() == (old counts).total() + @block.x.size * (y - 1) + x - 1

      counts.add(@get(x, y), hit_points)
    }
  }
}
