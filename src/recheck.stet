// Works each example that the SIMD version found again, with the plain one. The program panics if
// they disagree, so that it never prints a false example.
import parallel
import ./expression { Stat }
import ./formula { Combination, Formula, Range, Weapon }
import ./numbers { Value }
import ./plain
import ./tally { Example }
import ./turns { Case, Fight, Loss, Turn }

const max_confirmed = 100_000

fn confirm(is_same: Bool) {
  if not is_same {
    panic("the SIMD version found an example that the plain version doesn't")
  }
}

pub fn overflow(formula: Formula, step: Size, at: Combination) {
  confirm(plain.work(formula, at).overflows.first()?.step == step)
}

pub fn zero_division(formula: Formula, step: Size, at: Combination) {
  working = plain.work(formula, at)
  confirm(working.divided_by_zero and working.values.size == step)
}

// The combination that a backward result falls from, its damage, and the example's own damage.
pub data Fall { lower: Combination, before: Int, after: Int }

pub fn fall(formula: Formula, stat: Stat, example: Example) -> Fall {
  (lower, before) = nearest_below(formula, stat, example.at)
  after = plain.work(formula, example.at).damage() else panic("a backward result has no damage")
  confirm(example.size == if stat is :defense { after - before } else { before - after })
  Fall { lower, before, after }
}

// Returns the combination below `at`, and its damage, passing over any that divide by zero.
fn nearest_below(formula: Formula, stat: Stat, at: Combination) -> (Combination, Int) {
  for value in reverse formula.range(stat).low..at.get(stat) {
    lower = at.with_stat(stat, value)
    if plain.work(formula, lower).damage() is some(damage) { return (lower, damage) }
  }

  panic("a backward result has nothing below it")
}

// Returns the stat's values along the stretch, and the damage that it stays at.
pub fn stretch(formula: Formula, stat: Stat, example: Example) -> (Range, Value) {
  Example { size, at } = example
  values = Range { low: at.get(stat) - size, high: at.get(stat) }
  damage = plain.work(formula, at).damage() else panic("a stretch has no damage")
  confirm(stays_at(damage, formula, at, stat, values))
  (values, damage)
}

// Says whether the plain version gives this damage all along a stretch. One that's longer than
// `most` is tried at that many values, spread evenly, since it could take minutes to try them all.
fn stays_at(
  damage: Value,
  formula: Formula,
  at: Combination,
  stat: Stat,
  values: Range,
  most: Int = max_confirmed,
) -> Bool {
  parallel.find_where(
    values.samples(most),
    value => plain.work(formula, at.with_stat(stat, value)).damage() != damage,
  ) is none
}

// Returns the combinations that the old weapon and the new one meet in a worse case.
pub fn loss(formula: Formula, from: Weapon, to: Weapon, found: Loss) -> (Combination, Combination) {
  fight = found.fight
  (old_at, new_at) = (combination(formula, fight, from), combination(formula, fight, to))
  case = Case {
    fight,
    before: plain_turn(formula, from, old_at),
    after: plain_turn(formula, to, new_at),
    unresisted: plain_turn(formula, to, Combination { ..new_at, element: old_at.element }),
  }

  confirm(case.class() is :worse)
  confirm(case.before?.damage == found.before and case.after?.damage == found.after)
  (old_at, new_at)
}

fn combination(formula: Formula, fight: Fight, weapon: Weapon) -> Combination {
  enemy = formula.enemies[fight.enemy]
  Combination {
    attack: fight.strength + weapon.attack,
    defense: enemy.defense,
    level: fight.level,
    element: enemy.element_met_by(weapon),
  }
}

fn plain_turn(formula: Formula, weapon: Weapon, at: Combination) -> Turn? {
  working = plain.work(formula, at)
  strike = try working.damage()
  bonus = formula.elements.get(at.element)?.bonus else 0
  Turn { damage: strike * weapon.strikes, has_overflow: not working.overflows.is_empty(), bonus }
}
