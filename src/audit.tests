// The model here does the audit in the slow and obvious way, with the plain version.
import bitset { BitSet }
import sim
import ./backward { Falls }
import ./formula { Combination, Range }
import ./plain
import ./samples { any_file, any_healing_file, any_sketch, combinations, formula_of }
import ./tally { Example, Tally }
import ./verdict { judge }

// The model meets the lowest stats first, so it keeps the first of a tie.
fn note(edit tally: Tally, size: Int, at: Combination) {
  tally.count += 1
  if size > (tally.largest?.size else 0) { tally.largest = Example { size, at } }
}

fn model_faults(formula: Formula) -> Faults {
  empty = List.filled(formula.steps.size, Tally {})
  var faults = Faults { overflows: empty, zero_divisions: empty }, damages = List<Int>()
  for at in combinations(formula) {
    working = plain.work(formula, at)
    if working.overflows.first() is some(first) { note(edit faults.overflows[first.step], 1, at) }
    if working.damage() is some(damage) {
      damages.push(damage)
    } else {
      note(edit faults.zero_divisions[working.values.size], 1, at)
    }
  }

  if damages.min() is some(low) and damages.max() is some(high) {
    faults.damage = Range { low, high }
  }

  faults
}

// The combinations that differ from `at` only in having less of the stat, nearest first.
fn below(formula: Formula, stat: Stat, at: Combination) -> List<Combination> {
  List.filled_by(
    at.get(stat) - formula.range(stat).low,
    i => at.with_stat(stat, at.get(stat) - 1 - i),
  )
}

// Every combination, from the lowest value of the stat to the highest.
fn in_order(formula: Formula, stat: Stat) -> List<Combination> {
  combinations(formula).sorted_by(at => at.get(stat))
}

fn model_backward(formula: Formula, stat: Stat) -> Backward {
  var found = Backward {}
  for at in in_order(formula, stat) {
    here = plain.work(formula, at)
    damage = here.damage() else continue
    var losses = List<(Int, Int, Bool)>()
    for lower in below(formula, stat, at) {
      there = plain.work(formula, lower)
      before = there.damage() else continue
      loss = if stat is :defense { damage - before } else { before - damage }
      losses.push((loss, before, here.overflows.size + there.overflows.size > 0))
    }

    if losses.any(((loss, _, _)) => loss > 0) { found.behind += 1 }
    if losses.first() is some((loss, before, overflowed)) and loss > 0 {
      bonus = formula.elements.get(at.element)?.bonus else 0
      if bonus < 0 and before <= 0 and damage <= 0 and not overflowed {
        found.healing += 1
        continue
      }

      edit falls = if overflowed { found.by_overflow } else { found.by_formula }
      note(edit falls.tally, loss, at)
      falls.places.add(at.get(stat) - formula.range(stat).low)
    }
  }

  found
}

fn model_stretches(formula: Formula, stat: Stat) -> Stretches {
  range = formula.range(stat)
  var found = Stretches {}
  for at in in_order(formula, stat) {
    (value, damage) = (at.get(stat), plain.work(formula, at).damage())
    earlier = below(formula, stat, at).map(lower => plain.work(formula, lower).damage())
    length = earlier.find_where(other => other != damage) else earlier.size
    if value > range.low and length == 0 { found.changes.add(value - range.low) }
    if damage is none or length == 0 { continue }

    found.useless_moves += 1
    found.useless.add(value - range.low)
    if value == range.high {
      note(edit found.at_top, length, at)
    } else if plain.work(formula, at.with_stat(stat, value + 1)).damage() != damage {
      edit tally = if value - length == range.low { found.at_bottom } else { found.in_middle }
      note(edit tally, length, at)
    }
  }

  found
}

fn model(formula: Formula) -> Audit {
  stats = Stat.all.filter(stat => formula.range(stat).low < formula.range(stat).high)
  trends = stats.map(stat => Trend {
    stat,
    backward: model_backward(formula, stat),
    stretches: model_stretches(formula, stat),
  })

  Audit { faults: model_faults(formula), trends }
}

test "the audit matches the model, however the ranges are cut" (x: u8, y: u8, z: u8, per_job: u8) {
  text = if each(false, true) { any_healing_file() } else { any_file() }
  trace(text)
  made_up = formula.parse(text)
  block: [Size; 3] = [1 + Int(x % 12), 1 + Int(y % 5), 1 + Int(z % 4)]
  expect run(made_up, Sizes { block, blocks_per_job: 1 + Int(per_job % 8) }) == model(made_up)
}

test "any fall from a damage above 0 fails the audit, whatever heals" (_run: u32) {
  text = any_healing_file()
  trace(text)
  made_up = formula.parse(text)
  verdict = judge(run(made_up), [], [])
  for at in combinations(made_up) {
    damage = plain.work(made_up, at).damage() else continue
    for stat in Stat.all {
      for lower in below(made_up, stat, at) {
        other = plain.work(made_up, lower).damage() else continue
        (from, to) = if stat is :defense { (damage, other) } else { (other, damage) }
        if from > 0 and to < from {
          expect not verdict.passes() and verdict.in_ranges.backward_results > 0
        }
      }
    }
  }
}

test "an overflow counts for the step that caused it, and not for those it spoils" {
  lines: List<Str> = ["range attack 0..20", "low = attack - 5", "damage = low * 20"]
  overflows = run(formula_of("uint8", lines)).faults.overflows
  expect overflows.map(tally => tally.count) == [5, 3]
  expect overflows.map(tally => tally.largest?.at.attack) == [0, 18]
}

test "one overflow at the very end of the ranges is found" {
  lines: List<Str> = [
    "range attack 1..32",
    "range defense 1..32",
    "range level 1..32",
    "damage = attack * defense * level",
  ]

  at = Combination { attack: 32, defense: 32, level: 32, element: 0 }
  expect run(formula_of("int16", lines)).faults.overflows
    == [Tally { count: 1, largest: Example { size: 1, at } }]
}

fn backward_of(number_type: Str, lines: [Str]) -> Backward {
  run(formula_of(number_type, lines)).trends[0].backward
}

test "a fall is counted once, and so is each attack until the damage recovers" {
  found = backward_of("int16", [
    "range attack 1..20",
    "range level 1..300",
    "damage = level + (if attack < 10 then attack else attack - 4)",
  ])

  at = Combination { attack: 10, defense: 1, level: 1, element: 0 }
  tally = Tally { count: 300, largest: Example { size: 3, at } }
  expect found == Backward { by_formula: Falls { tally, places: BitSet.of([9]) }, behind: 900 }
}

test "a division by zero doesn't hide a fall across it" {
  found = backward_of("int16", ["range attack -1..1", "damage = -6 / attack"])
  expect found.by_formula.tally.count == 1 and found.by_formula.tally.largest?.size == 12
}

test "the largest possible fall is measured" {
  signed = backward_of("int32", ["range attack 0..1", "damage = 2147483647 + attack"])
  unsigned = backward_of("uint32", ["range attack 0..1", "damage = 4294967295 + attack"])
  expect signed.by_overflow.tally.largest?.size == 4_294_967_295 and unsigned == signed
}

test "for defense, it's more damage that's backward" {
  expect backward_of("int16", ["range defense 1..9", "damage = 50 - defense"]).count() == 0
  expect backward_of("int16", ["range defense 1..9", "damage = 50 + defense"]).count() == 8
}

test "a floor, a plateau and a cap are told apart" {
  capped = formula_of("int16", [
    "range attack 1..40",
    "range level 1..3",
    "power = if attack < 20 then min(attack, 15) else attack",
    "damage = min(max(power, 4 + level), 36 - level)",
  ])

  found = run(capped).trends[0].stretches
  tallies = [found.at_bottom, found.in_middle, found.at_top]
  expect tallies.map(tally => tally.count) == [3, 3, 3]
  expect tallies.map(tally => tally.largest?.size) == [6, 4, 7]
  expect tallies.map(tally => tally.largest?.at.attack) == [7, 19, 40]

  var dead = List<(Int, Int)>()
  found.each_dead(capped.attack, range => dead.push((range.low, range.high)))
  expect dead == [(1, 5), (15, 19), (35, 40)]
}

test "an upgrade is listed just if it changes nothing, and some damage stays the same" (size: u8) {
  // The last step gives some values of one stat no damage.
  var sketch = any_sketch()
  spoiled = sim.one_of(Stat.all)
  limit = sim.one_of(sketch.range(spoiled).samples(3))
  sketch.steps.push("sound = {sketch.damage}")
  sketch.damage = "if {spoiled.name} < {limit} then 1 / 0 else sound"
  text = sketch.text()
  trace(text)
  made_up = formula.parse(text)
  for trend in run(made_up, Sizes { block: [1 + Int(size % 12); 3] }).trends {
    (stat, range) = (trend.stat, made_up.range(trend.stat))
    var listed = Set<Int>()
    trend.stretches.each_dead(range, dead => {
      for value in dead.low + 1..=dead.high { listed.add(value) }
    })

    for value in range.low + 1..=range.high {
      upgrades = combinations(made_up)
        .filter(at => at.get(stat) == value)
        .map(
          at => (
            plain.work(made_up, at.with_stat(stat, value - 1)).damage(),
            plain.work(made_up, at).damage(),
          )
        )

      changes_nothing = upgrades.all(((before, after)) => before == after)
      expect listed.has(value)
        == (changes_nothing and upgrades.any(((_, after)) => after is not none))
    }
  }
}

// Each element is a block of its own, and the second is only searched if it might have the example.
test "a stretch in a later block becomes the example just if it's longer, or wins the tie" {
  (size, longer, later) = (each(1..=25), each(-1, 0, 1), each(-1, 0, 1))
  made_up = formula_of("int16", [
    "range attack 1..31",
    "range level 1..2",
    "element first 0",
    "element second 1",
    "end = 29 + element * {later}",
    "start = end - {size} - element * {longer}",
    "damage = if level + element == 2 then min(attack, start) + max(attack - end, 0) else attack",
  ])

  first = Example { size, at: Combination { attack: 29, defense: 1, level: 2, element: 0 } }
  at = Combination { attack: 29 + later, defense: 1, level: 1, element: 1 }
  second_wins = longer > 0 or (longer == 0 and later <= 0)
  expect run(made_up).trends[0].stretches.in_middle.largest
    == if second_wins { Example { size: size + longer, at } } else { first }
}

// A test's `run` has a single worker, so this plays the part of two.
test "two workers' faults add up, and the first in the ranges is the example" {
  steps: List<Str> = ["big = 100 * (attack + level)", "damage = 1 / (attack + level - 2)"]
  (whole, low, high) = (
    formula_of("int8", steps + ["range attack 0..1", "range level 1..2"]),
    formula_of("int8", steps + ["range attack 0..1", "range level 1..1"]),
    formula_of("int8", steps + ["range attack 0..1", "range level 2..2"]),
  )

  (one, other) = each((low, high), (high, low))
  var faults = run(one).faults
  faults.join(run(other).faults)
  expect faults == model_faults(whole)
}

test "a block is compared the same, whether or not its damage fits 16 bits" {
  (jump, sign) = (each(32_767, 32_768, 65_531, 65_532, 65_535, 65_536), each("+", "-"))
  stat = each(Stat.all).name
  made_up = formula_of("int32", [
    "range attack 0..1",
    "range defense 0..1",
    "range level 0..2",
    "damage = attack + level - defense {sign} min({stat}, 1) * {jump}",
  ])

  expect run(made_up) == model(made_up)
}

test "blocks of the full size find the same as small ones" {
  set_time_limit(120s)
  damage: Str = each(
    "damage = min(max((attack / 3 + level / 7) * 9 / (9 + defense / 5), 2), 20)",
    "damage = (attack / 4 + level / 3 - defense / 2) * 40000 * (if attack > 33 then 1 else 3000)",
    "damage = 99 / (attack / 2 + level / 3 - defense)",
  )

  made_up =
    formula_of("int32", ["range attack 1..63", "range defense 1..32", "range level 1..32", damage])
  expect run(made_up) == run(made_up, Sizes { block: [11, 5, 7] })
}
