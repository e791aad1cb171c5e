import ./audit
import ./formula { Combination, Enemy }
import ./plain { Working }
import ./samples { any_armed_file, any_healing_sketch, any_sketch, formula_of }
import ./turns { Class, Loss }

// The model works each case with the plain version, and shares no rule with the code.
fn worked(formula: Formula, fight: Fight, weapon: Weapon, kind: Text?) -> Working {
  enemy = formula.enemies[fight.enemy]
  (attack, element) = (fight.strength + weapon.attack, element_against(enemy, kind))
  plain.work(formula, Combination { attack, defense: enemy.defense, level: fight.level, element })
}

fn element_against(enemy: Enemy, kind: Text?) -> Size {
  for each, met in enemy.against {
    if each == kind { return met }
  }

  enemy.element
}

fn heals(formula: Formula, fight: Fight, weapon: Weapon) -> Bool {
  working = worked(formula, fight, weapon, weapon.kind)
  met = formula.elements.get(element_against(formula.enemies[fight.enemy], weapon.kind))
  (some(bonus), some(damage)) = (met?.bonus, working.damage()) else return false
  bonus < 0 and damage <= 0 and working.overflows.is_empty()
}

fn fights(formula: Formula) -> List<Fight> {
  strengths = formula.strength else panic("the file has no strength")
  var all = List<Fight>()
  for enemy, each in formula.enemies {
    levels = each.levels else formula.level
    for strength in strengths.low..=strengths.high {
      for level in levels.low..=levels.high { all.push(Fight { enemy, strength, level }) }
    }
  }

  all
}

fn turns_needed(enemy: Enemy, damage: Int) -> Int {
  if damage > 0 { (enemy.hit_points - 1) / damage + 1 } else { Int.max_value() }
}

// `classes` has a count for each enemy and class.
data Summary { classes: List<List<Int>>, fewer: Int = 0, more: Int = 0, worst: Loss? = none }

fn model(formula: Formula, from: Weapon, to: Weapon) -> Summary {
  var found = Summary { classes: List.filled(formula.enemies.size, List.filled(5, 0)) }
  for fight in fights(formula) {
    workings = [
      worked(formula, fight, from, from.kind),
      worked(formula, fight, to, to.kind),
      worked(formula, fight, to, from.kind),
    ]

    (some(old_strike), some(new_strike)) = (workings[0].damage(), workings[1].damage()) else {
      found.classes[fight.enemy][Int(Class.unknown)] += 1
      continue
    }

    (before, after) = (old_strike * from.strikes, new_strike * to.strikes)
    is_excused = workings.all(working => working.overflows.is_empty())
      and workings[2].damage() is some(strike)
      and strike * to.strikes >= before
    both_heal = heals(formula, fight, from) and heals(formula, fight, to)
    class: Class = match (after - before).sign() {
      1 => :better
      0 => :same
      else => if is_excused or both_heal { :resisted } else { :worse }
    }

    found.classes[fight.enemy][Int(class)] += 1
    enemy = formula.enemies[fight.enemy]
    found.fewer += Int(turns_needed(enemy, after) < turns_needed(enemy, before))
    found.more += Int(turns_needed(enemy, after) > turns_needed(enemy, before))
    largest = found.worst.map(loss => loss.before - loss.after) else 0
    if class is :worse and before - after > largest { found.worst = Loss { fight, before, after } }
  }

  found
}

fn Upgrade.summary(self) -> Summary {
  counts = @counts()
  classes = @by_enemy.map(each => Class.all.map(class => Int(each.get(class))))
  Summary { classes, fewer: counts.fewer_turns, more: counts.more_turns, worst: counts.worst }
}

test "each upgrade matches the model, however the ranges are cut" (span: u8) {
  text = any_armed_file(if each(false, true) { any_healing_sketch() } else { any_sketch() })
  trace(text)
  made_up = formula.parse(text)
  expected = made_up.weapons.filter_map(to => model(made_up, made_up.weapons[try to.from], to))
  expect compare(made_up, 1 + Int(span % 6)).map(upgrade => upgrade.summary()) == expected
}

test "whatever goes wrong with a weapon is counted under its step by an audit" (_run: u32) {
  text = any_armed_file(any_sketch())
  trace(text)
  made_up = formula.parse(text)
  (in_range, outsiders) = (audit.run(made_up), audit.outsiders(made_up))
  for fight in fights(made_up) {
    name = made_up.enemies[fight.enemy].name
    faults =
      outsiders.first_where(each => each.enemy.name == name)?.found.faults else in_range.faults
    for weapon in made_up.weapons {
      working = worked(made_up, fight, weapon, weapon.kind)
      if working.overflows.first() is some(first) { expect faults.overflows[first.step].count > 0 }
      if working.divided_by_zero { expect faults.zero_divisions[working.values.size].count > 0 }
    }
  }
}

test "a check that a range doesn't need is still made for an enemy outside it" {
  // The stat's range is 1..1. At 11 the subtraction overflows, and at 0 it divides by zero.
  (stat, overflowing, dividing) = each(
    ("defense", "defense 11", "defense 0"),
    ("level", "defense 1 levels 11..11", "defense 1 levels 0..0"),
  )

  enemies = ["defense 1", overflowing, dividing].map(
    stats => "enemy \"Imp\" hp 9 {stats} element plain against fire immune"
  )
  made_up = formula_of("uint8", [
    "damage = (attack - {stat}) / {stat} * element",
    "range attack 10..11",
    "range strength 10..10",
    "element immune 0",
    "element plain 1",
    `weapon "Club" attack 0`,
    `weapon "Torch" attack 1 kind fire from "Club"`,
    enemies.join("\n"),
  ])

  classes =
    compare(made_up)[0].by_enemy.map(counts => Class.all.filter(class => counts.get(class) > 0))
  expect classes == [[:resisted], [:worse], [:unknown]]
}

test "a turn's damage doesn't wrap, at either end of the largest types" {
  (number_type, damage, old_strikes, new_strikes) =
    each(("uint32", 4_294_967_295, 99, 98), ("int32", -2_147_483_648, 98, 99))
  made_up = formula_of(number_type, [
    "damage = {damage}",
    "range strength 1..1",
    "weapon \"Old\" attack 0 strikes {old_strikes}",
    "weapon \"New\" attack 0 strikes {new_strikes} from \"Old\"",
    `enemy "Bat" hp 9 defense 1`,
  ])

  worst = compare(made_up)[0].counts().worst
  expect worst?.before == damage * old_strikes and worst?.after == damage * new_strikes
}
