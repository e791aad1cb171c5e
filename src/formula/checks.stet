// The checks that have to wait until every line has been read.
part of formula

fn Draft.range(self, stat: Stat) -> Range {
  @ranges.get(stat) else fail lack("{stat.name} needs a range, as in `range {stat.name} 1..99`")
}

// A weapon has to stay in the attack range, so that the audit finds whatever goes wrong with it.
fn Draft.check_weapon(self, weapon: Weapon) {
  line = weapon.line
  strength = @strength
    else fail Mistake { line, message: "a weapon needs a line such as `range strength 1..99`" }

  attack = @range(:attack)
  (low, high) = (strength.low + weapon.attack, strength.high + weapon.attack)
  if low < attack.low or high > attack.high {
    message = "with strength {strength}, this weapon gives attack {low}..{high}, "
      + "which leaves the attack range {attack}"
    fail Mistake { line, message }
  }

  if weapon.from is not none and @enemies.is_empty() {
    fail Mistake { line, message: "an upgrade needs an enemy to be compared against" }
  }
}

// A misspelled kind would quietly leave its weapons to meet the enemy's own element.
fn Draft.check_enemy_kinds(self) {
  claim fails or every enemy in @enemies {
    every kind, _ in enemy.against {
      any weapon in @weapons { weapon.kind == kind }
    }
  }

  kinds = Set.of(@weapons.filter_map(weapon => weapon.kind))
  for enemy in @enemies {
    for kind, _ in enemy.against {
      if not kinds.has(kind) {
        fail Mistake { line: enemy.line, message: "no weapon has the kind `{kind}`" }
      }
    }
  }
}

// So would one that's misspelled in a weapon.
fn Draft.check_weapon_kinds(self) {
  claim fails or every weapon in @weapons {
    if weapon.kind is some(kind) {
      any enemy in @enemies { enemy.against.has(kind) }
    }
  }

  kinds = Set.of(@enemies.flat_map(enemy => enemy.against.keys()))
  for weapon in @weapons {
    if weapon.kind is some(kind) and not kinds.has(kind) {
      message = "no enemy names the kind `{kind}` after `against`, so correct it or leave it out"
      fail Mistake { line: weapon.line, message }
    }
  }
}

fn Draft.finish(self) -> Formula {
  if @steps.last()?.name != "damage" {
    fail Mistake { line: @steps.last()?.line, message: "the last step has to be called `damage`" }
  }

  if @elements.is_empty()
      and @steps.first_where(step => step.expression.uses_element()) is some(step) {
    fail Mistake { line: step.line, message: "`element` needs a line such as `element weak 150`" }
  }

  for weapon in @weapons { @check_weapon(weapon) }
  @check_enemy_kinds()

  (attack, defense, level) = (@range(:attack), @range(:defense), @range(:level))
  if count_combinations(attack, defense, level, @elements) is none {
    fail lack("the ranges have too many combinations to count")
  }

  @check_weapon_kinds()
  for enemy in @enemies {
    (levels, elements) = (enemy.levels else level, enemy.elements_named(@elements))
    if count_combinations(attack, Range.only(enemy.defense), levels, elements) is none {
      message = "this enemy's own audit has too many combinations to count"
      fail Mistake { line: enemy.line, message }
    }
  }

  Formula {
    number_type: @scope.number_type,
    steps: @steps,
    attack,
    defense,
    level,
    strength: @strength,
    elements: @elements,
    weapons: @weapons,
    enemies: @enemies,
  }
}

// Returns none if there are too many to count.
fn count_combinations(attack: Range, defense: Range, level: Range, elements: [Element]) -> Int? {
  var count = max(elements.size, 1)
  for range in [attack, defense, level] { count = try count.checked_mul(range.size()) }
  count
}
