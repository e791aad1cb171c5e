// The checks that have to wait until every line has been read.
part of formula

// Only the first mistake that's found is reported, so the order of these checks decides which
// refusal a user sees. NOTES.md promises the last two their places, and a test holds the whole
// order.
fn Draft.finish(self) -> Formula {
  @check_last_step()
  @check_use_of_element()
  for weapon in @weapons { @check_weapon(weapon) }
  @check_enemy_kinds()
  extent = @checked_extent()
  @check_weapon_kinds()
  for enemy in @enemies { check_enemy_size(enemy, extent) }

  Formula {
    number_type: @scope.number_type,
    steps: @steps,
    attack: extent.attack,
    defense: extent.defense,
    level: extent.level,
    strength: @strength,
    elements: @elements,
    weapons: @weapons,
    enemies: @enemies,
  }
}

fn Draft.check_last_step(self) {
  if @steps.last()?.name != "damage" {
    fail Mistake { line: @steps.last()?.line, message: "the last step has to be called `damage`" }
  }
}

fn Draft.check_use_of_element(self) {
  if @elements.is_empty()
      and @steps.first_where(step => step.expression.uses_element()) is some(step) {
    fail Mistake { line: step.line, message: "`element` needs a line such as `element weak 150`" }
  }
}

fn Draft.range(self, stat: Stat) -> Range {
  @ranges.get(stat) else fail lack("{stat.name} needs a range, as in `range {stat.name} 1..99`")
}

// A weapon has to stay in the attack range, so that the audit finds whatever goes wrong with it.
fn Draft.check_weapon(self, weapon: Weapon) {
  line = weapon.line
  strength = @strength
    else fail Mistake { line, message: "a weapon needs a line such as `range strength 1..99`" }

  attack = @range(:attack)
  (low, high) = (strength.low + weapon.attack, strength.high + weapon.attack)
  if low < attack.low or high > attack.high {
    message = "with strength {strength}, this weapon gives attack {low}..{high}, "
      + "which leaves the attack range {attack}"
    fail Mistake { line, message }
  }

  if weapon.from is not none and @enemies.is_empty() {
    fail Mistake { line, message: "an upgrade needs an enemy to be compared against" }
  }
}

// An `against` whose kind is misspelled would quietly apply to no weapon.
fn Draft.check_enemy_kinds(self) {
  claim fails or every enemy in @enemies {
    every kind, _ in enemy.against {
      any weapon in @weapons { weapon.kind == kind }
    }
  }

  kinds = Set.of(@weapons.filter_map(weapon => weapon.kind))
  for enemy in @enemies {
    for kind, _ in enemy.against {
      if not kinds.has(kind) {
        fail Mistake { line: enemy.line, message: "no weapon has the kind `{kind}`" }
      }
    }
  }
}

// Refuses a file that lacks a range, or whose ranges are too large.
fn Draft.checked_extent(self) -> Extent {
  (attack, defense, level) = (@range(:attack), @range(:defense), @range(:level))
  extent = Extent { attack, defense, level, elements: @elements }
  if extent.combination_count() is none {
    fail lack("the ranges have too many combinations to count")
  }

  extent
}

// A weapon whose kind is misspelled would quietly meet each enemy's own element.
fn Draft.check_weapon_kinds(self) {
  claim fails or every weapon in @weapons {
    if weapon.kind is some(kind) {
      any enemy in @enemies { enemy.against.has(kind) }
    }
  }

  kinds = Set.of(@enemies.flat_map(enemy => enemy.against.keys()))
  for weapon in @weapons {
    if weapon.kind is some(kind) and not kinds.has(kind) {
      message = "no enemy names the kind `{kind}` after `against`, so correct it or leave it out"
      fail Mistake { line: weapon.line, message }
    }
  }
}

fn check_enemy_size(enemy: Enemy, whole: Extent) {
  if enemy.extent(whole.attack, whole.level, whole.elements).combination_count() is none {
    message = "this enemy's own audit has too many combinations to count"
    fail Mistake { line: enemy.line, message }
  }
}
