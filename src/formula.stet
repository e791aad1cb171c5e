// A designer's file: the formula's steps, the ranges to try, and the elements, weapons and enemies.
// reader reads its lines into a Draft, and checks turns a Draft into a Formula, or refuses it.
part formula/reader, formula/checks

import ./expression { Expression, Stat }
import ./numbers { NumberType, Value }

pub data Range { low: Value, high: Value } where low <= high
pub data Step { name: Text, line: Int, expression: Expression }
pub data Element { name: Text, bonus: Value }
pub type HitPoints = Value where it > 0
pub type Strikes = Int where 1 <= it <= 99

// `levels` is none if it's met along the whole level range.
// `against` has the element that each of some kinds of weapon meets, in place of the enemy's own.
pub data Enemy {
  name: Text,
  line: Int,
  hit_points: HitPoints,
  defense: Value,
  levels: Range? = none,
  element: Size,
  against: Map<Text, Size> = Map(),
}

// `from` is the position of the weapon that this one is an upgrade of.
pub data Weapon { name: Text, line: Int, attack: Value, strikes: Strikes, kind: Text?, from: Size? }

// The last step is the damage.
pub type Formula {
  pub readonly number_type: NumberType,
  pub readonly steps: List<Step>,
  pub readonly attack: Range,
  pub readonly defense: Range,
  pub readonly level: Range,
  pub readonly strength: Range?,
  pub readonly elements: List<Element>,
  pub readonly weapons: List<Weapon>,
  pub readonly enemies: List<Enemy>,
}
  // Every number in the steps, ranges, elements and enemies' levels fits the game's type.
  claim every step in @steps { step.expression.fits(@number_type) }
  claim @attack.fits(@number_type) and @defense.fits(@number_type) and @level.fits(@number_type)
  claim every element in @elements { @number_type.has(element.bonus) }
  claim every enemy in @enemies { enemy.levels_fit(@number_type) }
  // At every strength, a weapon's attack is one that the audit tries.
  claim every weapon in @weapons {
    @strength is some(range)
      and @attack.has(range.low + weapon.attack)
      and @attack.has(range.high + weapon.attack)
  }
  // Each kind is named by both a weapon and an enemy, so a typo in either can't go unmatched.
  claim every kind: Text {
    (any weapon in @weapons { weapon.kind == kind })
      == any enemy in @enemies { enemy.against.has(kind) }
  }

// `element` is a position in the formula's elements, or 0 if it has none.
pub data Combination { attack: Value, defense: Value, level: Value, element: Size }

// `line` is none for something that the whole file lacks.
pub data Mistake { line: Int?, message: Text }

fn lack(message: Str) -> Mistake { Mistake { line: none, message } }

pub Range is Shown {
  fn text(self) -> Text { "{@low}..{@high}" }
}

pub fn Range.only(value: Value) -> Range { Range { low: value, high: value } }

pub fn Range.whole(number_type: NumberType) -> Range {
  Range { low: number_type.low, high: number_type.high }
}

// Returns the least range that covers both.
pub fn Range.joined(self, other: Range) -> Range {
  Range { low: min(@low, other.low), high: max(@high, other.high) }
}

pub fn Range.covers(self, other: Range) -> Bool { @low <= other.low and other.high <= @high }

pub spec fn Range.has(self, number: Int) -> Bool { @low <= number <= @high }

pub spec fn Range.fits(self, number_type: NumberType) -> Bool {
  number_type.has(@low) and number_type.has(@high)
}

pub spec fn Range.fits_lanes_of(self, number_type: NumberType) -> Bool {
  @fits(if number_type is :uint32 { :uint32 } else { :int32 })
}

pub fn Range.size(self) -> Int { @high - @low + 1 }

// Says whether 32 bits can tell its numbers apart.
pub fn Range.fits_lane(self) -> Bool { @size() <= 1 << 32 }

// Returns both ends, and evenly spread values between them.
pub fn Range.samples(self, most: Int) -> List<Value> {
  claim if @size() <= most {
    result.size == @size() and every i, value in result { value == @low + i }
  }

  if @size() <= most { return List.filled_by(@size(), i => Value(@low + i)) }
  List.filled_by(most, i => Value(@low + (@size() - 1) * i / (most - 1)))
}

pub fn Formula.range(self, stat: Stat) -> Range {
  match stat {
    :attack => @attack
    :defense => @defense
    :level => @level
  }
}

// A formula with no elements is still tried once.
pub fn Formula.element_count(self) -> Int { max(@elements.size, 1) }

// What one audit tries: every combination of these.
type Extent { attack: Range, defense: Range, level: Range, elements: List<Element> }

// Returns none if there are too many to count.
fn Extent.combination_count(self) -> Int? {
  var count = max(@elements.size, 1)
  for range in [@attack, @defense, @level] { count = try count.checked_mul(range.size()) }
  count
}

pub fn Formula.combination_count(self) -> Int {
  extent = Extent { attack: @attack, defense: @defense, level: @level, elements: @elements }
  extent.combination_count() else panic("a file with too many combinations is refused")
}

// Returns none if that damage never defeats the enemy.
pub fn hits_to_defeat(hit_points: HitPoints, damage: Int) -> Int? {
  claim (result is none) == (damage <= 0)
  claim if result is some(hits) { (hits - 1) * damage < hit_points <= hits * damage }

  if damage <= 0 { none } else { hit_points.ceil_div(damage) }
}

pub fn Enemy.element_met_by(self, weapon: Weapon) -> Size {
  kind = weapon.kind else return @element
  @against.get(kind) else @element
}

// Returns what this enemy's own audit tries, in a file that has these ranges and elements.
fn Enemy.extent(self, attack: Range, level: Range, elements: [Element]) -> Extent {
  var named = List<Element>()
  for index, element in elements {
    if index == @element or @against.any((_, met) => met == index) { named.push(element) }
  }

  Extent { attack, defense: Range.only(@defense), level: @levels else level, elements: named }
}

spec fn Enemy.levels_fit(self, number_type: NumberType) -> Bool {
  levels = @levels else return true
  levels.fits(number_type)
}

// Returns its defense, and its levels if it has any, as a report gives them.
pub fn Enemy.stats_text(self) -> Text {
  levels = @levels else return "defense {@defense}"
  "defense {@defense}, levels {levels}"
}

// Returns the levels at which the hero meets this enemy. They may leave the level range.
pub fn Formula.levels_of(self, enemy: Enemy) -> Range { enemy.levels else @level }

// Returns the formula with only this enemy's defense and levels, and the elements that it names.
pub fn Formula.against(self, enemy: Enemy) -> Formula {
  require @number_type.holds(enemy.defense)
  require @number_type.holds(@levels_of(enemy).low), @number_type.holds(@levels_of(enemy).high)

  claim result.attack == @attack and result.defense == Range.only(enemy.defense)
  claim result.level == (enemy.levels else @level)

  // No weapon meets an element that's left out.
  claim every weapon: Weapon {
    if @elements.get(enemy.element_met_by(weapon)) is some(met) { result.elements.has(met) }
  }

  Extent { attack, defense, level, elements } = enemy.extent(@attack, @level, @elements)
  Formula { ..self, attack, defense, level, elements, weapons: [], enemies: [] }
}

// Returns the formula with ranges that cover every enemy's defense and levels.
pub fn Formula.covering_enemies(self) -> Formula {
  claim every enemy in @enemies { result.level.covers(enemy.levels else @level) }

  var level = @level
  for enemy in @enemies { level = level.joined(@levels_of(enemy)) }
  Formula { ..self, defense: Range.whole(@number_type), level }
}

// Says whether this is one of the combinations that an audit tries.
pub spec fn Formula.has(self, at: Combination) -> Bool {
  @attack.has(at.attack)
    and @defense.has(at.defense)
    and @level.has(at.level)
    and at.element < max(@elements.size, 1)
}

pub fn Combination.get(self, stat: Stat) -> Value {
  match stat {
    :attack => @attack
    :defense => @defense
    :level => @level
  }
}

pub fn Combination.with_stat(self, stat: Stat, value: Value) -> Combination {
  match stat {
    :attack => Combination { ..self, attack: value }
    :defense => Combination { ..self, defense: value }
    :level => Combination { ..self, level: value }
  }
}
