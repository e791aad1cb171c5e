// A designer's file: the formula's steps, the ranges to try, and the elements, weapons and enemies.
import scan
import unicode
import ./expression { Expression, Scope, Stat, eat_word, expect_word, read_number, read_word }
import ./numbers { NumberType, Value }
import ./typing { code_note }

pub data Range { low: Value, high: Value } where low <= high
pub data Step { name: Text, line: Int, expression: Expression }
pub data Element { name: Text, bonus: Value }
pub type HitPoints = Value where it > 0
pub type Strikes = Int where 1 <= it <= 99

// `levels` is none if it's met along the whole level range.
// `against` has the element that each of some kinds of weapon meets, in place of the enemy's own.
pub data Enemy {
  name: Text,
  line: Int,
  hit_points: HitPoints,
  defense: Value,
  levels: Range? = none,
  element: Size,
  against: Map<Text, Size> = Map(),
}

// `from` is the position of the weapon that this one is an upgrade of.
pub data Weapon { name: Text, line: Int, attack: Value, strikes: Strikes, kind: Text?, from: Size? }

// The last step is the damage.
pub type Formula {
  pub readonly number_type: NumberType,
  pub readonly steps: List<Step>,
  pub readonly attack: Range,
  pub readonly defense: Range,
  pub readonly level: Range,
  pub readonly strength: Range?,
  pub readonly elements: List<Element>,
  pub readonly weapons: List<Weapon>,
  pub readonly enemies: List<Enemy>,
}
  // Every number in the steps, ranges, elements and enemies' levels fits the game's type.
  claim every step in @steps { step.expression.fits(@number_type) }
  claim @attack.fits(@number_type) and @defense.fits(@number_type) and @level.fits(@number_type)
  claim every element in @elements { @number_type.has(element.bonus) }
  claim every enemy in @enemies { enemy.levels_fit(@number_type) }
  // At every strength, a weapon's attack is one that the audit tries.
  claim every weapon in @weapons {
    @strength is some(range)
      and @attack.has(range.low + weapon.attack)
      and @attack.has(range.high + weapon.attack)
  }
  // Each kind is named by both a weapon and an enemy, so a typo in either can't go unmatched.
  claim every kind: Text {
    (any weapon in @weapons { weapon.kind == kind })
      == any enemy in @enemies { enemy.against.has(kind) }
  }

// `element` is a position in the formula's elements, or 0 if it has none.
pub data Combination { attack: Value, defense: Value, level: Value, element: Size }

// `line` is none for something that the whole file lacks.
pub data Mistake { line: Int?, message: Text }

pub Range is Shown {
  fn text(self) -> Text { "{@low}..{@high}" }
}

pub fn Range.only(value: Value) -> Range { Range { low: value, high: value } }

pub fn Range.whole(number_type: NumberType) -> Range {
  Range { low: number_type.low, high: number_type.high }
}

// Returns the least range that covers both.
pub fn Range.joined(self, other: Range) -> Range {
  Range { low: min(@low, other.low), high: max(@high, other.high) }
}

pub fn Range.covers(self, other: Range) -> Bool { @low <= other.low and other.high <= @high }

pub spec fn Range.has(self, number: Int) -> Bool { @low <= number <= @high }

pub spec fn Range.fits(self, number_type: NumberType) -> Bool {
  number_type.has(@low) and number_type.has(@high)
}

pub spec fn Range.fits_lanes_of(self, number_type: NumberType) -> Bool {
  @fits(if number_type is :uint32 { :uint32 } else { :int32 })
}

pub fn Range.size(self) -> Int { @high - @low + 1 }

// Says whether 32 bits can tell its numbers apart.
pub fn Range.fits_lane(self) -> Bool { @size() <= 1 << 32 }

// Returns both ends, and evenly spread values between them.
pub fn Range.samples(self, most: Int) -> List<Value> {
  claim if @size() <= most {
    result.size == @size() and every i, value in result { value == @low + i }
  }

  if @size() <= most { return List.filled_by(@size(), i => Value(@low + i)) }
  List.filled_by(most, i => Value(@low + (@size() - 1) * i / (most - 1)))
}

pub fn Formula.range(self, stat: Stat) -> Range {
  match stat {
    :attack => @attack
    :defense => @defense
    :level => @level
  }
}

// A formula with no elements is still tried once.
pub fn Formula.element_count(self) -> Int { max(@elements.size, 1) }

pub fn Formula.combination_count(self) -> Int {
  @attack.size() * @defense.size() * @level.size() * @element_count()
}

pub fn Enemy.element_met_by(self, weapon: Weapon) -> Size {
  kind = weapon.kind else return @element
  @against.get(kind) else @element
}

fn Enemy.elements_named(self, elements: [Element]) -> List<Element> {
  var named = List<Element>()
  for index, element in elements {
    if index == @element or @against.any((_, met) => met == index) { named.push(element) }
  }

  named
}

spec fn Enemy.levels_fit(self, number_type: NumberType) -> Bool {
  levels = @levels else return true
  levels.fits(number_type)
}

// Returns its defense, and its levels if it has any, as a report gives them.
pub fn Enemy.stats_text(self) -> Text {
  levels = @levels else return "defense {@defense}"
  "defense {@defense}, levels {levels}"
}

// Returns the levels at which the hero meets this enemy. They may leave the level range.
pub fn Formula.levels_of(self, enemy: Enemy) -> Range { enemy.levels else @level }

// Returns the formula with only this enemy's defense and levels, and the elements that it names.
pub fn Formula.against(self, enemy: Enemy) -> Formula {
  require @number_type.holds(enemy.defense)
  require @number_type.holds(@levels_of(enemy).low), @number_type.holds(@levels_of(enemy).high)

  claim result.attack == @attack and result.defense == Range.only(enemy.defense)
  claim result.level == (enemy.levels else @level)

  // No weapon meets an element that's left out.
  claim every weapon: Weapon {
    if @elements.get(enemy.element_met_by(weapon)) is some(met) { result.elements.has(met) }
  }

  elements = enemy.elements_named(@elements)
  (defense, level) = (Range.only(enemy.defense), @levels_of(enemy))
  Formula { ..self, defense, level, elements, weapons: [], enemies: [] }
}

// Returns the formula with ranges that cover every enemy's defense and levels.
pub fn Formula.covering_enemies(self) -> Formula {
  claim every enemy in @enemies { result.level.covers(enemy.levels else @level) }

  var level = @level
  for enemy in @enemies { level = level.joined(@levels_of(enemy)) }
  Formula { ..self, defense: Range.whole(@number_type), level }
}

// Says whether this is one of the combinations that an audit tries.
pub spec fn Formula.has(self, at: Combination) -> Bool {
  @attack.has(at.attack)
    and @defense.has(at.defense)
    and @level.has(at.level)
    and at.element < max(@elements.size, 1)
}

pub fn Combination.get(self, stat: Stat) -> Value {
  match stat {
    :attack => @attack
    :defense => @defense
    :level => @level
  }
}

pub fn Combination.with_stat(self, stat: Stat, value: Value) -> Combination {
  match stat {
    :attack => Combination { ..self, attack: value }
    :defense => Combination { ..self, defense: value }
    :level => Combination { ..self, level: value }
  }
}

pub fn parse(text: Str) -> Formula {
  var draft: Draft? = none
  for index, line in text.trim_prefix("\u{feff}").lines() {
    if unicode.trim(line).chars.first_where(is_line_break) is some(char) {
      message = "this has a line break that isn't LF or CR LF{code_note(char)}"
      fail Mistake { line: index + 1, message }
    }

    plain = typing.plain_line(line) catch e { fail Mistake { line: index + 1, message: e.message } }
    var input = scan.new(plain, scan.Comments { line: "#" })
    if input.skip_to_token() is none { continue }

    {
      if edit draft is some(started) {
        started.read_line(edit input, index + 1)
      } else {
        draft = Draft { scope: Scope { number_type: read_number_type(edit input) } }
      }

      if input.skip_to_token() is not none { fail input.error("didn't expect `{input.rest}`") }
    } catch e {
      fail Mistake { line: index + 1, message: e.message }
    }
  }

  (draft else fail lack("the file has no formula in it")).finish()
}

// An editor may start a new line at any of these, and a comment would then hide what comes after.
fn is_line_break(char: Char) -> Bool {
  char is '\r' | '\u{b}' | '\u{c}' | '\u{85}' | '\u{2028}' | '\u{2029}'
}

fn lack(message: Str) -> Mistake { Mistake { line: none, message } }

// There's no default, since every overflow depends on this.
fn read_number_type(edit input: scan.Scanner) -> NumberType {
  if read_word(edit input) == "numbers"
      and NumberType.from_name(read_word(edit input)) is some(it) {
    return it
  }

  names = NumberType.all.map(each => each.name).join(", ")
  fail input.error("begin with `numbers` and the game's integer type: {names}")
}

// What has been read so far.
type Draft {
  scope: Scope,
  steps: List<Step> = [],
  ranges: Map<Stat, Range> = Map(),
  strength: Range? = none,
  elements: List<Element> = [],
  weapons: List<Weapon> = [],
  enemies: List<Enemy> = [],
}
  claim every step in @steps { step.expression.fits(@scope.number_type) }
  claim every _, range in @ranges { range.fits(@scope.number_type) }
  claim every element in @elements { @scope.number_type.has(element.bonus) }
  claim every enemy in @enemies { enemy.levels_fit(@scope.number_type) }

fn Draft.read_line(edit self, edit input: scan.Scanner, line: Int) {
  word = read_word(edit input)
  if input.eat_token("=") { return @read_step(edit input, word, line) }

  match word {
    "range" => @read_range(edit input)
    "element" => @read_element(edit input)
    "weapon" => @read_weapon(edit input, line)
    "enemy" => @read_enemy(edit input, line)
    else => fail input.error("expected `NAME = ...`, `range`, `element`, `weapon` or `enemy`")
  }
}

fn Draft.read_step(edit self, edit input: scan.Scanner, name: Str, line: Int) {
  if name.is_empty() or name[0].is_digit() {
    fail input.error("a step's name starts with a letter")
  }

  if expression.is_reserved(name) { fail input.error("`{name}` can't be the name of a step") }
  if @scope.steps.has(name) { fail input.error("there's already a step called `{name}`") }

  @steps.push(Step { name, line, expression: expression.parse(edit input, @scope) })
  @scope.steps.push(name)
}

// Strength isn't a Stat, since no step can use it.
fn Draft.read_range(edit self, edit input: scan.Scanner) {
  name = read_word(edit input)
  if name == "strength" {
    if @strength is not none { fail input.error("strength already has a range") }
    @strength = read_ends(edit input, @scope.number_type)
    return
  }

  stat = Stat.from_name(name) else fail input.error("expected attack, defense, level or strength")
  if @ranges.has(stat) { fail input.error("{stat.name} already has a range") }
  @ranges[stat] = read_ends(edit input, @scope.number_type)
}

fn read_ends(edit input: scan.Scanner, number_type: NumberType) -> Range {
  low = read_number(edit input, number_type)
  input.expect_token("..")
  high = read_number(edit input, number_type)
  if low > high { fail input.error("a range goes from low to high") }
  Range { low, high }
}

fn read_bare_name(edit input: scan.Scanner, owner: Str) -> Text {
  name = read_word(edit input)
  if name.is_empty() or name[0].is_digit() { fail input.error("expected the {owner}'s name") }
  name
}

fn Draft.read_element(edit self, edit input: scan.Scanner) {
  // An enemy above this line would have had no element to name.
  if @elements.is_empty() and not @enemies.is_empty() {
    fail input.error("list the elements before the enemies")
  }

  name = read_bare_name(edit input, "element")
  if @elements.any(element => element.name == name) {
    fail input.error("there's already an element called `{name}`")
  }

  @elements.push(Element { name, bonus: read_number(edit input, @scope.number_type) })
}

table Named | with_article: Str {
  enemy     | "an enemy"
  weapon    | "a weapon"
}

fn read_quoted_name(edit input: scan.Scanner, owner: Named) -> Text {
  if not input.eat_token("\"") {
    fail input.error("expected the {owner.name}'s name, in quotes")
  }

  name = input.eat_until('"')
  if not input.eat("\"") {
    quote = name.chars.first_where(is_other_quote)
    note = quote.map(char => ", and `{char}`{code_note(char)} isn't one") else ""
    fail input.error("the {owner.name}'s name has no closing quote{note}")
  }

  control = name.chars.first_where(char => char.is_unsafe_to_print())
  if name.is_blank() or control is not none {
    note = control.map(code_note) else ""
    fail input.error("{owner.with_article}'s name can't be blank or have control characters{note}")
  }

  name
}

// A Japanese input method types one of these for `"`.
fn is_other_quote(char: Char) -> Bool { char is '“' | '”' | '\u{ff02}' }

fn Draft.read_weapon(edit self, edit input: scan.Scanner, line: Int) {
  name = read_quoted_name(edit input, :weapon)
  if @weapons.any(weapon => weapon.name == name) {
    fail input.error("there's already a weapon called `{name}`")
  }

  expect_word(edit input, "attack")
  attack = read_number(edit input, @scope.number_type)
  strikes: Strikes = if eat_word(edit input, "strikes") { read_strikes(edit input) } else { 1 }

  var kind: Text? = none, from: Size? = none
  if eat_word(edit input, "kind") { kind = read_bare_name(edit input, "kind") }
  if eat_word(edit input, "from") {
    wanted = read_quoted_name(edit input, :weapon)
    from = @weapons.find_where(each => each.name == wanted)
    if from is none {
      fail input.error("no weapon called `{wanted}` is listed above")
    }
  }

  @weapons.push(Weapon { name, line, attack, strikes, kind, from })
}

fn read_strikes(edit input: scan.Scanner) -> Strikes {
  if read_word(edit input).to_int() is some(number) and Strikes.of(number) is some(strikes) {
    return strikes
  }

  fail input.error("a weapon has from 1 to 99 strikes")
}

fn Draft.read_enemy(edit self, edit input: scan.Scanner, line: Int) {
  name = read_quoted_name(edit input, :enemy)

  // Hit points aren't part of the formula, so a boss may have more than its type holds.
  expect_word(edit input, "hp")
  hit_points = HitPoints.of(read_number(edit input, :uint32))
    else fail input.error("an enemy needs at least 1 hp")
  expect_word(edit input, "defense")
  defense = read_number(edit input, @scope.number_type)

  var levels: Range? = none
  if eat_word(edit input, "levels") { levels = read_ends(edit input, @scope.number_type) }

  var element: Size = 0
  if not @elements.is_empty() or input.skip_to_token() is not none {
    expect_word(edit input, "element")
    element = @read_listed_element(edit input)
  }

  var against = Map<Text, Size>()
  while eat_word(edit input, "against") {
    kind = read_bare_name(edit input, "kind")
    if against.has(kind) {
      fail input.error("this enemy already has an element against `{kind}`")
    }

    against[kind] = @read_listed_element(edit input)
  }

  @enemies.push(Enemy { name, line, hit_points, defense, levels, element, against })
}

fn Draft.read_listed_element(self, edit input: scan.Scanner) -> Size {
  wanted = read_word(edit input)
  @elements.find_where(each => each.name == wanted)
    else fail input.error("no element called `{wanted}` is listed above")
}

fn Draft.range(self, stat: Stat) -> Range {
  @ranges.get(stat) else fail lack("{stat.name} needs a range, as in `range {stat.name} 1..99`")
}

// A weapon has to stay in the attack range, so that the audit finds whatever goes wrong with it.
fn Draft.check_weapon(self, weapon: Weapon) {
  line = weapon.line
  strength = @strength
    else fail Mistake { line, message: "a weapon needs a line such as `range strength 1..99`" }

  attack = @range(:attack)
  (low, high) = (strength.low + weapon.attack, strength.high + weapon.attack)
  if low < attack.low or high > attack.high {
    message = "with strength {strength}, this weapon gives attack {low}..{high}, "
      + "which leaves the attack range {attack}"
    fail Mistake { line, message }
  }

  if weapon.from is not none and @enemies.is_empty() {
    fail Mistake { line, message: "an upgrade needs an enemy to be compared against" }
  }
}

// A misspelled kind would quietly leave its weapons to meet the enemy's own element.
fn Draft.check_enemy_kinds(self) {
  claim fails or every enemy in @enemies {
    every kind, _ in enemy.against {
      any weapon in @weapons { weapon.kind == kind }
    }
  }

  kinds = Set.of(@weapons.filter_map(weapon => weapon.kind))
  for enemy in @enemies {
    for kind, _ in enemy.against {
      if not kinds.has(kind) {
        fail Mistake { line: enemy.line, message: "no weapon has the kind `{kind}`" }
      }
    }
  }
}

// So would one that's misspelled in a weapon.
fn Draft.check_weapon_kinds(self) {
  claim fails or every weapon in @weapons {
    if weapon.kind is some(kind) {
      any enemy in @enemies { enemy.against.has(kind) }
    }
  }

  kinds = Set.of(@enemies.flat_map(enemy => enemy.against.keys()))
  for weapon in @weapons {
    if weapon.kind is some(kind) and not kinds.has(kind) {
      message = "no enemy names the kind `{kind}` after `against`, so correct it or leave it out"
      fail Mistake { line: weapon.line, message }
    }
  }
}

fn Draft.finish(self) -> Formula {
  if @steps.last()?.name != "damage" {
    fail Mistake { line: @steps.last()?.line, message: "the last step has to be called `damage`" }
  }

  if @elements.is_empty()
      and @steps.first_where(step => step.expression.uses_element()) is some(step) {
    fail Mistake { line: step.line, message: "`element` needs a line such as `element weak 150`" }
  }

  for weapon in @weapons { @check_weapon(weapon) }
  @check_enemy_kinds()

  (attack, defense, level) = (@range(:attack), @range(:defense), @range(:level))
  if count_combinations(attack, defense, level, @elements) is none {
    fail lack("the ranges have too many combinations to count")
  }

  @check_weapon_kinds()
  for enemy in @enemies {
    (levels, elements) = (enemy.levels else level, enemy.elements_named(@elements))
    if count_combinations(attack, Range.only(enemy.defense), levels, elements) is none {
      message = "this enemy's own audit has too many combinations to count"
      fail Mistake { line: enemy.line, message }
    }
  }

  Formula {
    number_type: @scope.number_type,
    steps: @steps,
    attack,
    defense,
    level,
    strength: @strength,
    elements: @elements,
    weapons: @weapons,
    enemies: @enemies,
  }
}

// Returns none if there are too many to count.
fn count_combinations(attack: Range, defense: Range, level: Range, elements: [Element]) -> Int? {
  var count = max(elements.size, 1)
  for range in [attack, defense, level] { count = try count.checked_mul(range.size()) }
  count
}
