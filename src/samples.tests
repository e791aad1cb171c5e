// Formulas for the tests of several modules.
import sim
import ./blocks { Block, Span }
import ./expression { Stat }
import ./formula { Combination, Formula, Range }
import ./numbers { Comparison, NumberType, Rounding }

pub const sword = """
  numbers int16
  base = attack * level - defense
  damage = max(round(base * element / 100), 1)
  range attack 1..30
  range defense 0..4
  range level 1..10
  element plain 100
  element weak 150
  """

// Returns a file that has these lines from line 2 on.
pub fn file_with(lines: [Str]) -> Text {
  "numbers int32\n{lines.join("\n")}\nrange attack 1..9\nrange defense 0..0\nrange level 1..1\n"
}

// Puts the steps under a `numbers` line. Ranges are 1..1 unless `lines` gives them.
pub fn formula_of(number_type: Str, lines: [Str]) -> Formula {
  var text = "numbers {number_type}\n" + lines.join("\n")
  for stat in ["attack", "defense", "level"] {
    if not text.contains("range {stat}") { text.add("\nrange {stat} 1..1") }
  }

  formula.parse(text) catch e { panic("{e.message}") }
}

// Every combination in range, by attack, then defense, then level, then element.
pub fn combinations(formula: Formula) -> List<Combination> {
  var all = List<Combination>()
  for attack in formula.attack.low..=formula.attack.high {
    for defense in formula.defense.low..=formula.defense.high {
      for level in formula.level.low..=formula.level.high {
        for element in 0..formula.element_count() {
          all.push(Combination { attack, defense, level, element })
        }
      }
    }
  }

  all
}

// One block that has all of the ranges, with `first` along x.
pub fn whole_block(formula: Formula, first: Stat = :attack, element: Size = 0) -> Block {
  spans = List.filled_by(3, axis => {
    stat = Stat.all[(Int(first) + axis) % 3]
    Span { stat, range: formula.range(stat), start: 0, size: formula.range(stat).size() }
  })

  Block { x: spans[0], y: spans[1], z: spans[2], element }
}

// A made-up file, in parts that can still be added to. `elements` has their numbers, and `damage`
// is the right-hand side of the last step. The other lists have whole lines.
pub data Sketch {
  number_type: NumberType,
  ranges: Map<Stat, Range>,
  elements: List<Int>,
  steps: List<Text>,
  damage: Text,
  armory: List<Text> = [],
  enemies: List<Text> = [],
}

pub fn Sketch.text(self) -> Text {
  var text = "numbers {@number_type.name}\n"
  for stat, range in @ranges { text.add("range {stat.name} {range}\n") }
  for index, bonus in @elements { text.add("element e{index} {bonus}\n") }
  for line in @steps + ["damage = {@damage}"] + @armory + @enemies { text.add("{line}\n") }
  text
}

pub fn any_file() -> Text { any_sketch().text() }

pub fn any_healing_file() -> Text { any_healing_sketch().text() }

pub fn any_file_with_enemies() -> Text {
  var sketch = any_sketch()
  sketch.add_enemies()
  sketch.text()
}

// Gives the sketch enemies, and weapons of which at least one is an upgrade.
pub fn any_armed_file(take sketch: Sketch) -> Text {
  // Few made-up formulas would otherwise let an element decide a case.
  if not sketch.elements.is_empty() and Sim.below(2) == 0 {
    sketch.damage = "element + {sketch.damage}"
  }

  kinds = sketch.add_weapons()
  sketch.add_enemies()
  for kind in kinds { sketch.name_kind(kind) }
  sketch.text()
}

// Makes up a formula with short ranges. Its numbers lean toward the ends of their type.
pub fn any_sketch() -> Sketch { any_sketch_in(sim.one_of(NumberType.all)) }

// The same, but the damage is multiplied by the element, and the last element is below 0.
pub fn any_healing_sketch() -> Sketch {
  var sketch = any_sketch_in(sim.one_of(NumberType.all.filter(each => each.low < 0)))
  sketch.elements.push(-1 - Sim.below(3))
  sketch.damage = "{Sim.below(5)} + element * {sketch.damage}"
  sketch
}

fn any_sketch_in(number_type: NumberType) -> Sketch {
  var ranges = Map<Stat, Range>()
  for (stat, most) in [(Stat.attack, 12), (:defense, 5), (:level, 4)] {
    span = Sim.below(most)
    low = min(any_number(number_type), number_type.high - span)
    ranges[stat] = Range { low, high: low + span }
  }

  var names: List<Text> = ["attack", "attack", "defense", "level"]
  var elements = List<Int>(), steps = List<Text>()
  for _ in 0..Sim.below(3) {
    elements.push(any_number(number_type))
    names.push("element")
  }

  for index in 0..Sim.below(3) {
    steps.push("s{index} = {any_expression(number_type, names, 2)}")
    names.push("s{index}")
    names.push("s{index}")
  }

  Sketch { number_type, ranges, elements, steps, damage: any_expression(number_type, names, 3) }
}

pub fn Sketch.range(self, stat: Stat) -> Range {
  @ranges.get(stat) else panic("a sketch has every range")
}

// Returns a value that's in the stat's range, or just beside it.
fn Sketch.any_near(self, stat: Stat) -> Int {
  @range(stat).low - 1 + Sim.below(@range(stat).size() + 2)
}

fn Sketch.any_element(self) -> Text { "e{Sim.below(@elements.size)}" }

// A defense is often just beside the range, or far from it.
fn Sketch.add_enemies(edit self) {
  for index in 0..1 + Sim.below(3) {
    near = @any_near(:defense)
    is_near = Sim.below(2) == 0 and @number_type.holds(near)
    defense = if is_near { near } else { any_number(@number_type) }
    var line = "enemy \"foe {index}\" hp {sim.one_of([1, 100, 4_294_967_295])} defense {defense}"
    if Sim.below(2) == 0 { line.add(" levels {@any_levels()}") }
    if not @elements.is_empty() { line.add(" element {@any_element()}") }
    @enemies.push(line)
  }
}

// These may be within the level range, across either end of it, or far from it.
fn Sketch.any_levels(self) -> Range {
  span = Sim.below(5)
  start = if Sim.below(2) == 0 { @any_near(:level) } else { any_number(@number_type) }
  low = start.clamp(@number_type.low, @number_type.high - span)
  Range { low, high: low + span }
}

// Adds a range of strength too, and returns the weapons' kinds.
fn Sketch.add_weapons(edit self) -> Set<Text> {
  attack = @range(:attack)
  size = 1 + Sim.below(min(attack.size(), 6))
  room = attack.size() - size
  below = if @number_type.low < 0 { Sim.below(room + 1) } else { 0 }
  @armory.push("range strength {attack.low + below}..{attack.low + below + size - 1}")

  var kinds = Set<Text>()
  for index in 0..2 + Sim.below(2) {
    var line = "weapon \"blade {index}\" attack {Sim.below(room + 1) - below}"
    line.add(sim.one_of(["", "", "", " strikes 2", " strikes 99"]))
    if not @elements.is_empty() and Sim.below(3) > 0 {
      kind = "k{Sim.below(2)}"
      kinds.add(kind)
      line.add(" kind {kind}")
    }

    if index > 0 { line.add(" from \"blade {Sim.below(index)}\"") }
    @armory.push(line)
  }

  kinds
}

// Gives most of the enemies an element against this kind, and always at least one of them.
fn Sketch.name_kind(edit self, kind: Str) {
  var is_named = false
  for index in 0..@enemies.size {
    is_last_chance = index == @enemies.size - 1 and not is_named
    if is_last_chance or Sim.below(4) > 0 {
      @enemies[index].add(" against {kind} {@any_element()}")
      is_named = true
    }
  }
}

fn any_number(number_type: NumberType) -> Int {
  number = match Sim.below(10) {
    0 => number_type.low + Sim.below(2)
    1 => number_type.high - Sim.below(2)
    2 => number_type.high / (2 + Sim.below(4))
    3 => number_type.high.isqrt() - Sim.below(4)
    4 => -Sim.below(5)
    else => Sim.below(8)
  }

  max(number, number_type.low)
}

fn any_expression(number_type: NumberType, names: [Text], depth: Int) -> Text {
  if depth == 0 or Sim.below(6) == 0 {
    return if Sim.below(3) == 0 { "{any_number(number_type)}" } else { sim.one_of(names) }
  }

  a = any_expression(number_type, names, depth - 1)
  b = any_expression(number_type, names, depth - 1)
  match Sim.below(8) {
    0 => "{sim.one_of(["min", "max"])}({a}, {b})"
    1 | 2 => "{sim.one_of(["", "round", "round_up", "round_down"])}({a} / {b})"
    3 => {
      (left, right) = (any_expression(number_type, names, 1), any_expression(number_type, names, 0))
      "(if {left} {sim.one_of(Comparison.all).symbol} {right} then {a} else {b})"
    }
    else => "({a} {sim.one_of(["+", "-", "*"])} {b})"
  }
}

// `top / bottom` is the exact fraction that a person would round, taking whatever is in further
// parentheses as a whole number. `divisions` counts those that aren't in any.
pub data Rounded { text: Text, rounding: Rounding, top: Int, bottom: Int, divisions: Int }

const factors: List<(Text, Int)> = [
  ("3", 3),
  ("-7", -7),
  ("10", 10),
  ("(9 / 2)", 4),
  ("-(50 / 3 / 2)", -8),
  ("(9 / 2 / 2 + 3)", 5),
  ("min(27 / 2 / 2, 9)", 6),
  ("round(17 / 2)", 9),
  ("(if 1 < 2 then 9 / 2 / 2 else 1)", 2),
]

// Makes up a rounding function around a row of multiplications and divisions.
pub fn any_rounded() -> Rounded {
  first = sim.one_of(factors)
  var text = copy first.0, top = first.1, bottom = 1, whole = first.1, divisions = 0
  for remaining in reverse 0..1 + Sim.below(5) {
    if Sim.below(4) == 0 { (text, top, bottom, divisions) = ("({text})", whole, 1, 0) }

    (factor, value) = sim.one_of(factors)
    if remaining == 0 or Sim.below(2) == 0 {
      (text, bottom, whole) = ("{text} / {factor}", bottom * value, whole / value)
      divisions += 1
    } else {
      (text, top, whole) = ("{text} * {factor}", top * value, whole * value)
    }
  }

  for _ in 0..Sim.below(3) { text = "({text})" }

  (name, rounding) =
    sim.one_of([("round", Rounding.nearest), ("round_up", :up), ("round_down", :down)])
  Rounded { text: "{name}({text})", rounding, top, bottom, divisions }
}
