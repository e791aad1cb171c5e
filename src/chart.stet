// Charts how many hits each enemy takes, at a few attacks and levels.
import parallel
import unicode
import ./formula { Combination, Enemy, Formula, hits_to_defeat }
import ./meaning
import ./numbers { Value }
import ./plain

const attack_samples = 11
const level_samples = 3
const bar_width = 14

pub fn all(formula: Formula) -> Text {
  var text = "HITS TO DEFEAT\n"
  text.add(
    "  Bars are on a log scale. ! is more hits than in the row above, and * is an overflow.\n"
  )
  for each in parallel.map(formula.enemies, enemy => chart(formula, enemy)) { text.add("\n{each}") }
  text
}

type Outcome = hits(Int) | no_damage | divides_by_zero
type Cell { outcome: Outcome, has_overflow: Bool }

fn cell(formula: Formula, enemy: Enemy, attack: Value, level: Value) -> Cell {
  spec meant = meaning.of(formula, Combination {
    attack,
    defense: enemy.defense,
    level,
    element: enemy.element,
  })

  spec damage = meant.values.last() else 0

  // A cell has the fewest hits that defeat the enemy, at its own defense and with its own element.
  claim formula.steps.is_empty() or match result.outcome {
    :hits(hits) =>
      not meant.divided_by_zero and (hits - 1) * damage < enemy.hit_points <= hits * damage
    :no_damage => not meant.divided_by_zero and damage <= 0
    :divides_by_zero => meant.divided_by_zero
  }

  claim result.has_overflow == (meant.first_overflow is not none)

  at = Combination { attack, defense: enemy.defense, level, element: enemy.element }
  working = plain.work(formula, at)
  has_overflow = not working.overflows.is_empty()
  damage = working.damage() else return Cell { outcome: :divides_by_zero, has_overflow }
  hits = hits_to_defeat(enemy.hit_points, damage)
    else return Cell { outcome: :no_damage, has_overflow }
  Cell { outcome: :hits(hits), has_overflow }
}

fn Cell.is_worse_than(self, other: Cell) -> Bool {
  :hits(before) = other.outcome else return false
  match @outcome {
    :hits(hits) => hits > before
    :no_damage => true
    :divides_by_zero => false
  }
}

fn Cell.label(self) -> Text {
  match @outcome {
    :hits(hits) => hits.with_commas()
    :no_damage => "never"
    :divides_by_zero => "/0"
  }
}

// One hit gets one block, and `most` hits fill the bar.
fn Cell.bar(self, most: Int) -> Text {
  :hits(hits) = @outcome else return ""
  share = if hits == 1 { 0.0 } else { F64(hits).ln() / F64(most).ln() }
  "█".repeat(1 + (share * F64(bar_width - 1)).round().to_int_clamped(0, bar_width - 1))
}

fn chart(formula: Formula, enemy: Enemy) -> Text {
  attacks = formula.attack.samples(attack_samples)
  levels = formula.levels_of(enemy).samples(level_samples)
  cells = attacks.map(attack => levels.map(level => cell(formula, enemy, attack, level)))
  var most = 1
  for row in cells {
    for each in row {
      if each.outcome is :hits(hits) { most = max(most, hits) }
    }
  }

  var header: List<Text> = ["attack"], alignments: List<unicode.Align> = [:right]
  for level in levels {
    header.extend(["", "level {level}"])
    alignments.extend([:right, :left])
  }

  var rows: List<List<Text>> = [header]
  for index, attack in attacks {
    var row: List<Text> = ["{attack}"]
    for column, each in cells[index] {
      worse = if index > 0 and each.is_worse_than(cells[index - 1][column]) { "!" } else { "" }
      overflow = if each.has_overflow { "*" } else { "" }
      row.extend([each.label(), "{each.bar(most)}{worse}{overflow}"])
    }

    rows.push(row)
  }

  var text = "  {enemy.name}: {enemy.hit_points.with_commas()} hp, {enemy.stats_text()}"
  if formula.elements.get(enemy.element) is some(element) { text.add(", element {element.name}") }
  text.add("\n")
  for line in unicode.format_table(rows, alignments).lines() { text.add("    {line.trim_end()}\n") }
  text
}
