import sim
import ./samples { any_file_with_enemies }

const sample = """
  # A comment, and then a blank line.

  numbers int16
  base = attack - defense  # A comment after a step.
  damage = base * element
  range attack 1..10
  range defense -2..2
  range level 7..7
  element neutral 1
  element 弱点 2
  enemy "スライム #2" hp 70000 defense 3 element 弱点
  """

test "a whole file" {
  formula = parse(sample)
  expect formula.steps.map(step => (step.name[..], step.line)) == [("base", 4), ("damage", 5)]
  expect formula.defense == Range { low: -2, high: 2 }
  expect formula.elements[1] == Element { name: "弱点", bonus: 2 }
  expect formula.enemies
    == [Enemy { name: "スライム #2", line: 11, hit_points: 70_000, defense: 3, element: 1 }]
  expect formula.combination_count() == 100
}

test "a file from Windows reads the same" {
  expect parse("\u{feff}" + sample.replace("\n", "\r\n")) == parse(sample)
}

fn mistake_in(file: Str) -> Text {
  _ = parse(file) catch e { return "{e.line else 0}: {e.message}" }
  "accepted"
}

// Returns the complaint about the file, once `from` is changed to `to`.
fn mistake(from: Str, to: Str, file: Str = sample) -> Text { mistake_in(file.replace(from, to)) }

test "a mistake in a step names its line" {
  expect mistake("- defense", "- base") == "4: `base` isn't a stat or an earlier step"
  expect mistake("base * element", "base element") == "5: didn't expect `element`"
  expect mistake("damage =", "base =") == "5: there's already a step called `base`"
  expect mistake("damage =", "total =") == "5: the last step has to be called `damage`"
  expect mistake("base =", "level =") == "4: `level` can't be the name of a step"
  expect mistake("base =", "2x =") == "4: a step's name starts with a letter"
  expect mistake("base =", "base")
    == "4: expected `NAME = ...`, `range`, `element`, `weapon` or `enemy`"
}

test "a mistake in a range, an element or an enemy names its line" {
  expect mistake("1..10", "10..1") == "6: a range goes from low to high"
  expect mistake("1..10", "1..40000") == "6: 40000 doesn't fit in int16"
  expect mistake("range level", "range attack") == "8: attack already has a range"
  expect mistake("range level", "range luck") == "8: expected attack, defense, level or strength"
  expect mistake("neutral", "弱点") == "10: there's already an element called `弱点`"
  expect mistake("70000", "0") == "11: an enemy needs at least 1 hp"
  expect mistake("3 element 弱点", "3") == "11: expected `element`"
  expect mistake("3 element 弱点", "3 element ice") == "11: no element called `ice` is listed above"
  expect mistake("#2", "\u{1b}") == "11: an enemy's name can't be blank or have control characters"
  expect mistake("range level 7..7", `enemy "Bat" hp 1 defense 1`)
    == "9: list the elements before the enemies"
}

test "a file that lacks something is refused" {
  expect mistake(sample, "") == "0: the file has no formula in it"
  expect mistake("numbers int16", "").starts_with("4: begin with `numbers`")
  expect mistake("range level", "#") == "0: level needs a range, as in `range level 1..99`"
  expect mistake("\ne", "\n#") == "5: `element` needs a line such as `element weak 150`"
}

test "more combinations than a count can hold are refused" {
  ranges = Stat.all.map(stat => "range {stat.name} 0..4294967295\n").join("")
  expect parse("numbers uint32\n{ranges}damage = 1") fails Mistake {
    message: "the ranges have too many combinations to count",
    ..,
  }
}

const huge_boss = """
  numbers uint32
  damage = attack
  range attack 0..4294967295
  range defense 0..0
  range level 1..1
  enemy "Boss" hp 900 defense 0 levels 0..4294967295
  """

test "an enemy whose own audit has too many combinations is refused at its line" {
  expect parse(huge_boss) fails Mistake {
    line: some(6),
    message: "this enemy's own audit has too many combinations to count",
  }

  at_limit = huge_boss.replace("attack 0..4294967295", "attack 1..2323823089")
  expect mistake("0..4294967295", "1..3969050863", at_limit) == "accepted"
  expect mistake("0..4294967295", "0..3969050863", at_limit).starts_with("6: ")
}

// The first two multiply to just 2^63 - 1.
const huge_sizes = [2_323_823_089, 3_969_050_863, 3_969_050_864, 1 << 32, 1 << 31, 1 << 30, 1]

test "a file is refused just if one of its audits has more than 2^63 - 1 combinations" (_run: u32) {
  (attacks, defenses) = (sim.one_of(huge_sizes), sim.one_of([1, 2]))
  levels = sim.one_of([1, sim.one_of(huge_sizes)])
  var lines: List<Text> = [
    "numbers uint32",
    "damage = attack",
    "range attack 0..{attacks - 1}",
    "range defense 0..{defenses - 1}",
    "range level 0..{levels - 1}",
    "range strength 0..0",
    "element e0 0",
    "element e1 0",
    "element e2 0",
    `weapon "A" attack 0 kind a`,
    `weapon "B" attack 0 kind b`,
  ]

  // Each audit's line, and its combinations.
  var audits: List<(Int?, i128)> = [(none, i128(attacks) * defenses * levels * 3)]
  for _ in 0..1 + Sim.below(2) {
    own_levels = sim.one_of(huge_sizes)
    named = List.filled_by(3, _ => "e{Sim.below(1 + Sim.below(3))}")
    lines.push(
      "enemy \"Boss\" hp 1 defense {Sim.below(3)} levels 0..{own_levels - 1} "
        + "element {named[0]} against a {named[1]} against b {named[2]}"
    )
    audits.push((lines.size, i128(attacks) * own_levels * Set.of(named).size))
  }

  trace(lines)
  too_large = audits.first_where(((_, count)) => count > 9_223_372_036_854_775_807)
  _ = parse(lines.join("\n")) catch e {
    expect too_large is some((line, _)) and line == e.line
    expect e.message.ends_with("too many combinations to count")
    return
  }

  expect too_large is none
}

test "a damaged file is read or refused, and never panics" (position: u16, new_byte: u8?) {
  var bytes = copy each(sample, armory).bytes
  index = Int(position) % bytes.size
  if new_byte is some(byte) { bytes[index] = byte } else { bytes.truncate(index) }
  _ = parse(bytes.utf8_lossy()) catch e { expect not e.message.is_empty() }
}

test "samples take in both ends of a range, with no repeats" {
  expect Range { low: 1, high: 99 }.samples(3) == [1, 50, 99]
  expect Range { low: -1, high: 1 }.samples(11) == [-1, 0, 1]
  expect Range { low: 7, high: 7 }.samples(3) == [7]
  expect Range { low: 0, high: 4_294_967_295 }.samples(3) == [0, 2_147_483_647, 4_294_967_295]
}

test "a comment doesn't hide the line after a lone CR" {
  expect mistake("element 弱点 2", "# Pasted.\relement doom 400\nelement 弱点 2")
    .starts_with("10: ")
}

// Unicode says that a new line starts after each of these, as it does after LF.
const other_breaks = ["\r", "\u{b}", "\u{c}", "\u{85}", "\u{2028}", "\u{2029}"]

test "however a line ends, the file is read the same or refused at that line" (_run: u32) {
  lines = any_file_with_enemies().lines().map(line => line + sim.one_of(["", " # Note."]))
  (count, other) = (1 + Sim.below(lines.size - 1), sim.one_of(other_breaks))
  ending = other + sim.one_of(["", "\n", "\r\n"])
  text = lines[..count].join("\n") + ending + lines[count..].join("\n")
  trace(text)
  read = parse(text) catch e {
    expect e.line == count and ending is not "\r\n" | "\r\r\n"
    return
  }

  expect read == parse(lines.join("\n"))
}

// Makes up a file with Japanese names for its steps and elements.
fn any_japanese_file() -> Text {
  any_file_with_enemies().replace("s0", "攻撃10").replace("e1", "炎1")
}

// Types some of the spaces and digits full-width.
fn widened(text: Str) -> Text {
  var typed = ""
  for char in text.chars {
    if " 0123456789".char_list().find(char) is some(index) and Sim.below(2) == 0 {
      typed.push_char("　０１２３４５６７８９".char_list()[index])
    } else {
      typed.push_char(char)
    }
  }

  typed
}

// A report is made from the Formula alone, so the same Formula gives the same report.
test "full-width spaces and digits change nothing, and enemies' names stay as typed" (_run: u32) {
  var plain = "", typed = "", names = List<Text>()
  for line in any_japanese_file().split('\n') {
    padded = sim.one_of(["", " "]) + line + sim.one_of(["", " ", " # 2 ＝ \"二", "#\"１\""])
    if padded.cut_text("\"foe ") is (before, some(rest)) {
      name = sim.one_of(["スライム　１", "　#２ ＝・！", "Bat 3"])
      after = rest.cut('"').1 else panic("a name has a closing quote")
      names.push(name)
      plain.add("{before}\"{name}\"{after}\n")
      typed.add("{widened(before)}\"{name}\"{widened(after)}\n")
    } else {
      plain.add("{padded}\n")
      typed.add("{widened(padded)}\n")
    }
  }

  trace(typed)
  expect parse(typed) == parse(plain)
  expect parse(typed).enemies.map(enemy => enemy.name) == names
}

const strays: List<(Char, Text)> = [
  ('＝', "U+FF1D"),
  ('＊', "U+FF0A"),
  ('\u{ff0f}', "U+FF0F"),
  ('：', "U+FF1A"),
  ('＃', "U+FF03"),
  ('、', "U+3001"),
  ('”', "U+201D"),
  ('×', "U+00D7"),
  ('･', "U+FF65"),
  ('①', "U+2460"),
  ('\u{663}', "U+0663"),
  ('\u{3099}', "U+3099"),
  ('゛', "U+309B"),
  ('\u{85}', "U+0085"),
  ('\u{a0}', "U+00A0"),
  ('\u{200b}', "U+200B"),
  ('\u{2028}', "U+2028"),
  ('🔥', "U+1F525"),
]

test "wherever a character can't be read, the refusal gives its line and its code" (_run: u32) {
  var lines = any_japanese_file().lines().map(line => line.char_list())
  index = Sim.below(lines.size)
  at = Sim.below(lines[index].size + 1)
  (stray, code) = sim.one_of(strays)
  is_in_name = lines[index][..at].count(char => char == '"') == 1
  lines[index].insert(at, stray)
  text = lines.map(line => line.map(char => "{char}").join("")).join("\n")
  trace(text)
  is_allowed = is_in_name and stray is not '\u{85}' | '\u{2028}'
  _ = parse(text) catch e {
    expect not is_allowed and e.line == index + 1
    expect e.message.contains(code)
    return
  }

  expect is_allowed
}

test "a middle dot can only be in a name, after its first letter" {
  expect mistake(each("base", "弱点"), each("火・水", "火・", "a1・・2")) == "accepted"
  expect mistake("base", "・base") == "4: can't read `・` (U+30FB) here"
  expect mistake("弱点", "・弱点") == "10: can't read `・` (U+30FB) here"
  expect mistake("base * ", each("base ・ ", "2・", "(base)・"))
    == "5: can't read `・` (U+30FB) here"
}

test "a character's code is given only when it's the reason" {
  expect mistake("#2\"", "#2”")
    == "11: the enemy's name has no closing quote, and `”` (U+201D) isn't one"
  expect mistake("#2", "\u{202e}")
    == "11: an enemy's name can't be blank or have control characters (U+202E)"
  expect mistake("#2\"", "！") == "11: the enemy's name has no closing quote"
  expect mistake("#2\" hp", "＝\" mp") == "11: expected `hp`"
  expect mistake("defense  #", "防御  # ＝") == "4: `防御` isn't a stat or an earlier step"
  expect mistake("- defense", "- ｄefense") == "4: `ｄefense` isn't a stat or an earlier step"
}

const armory = """
  numbers int8
  weapon "Club" attack -2
  weapon "炎の剣　#２" attack 5 strikes ９９ kind 炎・１ from "Club"  # A "comment".
  weapon "Mace" attack 0 from "Club"
  damage = attack * element
  range attack 1..10
  range defense 0..0
  range level 1..1
  range strength 3..5
  element plain 1
  element weak 2
  enemy "Bat" hp 9 defense 0 element plain against 炎・１ weak
  """

fn armory_mistake(from: Str, to: Str) -> Text { mistake(from, to, armory) }

test "weapons may come before their ranges, and upgrades may branch" {
  formula = parse(armory)
  expect formula.strength == Range { low: 3, high: 5 }
  expect formula.weapons == [
    Weapon { name: "Club", line: 2, attack: -2, strikes: 1, kind: none, from: none },
    Weapon { name: "炎の剣　#２", line: 3, attack: 5, strikes: 99, kind: "炎・1", from: 0 },
    Weapon { name: "Mace", line: 4, attack: 0, strikes: 1, kind: none, from: 0 },
  ]
}

test "a mistake in a weapon names its line" {
  expect armory_mistake("Mace", "Club") == "4: there's already a weapon called `Club`"
  expect armory_mistake("Mace", " ")
    == "4: a weapon's name can't be blank or have control characters"
  expect armory_mistake(`"Mace"`, "Mace") == "4: expected the weapon's name, in quotes"
  expect armory_mistake("attack 0", "") == "4: expected `attack`"
  expect armory_mistake("attack 0", "attack 128") == "4: 128 doesn't fit in int8"
  expect armory_mistake("int8", "uint8") == "2: -2 doesn't fit in uint8"
  expect armory_mistake("炎・１", "1st") == "3: expected the kind's name"
  expect armory_mistake(`0 from "Club"`, "0 kind a strikes 2") == "4: didn't expect `strikes 2`"
  expect armory_mistake("９９", each("0", "100", "-1", "", "1_0", "99999999999999999999"))
    == "3: a weapon has from 1 to 99 strikes"
}

test "an upgrade needs a weapon above it, and an enemy" {
  name = each("Club", "Mace", "Axe")
  expect armory_mistake("-2", "-2 from \"{name}\"")
    == "2: no weapon called `{name}` is listed above"
  expect armory_mistake("enemy", "#") == "3: an upgrade needs an enemy to be compared against"
  expect mistake("enemy", "#", armory.replace("from", "#").replace("kind", "#")) == "accepted"
}

test "a weapon has to stay in the attack range at every strength" {
  expect armory_mistake("range strength", "#")
    == "2: a weapon needs a line such as `range strength 1..99`"
  expect armory_mistake("-2", "-3")
    == "2: with strength 3..5, this weapon gives attack 0..2, which leaves the attack range 1..10"
  expect armory_mistake("attack 5", "attack 6")
    == "3: with strength 3..5, this weapon gives attack 9..11, which leaves the attack range 1..10"
  expect mistake("attack 5", "attack 127", armory.replace("1..10", "-128..127"))
    .starts_with("3: with strength 3..5, this weapon gives attack 130..132, ")
}

test "strength has one range, which fits the type, and no step can use it" {
  expect armory_mistake("3..5", "3..128") == "9: 128 doesn't fit in int8"
  expect armory_mistake("range level", "range strength") == "9: strength already has a range"
  expect armory_mistake("= attack", "= strength") == "5: `strength` isn't a stat or an earlier step"
  expect mistake("range level", "range strength 1..9\nrange level") == "accepted"
}

test "the words for weapons aren't reserved" {
  word = each("weapon", "strength", "strikes", "kind", "from", "against")
  expect armory_mistake("damage = attack", "{word} = attack\ndamage = {word}") == "accepted"
  expect armory_mistake(each("plain", "炎・１"), word) == "accepted"
}

test "a weapon meets the element that an enemy has against its kind, or else the enemy's own" {
  formula = parse(
    armory + " against ice plain against holy weak\n" + """
      weapon "Icicle" attack 0 kind ice
      weapon "Cross" attack 0 kind holy
      weapon "Twig" attack 0 kind weak
      enemy "Ent" hp 9 defense 0 element plain against weak weak
      """
  )

  expect formula.weapons.map(weapon => formula.enemies[0].element_met_by(weapon))
    == [0, 1, 0, 0, 1, 0]
}

test "a mistake after `against` names the enemy's line" {
  expect armory_mistake("against 炎・１", "against frie") == "12: no weapon has the kind `frie`"
  expect armory_mistake("１ weak", "１ weak against 炎・1 weak")
    == "12: this enemy already has an element against `炎・1`"
  expect armory_mistake("１ weak", "１ ice") == "12: no element called `ice` is listed above"
  expect armory_mistake("炎・１ weak", "") == "12: expected the kind's name"
  expect armory_mistake("0 element plain", "0") == "12: expected `element`"
}

test "the first weapon whose kind no enemy names is refused, even if it's in no upgrade" {
  advice = "after `against`, so correct it or leave it out"
  expect mistake("attack 0", "attack 0 kind ice", armory.replace("-2", "-2 kind 木２"))
    == "2: no enemy names the kind `木2` {advice}"
  expect mistake("enemy", "#", armory.replace("from", "#"))
    == "3: no enemy names the kind `炎・1` {advice}"
}

test "any other mistake is reported ahead of a kind that no enemy names" {
  (from, to) = each(
    ("damage", "total"),
    ("range level", "#"),
    ("attack 0", "attack 9"),
    ("against 炎・１", "against frie"),
    ("0..0\nrange level 1..1", "0..2147483647\nrange level 0..2147483647"),
  )

  wide = armory.replace("int8", "int32")
  expect mistake(from, to, wide) != "accepted"
  expect mistake(from, to, wide.replace("-2", "-2 kind wood")) == mistake(from, to, wide)
}

test "of several mistakes in the whole file, the same one is always reported first" {
  var file: Text = """
    numbers uint32
    total = attack * element
    range attack 0..4294967295
    # defense
    range level 0..4294967295
    # strength
    # elements
    weapon "Flame" attack 0 kind fire
    weapon "Frost" attack 0 kind ice
    enemy "Boss" hp 9 defense 0 levels 0..4294967295 # element
    """

  // Each row has the refusal, and then the edits that mend it.
  rounds: List<(Str, List<(Str, Str)>)> = [
    ("2: the last step has to be called", [("total", "damage")]),
    (
      "2: `element` needs a line",
      [("# elements", "element e 1"), ("# element", "element e against frie e")],
    ),
    ("8: a weapon needs a line", [("# strength", "range strength 0..0")]),
    ("10: no weapon has the kind `frie`", [("frie", "fire")]),
    ("0: defense needs a range", [("# defense", "range defense 0..0")]),
    ("0: the ranges have too many", [("level 0..4294967295", "level 1..1")]),
    ("9: no enemy names the kind `ice`", [(" kind ice", "")]),
    ("10: this enemy's own audit has too many", [(" levels 0..4294967295", "")]),
  ]

  for (refusal, edits) in rounds {
    expect mistake_in(file).starts_with(refusal)
    for (from, to) in edits { file = file.replace(from, to) }
  }

  expect mistake_in(file) == "accepted"
}

test "an enemy's own formula has each element that it names, once, in the file's order" {
  formula = parse(
    sample + "\n" + """
      element unused 3
      element last 4
      range strength 1..1
      weapon "A" attack 0 kind a
      weapon "B" attack 0 kind b
      weapon "C" attack 0 kind c
      enemy "Bat" hp 1 defense 9 element last against a 弱点 against b last against c neutral
      """
  )

  names =
    formula.enemies.map(enemy => formula.against(enemy).elements.map(each => each.name).join(" "))
  expect names == ["弱点", "neutral 弱点 last"]
}

test "an enemy's levels only have to fit the game's type" {
  (low, high) = each((7, 7), (16, 20), (-32_768, 32_767))
  formula = parse(sample.replace("defense 3", "defense 3 levels {low}..{high}"))
  expect formula.enemies[0].levels == Range { low, high }
  expect formula.level == Range.only(7)
}

fn levels_mistake(levels: Str) -> Text { mistake("defense 3", "defense 3 levels {levels}") }

test "a mistake in an enemy's levels names its line" {
  expect levels_mistake("20..16") == "11: a range goes from low to high"
  expect levels_mistake("16..40000") == "11: 40000 doesn't fit in int16"
  expect levels_mistake("-32769..1") == "11: -32769 doesn't fit in int16"
  expect levels_mistake(each("16", "16-20", "16 20")) == "11: expected `..`"
  expect levels_mistake(each("", "16..", "..20", "16...20")) == "11: expected a whole number"
}

test "an enemy's levels come once, straight after its defense" {
  expect levels_mistake("1..2 levels 3..4") == "11: expected `element`"
  expect mistake("defense 3", "levels 1..2 defense 3") == "11: expected `defense`"
  expect mistake("3 element 弱点", "3 element 弱点 levels 1..2")
    == "11: didn't expect `levels 1..2`"
}

test "`levels` isn't reserved" {
  expect mistake(each("base", "弱点"), "levels") == "accepted"
  expect armory_mistake("炎・１", "levels") == "accepted"
}
