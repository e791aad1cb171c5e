// Reads a file a line at a time, and refuses any line that's wrong by itself or clashes with one
// above it.
part of formula

import scan
import unicode
import ../expression { Scope, eat_word, expect_word, read_number, read_word }
import ../typing { code_note }

pub fn parse(text: Str) -> Formula {
  var draft: Draft? = none
  for index, line in text.trim_prefix("\u{feff}").lines() {
    if unicode.trim(line).chars.first_where(is_line_break) is some(char) {
      message = "this has a line break that isn't LF or CR LF{code_note(char)}"
      fail Mistake { line: index + 1, message }
    }

    plain = typing.plain_line(line) catch e { fail Mistake { line: index + 1, message: e.message } }
    var input = scan.new(plain, scan.Comments { line: "#" })
    if input.skip_to_token() is none { continue }

    {
      if edit draft is some(started) {
        started.read_line(edit input, index + 1)
      } else {
        draft = Draft { scope: Scope { number_type: read_number_type(edit input) } }
      }

      if input.skip_to_token() is not none { fail input.error("didn't expect `{input.rest}`") }
    } catch e {
      fail Mistake { line: index + 1, message: e.message }
    }
  }

  (draft else fail lack("the file has no formula in it")).finish()
}

// An editor may start a new line at any of these, and a comment would then hide what comes after.
fn is_line_break(char: Char) -> Bool {
  char is '\r' | '\u{b}' | '\u{c}' | '\u{85}' | '\u{2028}' | '\u{2029}'
}

// There's no default, since every overflow depends on this.
fn read_number_type(edit input: scan.Scanner) -> NumberType {
  if read_word(edit input) == "numbers"
      and NumberType.from_name(read_word(edit input)) is some(it) {
    return it
  }

  names = NumberType.all.map(each => each.name).join(", ")
  fail input.error("begin with `numbers` and the game's integer type: {names}")
}

// What has been read so far.
type Draft {
  scope: Scope,
  steps: List<Step> = [],
  ranges: Map<Stat, Range> = Map(),
  strength: Range? = none,
  elements: List<Element> = [],
  weapons: List<Weapon> = [],
  enemies: List<Enemy> = [],
}
  claim every step in @steps { step.expression.fits(@scope.number_type) }
  claim every _, range in @ranges { range.fits(@scope.number_type) }
  claim every element in @elements { @scope.number_type.has(element.bonus) }
  claim every enemy in @enemies { enemy.levels_fit(@scope.number_type) }

fn Draft.read_line(edit self, edit input: scan.Scanner, line: Int) {
  word = read_word(edit input)
  if input.eat_token("=") { return @read_step(edit input, word, line) }

  match word {
    "range" => @read_range(edit input)
    "element" => @read_element(edit input)
    "weapon" => @read_weapon(edit input, line)
    "enemy" => @read_enemy(edit input, line)
    else => fail input.error("expected `NAME = ...`, `range`, `element`, `weapon` or `enemy`")
  }
}

fn Draft.read_step(edit self, edit input: scan.Scanner, name: Str, line: Int) {
  if name.is_empty() or name[0].is_digit() {
    fail input.error("a step's name starts with a letter")
  }

  if expression.is_reserved(name) { fail input.error("`{name}` can't be the name of a step") }
  if @scope.steps.has(name) { fail input.error("there's already a step called `{name}`") }

  @steps.push(Step { name, line, expression: expression.parse(edit input, @scope) })
  @scope.steps.push(name)
}

// Strength isn't a Stat, since no step can use it.
fn Draft.read_range(edit self, edit input: scan.Scanner) {
  name = read_word(edit input)
  if name == "strength" {
    if @strength is not none { fail input.error("strength already has a range") }
    @strength = read_ends(edit input, @scope.number_type)
    return
  }

  stat = Stat.from_name(name) else fail input.error("expected attack, defense, level or strength")
  if @ranges.has(stat) { fail input.error("{stat.name} already has a range") }
  @ranges[stat] = read_ends(edit input, @scope.number_type)
}

fn read_ends(edit input: scan.Scanner, number_type: NumberType) -> Range {
  low = read_number(edit input, number_type)
  input.expect_token("..")
  high = read_number(edit input, number_type)
  if low > high { fail input.error("a range goes from low to high") }
  Range { low, high }
}

fn read_bare_name(edit input: scan.Scanner, owner: Str) -> Text {
  name = read_word(edit input)
  if name.is_empty() or name[0].is_digit() { fail input.error("expected the {owner}'s name") }
  name
}

fn Draft.read_element(edit self, edit input: scan.Scanner) {
  // An enemy above this line would have had no element to name.
  if @elements.is_empty() and not @enemies.is_empty() {
    fail input.error("list the elements before the enemies")
  }

  name = read_bare_name(edit input, "element")
  if @elements.any(element => element.name == name) {
    fail input.error("there's already an element called `{name}`")
  }

  @elements.push(Element { name, bonus: read_number(edit input, @scope.number_type) })
}

table Named | with_article: Str {
  enemy     | "an enemy"
  weapon    | "a weapon"
}

fn read_quoted_name(edit input: scan.Scanner, owner: Named) -> Text {
  if not input.eat_token("\"") {
    fail input.error("expected the {owner.name}'s name, in quotes")
  }

  name = input.eat_until('"')
  if not input.eat("\"") {
    quote = name.chars.first_where(is_other_quote)
    note = quote.map(char => ", and `{char}`{code_note(char)} isn't one") else ""
    fail input.error("the {owner.name}'s name has no closing quote{note}")
  }

  control = name.chars.first_where(char => char.is_unsafe_to_print())
  if name.is_blank() or control is not none {
    note = control.map(code_note) else ""
    fail input.error("{owner.with_article}'s name can't be blank or have control characters{note}")
  }

  name
}

// A Japanese input method types one of these for `"`.
fn is_other_quote(char: Char) -> Bool { char is '“' | '”' | '\u{ff02}' }

fn Draft.read_weapon(edit self, edit input: scan.Scanner, line: Int) {
  name = read_quoted_name(edit input, :weapon)
  if @weapons.any(weapon => weapon.name == name) {
    fail input.error("there's already a weapon called `{name}`")
  }

  expect_word(edit input, "attack")
  attack = read_number(edit input, @scope.number_type)
  strikes: Strikes = if eat_word(edit input, "strikes") { read_strikes(edit input) } else { 1 }

  var kind: Text? = none, from: Size? = none
  if eat_word(edit input, "kind") { kind = read_bare_name(edit input, "kind") }
  if eat_word(edit input, "from") {
    wanted = read_quoted_name(edit input, :weapon)
    from = @weapons.find_where(each => each.name == wanted)
    if from is none {
      fail input.error("no weapon called `{wanted}` is listed above")
    }
  }

  @weapons.push(Weapon { name, line, attack, strikes, kind, from })
}

fn read_strikes(edit input: scan.Scanner) -> Strikes {
  if read_word(edit input).to_int() is some(number) and Strikes.of(number) is some(strikes) {
    return strikes
  }

  fail input.error("a weapon has from 1 to 99 strikes")
}

fn Draft.read_enemy(edit self, edit input: scan.Scanner, line: Int) {
  name = read_quoted_name(edit input, :enemy)

  // Hit points aren't part of the formula, so a boss may have more than its type holds.
  expect_word(edit input, "hp")
  hit_points = HitPoints.of(read_number(edit input, :uint32))
    else fail input.error("an enemy needs at least 1 hp")
  expect_word(edit input, "defense")
  defense = read_number(edit input, @scope.number_type)

  var levels: Range? = none
  if eat_word(edit input, "levels") { levels = read_ends(edit input, @scope.number_type) }

  var element: Size = 0
  if not @elements.is_empty() or input.skip_to_token() is not none {
    expect_word(edit input, "element")
    element = @read_listed_element(edit input)
  }

  var against = Map<Text, Size>()
  while eat_word(edit input, "against") {
    kind = read_bare_name(edit input, "kind")
    if against.has(kind) {
      fail input.error("this enemy already has an element against `{kind}`")
    }

    against[kind] = @read_listed_element(edit input)
  }

  @enemies.push(Enemy { name, line, hit_points, defense, levels, element, against })
}

fn Draft.read_listed_element(self, edit input: scan.Scanner) -> Size {
  wanted = read_word(edit input)
  @elements.find_where(each => each.name == wanted)
    else fail input.error("no element called `{wanted}` is listed above")
}
