# Damage Formula Auditor

`damage` is a command for the designers of a role-playing game, who want to be sure that a stronger hero
or a better sword never does less. You write the game's damage formula in a text file, with ranges for
attack, defense and level. It works out every combination of those with each element, and compares each
with the one just above it. Its report tells you:

- which steps **overflow** or divide by zero.
- where results go **backward**, with less damage from more attack or level, or more from more defense.
- where upgrades are **useless**, because the damage stays the same along a stretch of a stat.
- which **weapons** do less than the ones that they replace, and against which enemies.
- how many **hits** each enemy takes, in a chart.

## Auditing a formula

This file is examples/first.txt. Past 20 attack, each point is meant to be worth a little less, but the
designer has written 15 where 20 was needed.

    numbers int16

    power  = if attack <= 20 then attack * 3 else attack * 2 + 15
    damage = min(max(power + level - defense, 1), 999)

    range attack 1..30
    range defense 0..5
    range level 1..1

Build the program, and audit the file:

    stet build -o tmp/damage
    tmp/damage audit examples/first.txt

The report finds the mistake, and writes out the arithmetic so that you can check it by hand:

    Tried 180 combinations in int16: attack 1..30, defense 0..5, level 1..1.
    Damage runs from 1 to 76.

    OVERFLOWS
      None.

    BACKWARD RESULTS
      One more attack gives less damage in 6 cases.
        12 combinations give less damage than some lower attack does.
        6 cases with no overflow, on reaching attack 21.
        In the worst, damage goes from 61 to 58:
          attack 20, defense 0, level 1
            power   if 20 <= 20 then 20 * 3 else 20 * 2 + 15 = 60
            damage  min(max(60 + 1 - 0, 1), 999) = 61
          attack 21, defense 0, level 1
            power   if 21 <= 20 then 21 * 3 else 21 * 2 + 15 = 57
            damage  min(max(57 + 1 - 0, 1), 999) = 58
      More defense never gives more damage.

    USELESS UPGRADES
      One more attack never leaves the damage the same.
      One more defense does nothing in 2 of 150 cases.
        1 stretch up to the top of the range. The longest stays at 1 damage:
          attack 1, defense 3..5, level 1

    FAILED: 6 backward results.

Change the 15 to 20, and the audit passes. Useless upgrades never fail it, since any floor or cap makes
some. To see the steps for a combination of your choice, use `work`. If the file has elements, name one
too, as in `--element weak`.

    tmp/damage work examples/first.txt --attack 21 --defense 5 --level 1

That prints:

    power   if 21 <= 20 then 21 * 3 else 21 * 2 + 15 = 57
    damage  min(max(57 + 1 - 5, 1), 999) = 53

`audit` exits with 1 if it finds an overflow, a division by zero, a backward result that isn't healing or
a worse weapon upgrade, and otherwise with 0. Both commands exit with 2 for bad input. If any output can't
be written, as on a full disk, they say so and exit with 101. A reader that closes the pipe early ends them
quietly, with 141.

For a fuller example, try examples/sword.txt, which has elements, enemies and 200 million combinations.

## Writing a formula

    numbers int32    # the game's type: int8, uint8, int16, uint16, int32 or uint32

    base    = max(attack * 2 + level - defense, 1)
    veteran = if level >= 50 then base * 5 / 4 else base
    damage  = min(round_up(veteran * element / 100), 999)

    range attack 1..255    # both ends are included
    range defense 0..255
    range level 1..99

    element neutral 100    # each is tried in turn as `element`
    element weak 150

    enemy "Slime" hp 300 defense 10 element weak

The file is UTF-8. Names may be Japanese, and may have `・` after their first letter. Full-width spaces
and digits are read as plain ones, so `攻撃１` and `攻撃1` are one name, in `--element` too. A name in quotes
is printed as typed. Other symbols, such as `＝`, `＊` and a separate dakuten, can only be in a comment or
in quotes. Elsewhere they're refused with their line and their code, as in `U+FF1D`.

`numbers` comes first, and the last step is called `damage`. Elements and enemies are optional. A step
may use the stats, `element`, earlier steps and:

| Write | For |
|-|-|
| `+ - * /` and parentheses | Whole-number arithmetic. `/` rounds toward zero, as in C. For a multiplier of 1.5, write `* 3 / 2`. |
| `round_down(a / b)`, `round_up(a / b)` | A division that rounds to the lower or the higher number. |
| `round(a / b)` | A division that rounds to the nearest number, with a half going away from zero. |
| `min(a, b)`, `max(a, b)` | Caps and floors. |
| `if a < b then c else d` | A choice, with `<`, `<=`, `>`, `>=`, `==` or `!=`. Only the side that's taken can go wrong. |

Every operation is done in the game's type. An answer that doesn't fit is an overflow, and wraps.

A rounding function rounds only its last division, so any other has to be in further parentheses or
another function. `round(attack * 150 / 100 * 125 / 100)` is refused. If the game rounds once, write
`round(attack * 150 * 125 / 10000)`. If it drops the first remainder, write
`round((attack * 150 / 100) * 125 / 100)`.

## Elements that heal

    element absorb -100

A combination *heals* if its element's number is below 0, its damage is 0 or less, and no step overflows.
A stronger hero may heal more, so a backward result between two such combinations doesn't fail the audit.
It still counts in its stat's first two lines, but has no place or example, only a last line:

    91,365 cases of healing, left out of the verdict.

An enemy's own audit does the same, and leaves out a stat whose cases are all of healing.

## When an enemy is met

    enemy "Golem" hp 200 defense 30 levels 16..20 element neutral

`levels` is optional, and comes straight after the defense. Both ends are included, so one level is
`7..7`. The enemy's chart, its cases in weapon upgrades and any audit of its own use just those levels.
An enemy without it is met along the whole level range. The main audit always tries the whole range.

The levels only have to fit the game's type, so a bonus boss may come after the level range. An enemy whose
defense or levels leave the ranges gets an audit of its own, at every attack, at each level where it's met,
and with each element that it names. If its defense is in range, that audit is only shown when something
goes wrong, under ENEMIES OUTSIDE THE LEVEL RANGE.

Useless upgrades are only looked for within the ranges. So the report counts the enemies whose defense or
levels leave them, whether or not their own audits are shown:

    Whatever the other stats are, nothing changes along attack 38..99, except perhaps against 1 enemy outside the ranges.

## Comparing weapons

This file is examples/weapons.txt:

    numbers int32

    damage = max(attack * 2 + level - defense, 1) * element / 100

    range attack 1..40
    range defense 0..50
    range level 1..2
    range strength 5..7

    element neutral 100
    element weak 200

    weapon "Flame Sword" attack 18 kind fire
    weapon "Iron Sword" attack 20 from "Flame Sword"
    weapon "Twin Blades" attack 14 strikes 2 from "Iron Sword"

    enemy "Yeti" hp 100 defense 4 element neutral against fire weak
    enemy "Golem" hp 100 defense 30 element neutral

Weapons go anywhere after `numbers`, and their names can't repeat. `strikes` (1 to 99, or 1 if it's left
out), `kind` and `from` are optional, in that order. `from` makes it an upgrade of a weapon above, which
may have several. The formula's `attack` is the hero's strength plus the weapon's attack, which may be
negative. Both have to fit the game's type, and their sum has to stay in the attack range. Steps can't
use the strength.

After its element, an enemy may have an `against KIND ELEMENT` for each kind that some weapon has. A
weapon of that kind meets that element, and other weapons meet the enemy's own. A weapon whose kind no
enemy names is refused, since it may be a typo.

An upgrade needs at least one enemy, and has a case for each enemy, strength and level at which that
enemy is met. A turn's damage is the formula's damage times the strikes.

| A case is | If |
|-|-|
| `better`, `same` | The new weapon's turn does more, or the same. |
| `resisted` | It does less, but wouldn't if it met the old weapon's element, and none of those three workings overflows or divides by zero. Or it does less, and both weapons' combinations heal. |
| `worse` | It does less, and isn't resisted. This fails the audit. |
| `unknown` | Either weapon divides by zero. |

The report gives those counts, how many cases take fewer turns or more to defeat the enemy, and the
enemies with the most resisted or worse cases. The worst case is worked for both weapons. Here's that
part of the report on the file above:

    WEAPON UPGRADES
      Flame Sword to Iron Sword, 12 cases: 6 better, 6 resisted.
        Fewer turns in 5, more in 3.
        Resisted by Yeti (6).
      Iron Sword to Twin Blades, 12 cases: 8 better, 1 same, 3 worse.
        Fewer turns in 3, more in 1.
        Worse against Golem (3).
        In the worst, against Golem at strength 5, a turn's damage goes from 21 to 18:
          Iron Sword, 1 strike: attack 25, defense 30, level 1, element neutral
            damage  max(25 * 2 + 1 - 30, 1) * 100 / 100 = 21
          Twin Blades, 2 strikes: attack 19, defense 30, level 1, element neutral
            damage  max(19 * 2 + 1 - 30, 1) * 100 / 100 = 9

`resisted` also covers losing a weakness. This Yeti resists nothing, but it's weak to fire. The Iron Sword
only does less to it by giving up that bonus, so those cases don't fail the audit.

## What a pass doesn't tell you

A pass leaves these things unchecked, so look at them yourself.

- **A weapon is only compared with the one that it replaces.** If Steel replaces Flame, and Flame replaces
  Iron, then Steel may do less than Iron without any case being worse.
- **An enemy outside a range isn't compared with that range's end.** If the levels stop at 20, and a boss
  has `levels 21..30`, then a fall on reaching level 21 isn't seen. Nor is more damage at a boss's defense
  than at the top of the defense range. Widen the range to have them compared.
- **Unused steps and elements get no remark.** If `damage` names the step before your floor, or you leave
  out `* element / 100`, then the formula is audited just as you wrote it.
- **A turn's total isn't checked against the game's type.** Three strikes of 86 count as 258 even in uint8,
  though a game that adds them up in a byte would wrap.
- **Negative damage alone passes,** since an element may heal. The report's second line gives the lowest
  damage.

## What's proved, and what's only tested

No proof covers a whole audit. Most of the arithmetic, and the rules for counting backward results, classing
upgrades and reaching the verdict, are proved piece by piece, for every formula. Reading your file, visiting
every combination, handing each piece the right numbers, adding up the results, wording the report and
choosing the exit code are only tested, and everything below depends on them. Nor is it proved that the
program finishes, or that it won't crash.

- **Damage.** The plain arithmetic behind `work`, the examples and the charts is proved to round and wrap
  rightly, and to name the step that first overflows or that divides by zero. The audit uses faster SIMD
  operations, which are proved to give the same damage and name the same step. But two of its ways of
  dividing are only tested, and so is running the operations in order and passing their results on.
- **Backward results.** Given the damages, it's proved that each counts once, and that it counts as healing
  just if both of its combinations heal. The choice to use a quicker comparison is only partly proved.
- **Useless upgrades** are mostly just tested, including all of their counts.
- **Weapons.** It's proved that each enemy has the right number of cases, all at levels where it's met, and
  that a case gets the right class, given its turns. Working out those turns, that no case repeats, and the
  totals for fewer and more turns are only tested.
- **Enemies.** It's proved that every weapon's attack, and every enemy's defense and levels, are in the ranges
  of some audit, and that each number of hits in a chart is right. Running an enemy's own audit, and choosing
  a chart's rows, columns and `!` marks, are only tested.
- **The verdict.** It's proved that an audit passes just if it counted no overflow, division by zero, worse
  case or backward result other than healing, in the ranges or against any enemy. It's also proved that it
  only exits with 0 or 1 after being told that none of its output was lost.
- **Your file.** If it's accepted, it's proved that each kind is named by both a weapon and an enemy, and that
  the numbers in its steps, elements, levels and ranges of attack and defense fit the game's type.

Each example is also worked again with the plain arithmetic before it's printed, and the program stops if the
two disagree. A stretch is tried at every value, or at 100,000 spread evenly if there are more. The counts
aren't worked again. Whatever this section doesn't call proved is only tested, such as whether an example is
the first, worst or longest of its kind.

## Speed

examples/late_game.txt has 8 billion combinations. On four cores with AVX-512, expect 0.4 to 0.9 s and
7 MB, or a little longer and 9 MB with a fall and some overflows. slow/load.sh times both. With only AVX2,
expect nearly twice the time. It takes two or three times as long if `element` comes in an early step,
since the elements share the steps before it, or if one of the eight elements heals. If most combinations
overflow, expect 4 to 9 s, and if they all divide by zero, 12 to 30 s.

Memory grows in two ways. It takes from nothing to about 16 bytes for each combination of an element and
the two shorter ranges. And to list where the damage changes, stays or falls, each core at work keeps up
to four bits for each value of each range, and so does their total. That only shows on a huge range:
`damage = attack` takes 100 MB for 400 million attacks, and 1 GB for all of int32. With useless upgrades
or falls along the range, or on several cores, it takes a few times that.

One long range beside two of under four values runs on a single core. In an enemy's own audit, its levels
cost what a range does: all of int32, with two attacks, took 28 s and 1.6 GB.

100 upgrades, 200 enemies, 100 strengths and 99 levels add about 2 s to late_game.txt's audit, and
slow/load.sh times them too. Much longer steps take more: with 45 divisions in all, and overflows nearly
everywhere, they added 12 s. Each pair of an upgrade and an enemy runs on one core, and keeps about 100
bytes.

## The code

main is the command. formula has the data model, and its parts in src/formula/ read a file: reader takes a
line at a time, with typing and expression, and checks refuses what's wrong with the file as a whole. plain
defines what a formula means, with the arithmetic in numbers, and program compiles it. blocks cuts the ranges
into small blocks of combinations, audit goes through the blocks, and wavefront shares them among the cores,
each of which has a worker.

For each block, plan chooses instructions, using bounds, and layout places their results. machine runs
them on the SIMD kernels in rows and scale, a sheet at a time. marks compares each combination with the
three below it. faults, backward and stretches keep tallies of what's found, and packed holds what one
block hands to the next.

upgrades runs the same machine for each weapon and enemy, and turns classes and counts the cases. healing has
the rule that turns and backward share. verdict decides whether the audit passes. report words the sections
and puts them in order, with worksheet and chart, and has recheck work each example again.

In the code, a *step* is a line of the formula, a *move* is from one value of a stat to the next, and a *turn*
is all of a weapon's strikes.

meaning, traces and execution never run. They define, for the claims, what a formula, a program's nodes
and a plan's instructions come to. A module's lemmas are in src/proofs/, and proofs/found/ has the
prover's longer searches. `stet prove --list-claims` prints every claim. The two that are only tested are on
`divide_small` and `divide_large`, in rows.

A module's tests are beside it. They compare SIMD with the plain version, and whole audits with a slow model,
on files that samples.tests makes up. src/scenes/ tests the whole command, with a file for each subject and
the helpers in main.tests. The scripts in test/ try the built program:

- by_hand.py works out every finding in exact fractions, for ranges of up to 4,100 values, and compares the
  program's, on the real instructions and all cores.
- large.sh and late_game.sh check the findings for 5 and 8 billion combinations, and many_weapons.sh checks
  those for 198 million cases of upgrades.
- exit_codes.sh tries `work`, a missing file and `--help`. lost_output.py tries a full disk, a report that's
  cut short, a slow reader and a closed pipe.

Before you commit, run `stet prove --thorough` and `stet test --thorough --scripts`.
