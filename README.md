# Damage Formula Auditor

`damage` runs a role-playing game's damage formula over every combination of attack, defense, level
and element in range, with SIMD on all cores. It compares each with the next step up, and reports:

- **Overflows** and divisions by zero, under the step that caused them.
- **Backward results:** less damage from more attack or level, or more damage from more defense.
- **Useless upgrades:** stretches of a stat along which the damage stays the same.
- **Weapon upgrades:** which does less than the weapon it replaces, and against which enemy.
- **Charts** of how many hits each enemy takes.

Each backward result or overflow that it shows has its arithmetic written out, to check by hand. An
enemy whose defense or levels leave the ranges gets an audit of its own, at every attack, at each level
where it's met, and with each element that it names.

## Running it

    stet build -o tmp/damage
    tmp/damage audit examples/sword.txt
    tmp/damage work examples/sword.txt --attack 501 --defense 480 --level 48 --element resist

`audit` exits with 1 if it finds an overflow, a division by zero, a backward result that isn't healing or
a worse weapon upgrade, and otherwise with 0. `work` shows the steps for one combination. Both exit with 2
for bad input. If any output can't be written, as on a full disk, they say so and exit with 101. A reader
that closes the pipe early ends them quietly, with 141.

The example has 200 million combinations. Here's part of its report:

    One more attack gives less damage in 13,060 cases.
      184,882 combinations give less damage than some lower attack does.
      11,210 cases with no overflow, on reaching attack 501.
      In the worst, damage goes from 9938 to 9275:
        attack 500, defense 480, level 48, element resist
          edge     if 500 <= 500 then 500 else 495 + (500 - 500) * 3 / 4 = 500
          power    500 + (500 + 48) / 32 * (500 * 48 / 32) = 13250
          ...

## Speed

examples/late_game.txt has 8 billion combinations. On four cores with AVX-512, expect 0.4 to 0.9 s and
7 MB, or a little longer and 9 MB with a fall and some overflows. slow/load.sh times both. With only AVX2,
expect nearly twice the time. It takes two or three times as long if `element` comes in an early step,
since the elements share the steps before it, or if one of the eight elements heals. If most combinations
overflow, expect 4 to 9 s, and if they all divide by zero, 12 to 30 s.

Memory grows in two ways. It takes from nothing to about 16 bytes for each combination of an element and
the two shorter ranges. And to list where the damage changes, stays or falls, each core at work keeps up
to four bits for each value of each range, and so does their total. That only shows on a huge range:
`damage = attack` takes 100 MB for 400 million attacks, and 1 GB for all of int32. With useless upgrades
or falls along the range, or on several cores, it takes a few times that.

One long range beside two of under four values runs on a single core. In an enemy's own audit, its levels
cost what a range does: all of int32, with two attacks, took 28 s and 1.6 GB.

100 upgrades, 200 enemies, 100 strengths and 99 levels add about 2 s to late_game.txt's audit, and
slow/load.sh times them too. Much longer steps take more: with 45 divisions in all, and overflows nearly
everywhere, they added 12 s. Each pair of an upgrade and an enemy runs on one core, and keeps about 100
bytes.

## Writing a formula

    numbers int32    # the game's type: int8, uint8, int16, uint16, int32 or uint32

    base    = max(attack * 2 + level - defense, 1)
    veteran = if level >= 50 then base * 5 / 4 else base
    damage  = min(round_up(veteran * element / 100), 999)

    range attack 1..255    # both ends are included
    range defense 0..255
    range level 1..99

    element neutral 100    # each is tried in turn as `element`
    element weak 150

    enemy "Slime" hp 300 defense 10 element weak

The file is UTF-8. Names may be Japanese, and may have `・` after their first letter. Full-width spaces
and digits are read as plain ones, so `攻撃１` and `攻撃1` are one name, in `--element` too. A name in quotes
is printed as typed. Other symbols, such as `＝`, `＊` and a separate dakuten, can only be in a comment or
in quotes. Elsewhere they're refused with their line and their code, as in `U+FF1D`.

`numbers` comes first, and the last step is called `damage`. Elements and enemies are optional. A step
may use the stats, `element`, earlier steps and:

| Write | For |
|-|-|
| `+ - * /` and parentheses | Whole-number arithmetic. `/` rounds toward zero, as in C. For a multiplier of 1.5, write `* 3 / 2`. |
| `round_down(a / b)`, `round_up(a / b)` | A division that rounds to the lower or the higher number. |
| `round(a / b)` | A division that rounds to the nearest number, with a half going away from zero. |
| `min(a, b)`, `max(a, b)` | Caps and floors. |
| `if a < b then c else d` | A choice, with `<`, `<=`, `>`, `>=`, `==` or `!=`. Only the side that's taken can go wrong. |

Every operation is done in the game's type. An answer that doesn't fit is an overflow, and wraps.

A rounding function rounds only its last division, so any other has to be in further parentheses or
another function. `round(attack * 150 / 100 * 125 / 100)` is refused. If the game rounds once, write
`round(attack * 150 * 125 / 10000)`. If it drops the first remainder, write
`round((attack * 150 / 100) * 125 / 100)`.

## Elements that heal

    element absorb -100

A combination *heals* if its element's number is below 0, its damage is 0 or less, and no step overflows.
A stronger hero may heal more, so a backward result between two such combinations doesn't fail the audit.
It still counts in its stat's first two lines, but has no place or example, only a last line:

    91,365 cases of healing, left out of the verdict.

An enemy's own audit does the same, and leaves out a stat whose cases are all of healing.

## When an enemy is met

    enemy "Golem" hp 200 defense 30 levels 16..20 element neutral

`levels` is optional, and comes straight after the defense. Both ends are included, so one level is
`7..7`. The enemy's chart, its cases in weapon upgrades and any audit of its own use just those levels.
An enemy without it is met along the whole level range. The main audit always tries the whole range.

The levels only have to fit the game's type, so a bonus boss may come after the level range. If its
defense is in range, its own audit is only shown when something goes wrong, under ENEMIES OUTSIDE THE
LEVEL RANGE.

Useless upgrades are only looked for within the ranges. So the report counts the enemies whose defense or
levels leave them, whether or not their own audits are shown:

    Whatever the other stats are, nothing changes along attack 38..99, except perhaps against 1 enemy outside the ranges.

## Comparing weapons

    range strength 5..60
    weapon "Iron Sword" attack 20
    weapon "Twin Flames" attack 14 strikes 2 kind fire from "Iron Sword"
    enemy "Yeti" hp 900 defense 30 element neutral against fire weak

Weapons go anywhere after `numbers`, and their names can't repeat. `strikes` (1 to 99, or 1 if it's left
out), `kind` and `from` are optional, in that order. `from` makes it an upgrade of a weapon above, which
may have several. The formula's `attack` is the hero's strength plus the weapon's attack, which may be
negative. Both have to fit the game's type, and their sum has to stay in the attack range. Steps can't
use the strength.

After its element, an enemy may have an `against KIND ELEMENT` for each kind that some weapon has. A
weapon of that kind meets that element, and other weapons meet the enemy's own. A weapon whose kind no
enemy names is refused, since it may be a typo.

An upgrade needs at least one enemy, and has a case for each enemy, strength and level at which that
enemy is met. A turn's damage is the formula's damage times the strikes.

| A case is | If |
|-|-|
| `better`, `same` | The new weapon's turn does more, or the same. |
| `resisted` | It does less, but wouldn't if it met the old weapon's element, and none of those three workings overflows or divides by zero. Or it does less, and both weapons' combinations heal. |
| `worse` | It does less, and isn't resisted. This fails the audit. |
| `unknown` | Either weapon divides by zero. |

The report gives those counts, how many cases take fewer turns or more to defeat the enemy, and the
enemies with the most resisted or worse cases. The worst case is worked for both weapons:

    Iron Sword to Twin Blades, 12 cases: 8 better, 1 same, 3 worse.
      Fewer turns in 3, more in 1.
      Worse against Golem (3).
      In the worst, against Golem at strength 5, a turn's damage goes from 21 to 18:
        Iron Sword, 1 strike: attack 25, defense 30, level 1
          damage  max(25 * 2 + 1 - 30, 1) = 21
        Twin Blades, 2 strikes: attack 19, defense 30, level 1
          damage  max(19 * 2 + 1 - 30, 1) = 9

## What a pass doesn't tell you

An audit can pass with any of these in your file, so look for them yourself.

- **A weapon is only compared with the one that it replaces.** If Steel replaces Flame, and Flame replaces
  Iron, then Steel may do less than Iron without any case being worse.
- **An enemy outside a range isn't compared with that range's end.** If the levels stop at 20, and a boss
  has `levels 21..30`, then a fall on reaching level 21 isn't seen. Nor is more damage at a boss's defense
  than at the top of the defense range. Widen the range to have them compared.
- **Unused steps and elements get no remark.** If `damage` names the step before your floor, or you leave
  out `* element / 100`, then the formula is audited just as you wrote it.
- **A turn's total isn't checked against the game's type.** Three strikes of 86 count as 258 even in uint8,
  though a game that adds them up in a byte would wrap.
- **Negative damage alone passes,** since an element may heal. The report's second line gives the lowest
  damage.

## How sure it is

No proof covers a whole audit. The program cuts the ranges into small blocks of combinations, and most of
the work on a block is proved, for every formula. But these are only tested, and the rules below depend on
them:
- Reading your file as you meant it, or refusing it at the right line.
- Visiting every combination once and in order, giving each proved piece the right numbers, and adding up
  what the cores found.
- Wording the report, and the exit code.

Nor is it proved that the program finishes, or that it won't stop with a panic.

**The damage and the overflows**
- **The plain version's arithmetic is right.** That's the version that works one combination at a time,
  for `work`, the examples and the charts. Its rounding and wrapping are proved, and so is the step that it
  names for the first overflow or a division by zero.
- **The SIMD damage is exactly the plain version's.** It's proved that the operations chosen for a block
  give that damage (`matches_plain`), and that each is done rightly, apart from two ways of dividing. Those
  two (`divide_small` and `divide_large`) are only tested. So is running the operations in order, and
  passing their results on.
- **No overflow or division by zero is missed, and each names its step.** It's proved that a block only
  skips its checks if nothing in it goes wrong (`quick_blocks_are_safe`). With the same gaps as for the
  damage, it's proved that SIMD names the plain version's step, and that a combination counts once there.
  Only a combination's first overflow is counted.

**Backward results and useless upgrades**
- **Every backward result is counted once.** It's proved that the blocks cover each range once. Given the
  damages, it's proved that each backward result counts once, rightly with or without an overflow, even
  across a division by zero. So does each combination that's backward from any lower value. Most blocks
  only need a quick comparison in 16 bits. That's proved too, but the choice to use it is only partly proved.
- **Only healing is left out of the verdict.** Given the damages and the element's number, it's proved that a
  backward result counts as healing just if both of its combinations heal. So a fall from above 0 never does.
- **A stretch is only called useless if the damage is the same all along it.** This is mostly tested,
  including every count of stretches and useless upgrades. Two pieces are proved: the quick comparison marks
  just where the damage changes, and a stretch keeps its true length from one block to the next.

**Weapons and enemies**
- **An upgrade is compared once for each enemy, strength and level at which that enemy is met.** It's
  proved that each enemy has the right number of cases, and that none names another level. That the cases
  are all different is only tested.
- **Each case is classed as the table above says.** Given each turn's damage and element, and whether it
  went wrong, the class is proved. So is whether it takes fewer turns or more, and that it counts once in
  its class's total. Working each turn with the right stats, element and strikes is only tested, and so are
  the totals for fewer and more turns.
- **Any overflow or division by zero that a weapon or a chart meets is reported.** It's proved that every
  weapon stays in the attack range, and that each enemy's defense and levels are in some audit's ranges. The
  ranges made for an enemy's own audit are proved to have every attack, just its defense and levels, and
  each element that a weapon can meet there. Running that audit, and showing what it finds, are only tested.
- **A chart shows the fewest hits that defeat the enemy.** Each cell's hits are proved, at the enemy's own
  defense and element, and so is whether it overflows. Choosing the rows and columns, and marking `!`, are
  only tested.

**The verdict and the file**
- **An audit passes just if it counted no overflow, division by zero, backward result or worse case,**
  healing aside. That's proved of the list of problems that decides the verdict, and includes the enemies'
  own audits.
- **An audit that exits with 0 or 1 has written its whole report.** It's proved that it only gives those
  codes if, after its last print, the runtime says that no output was lost.
- **Each kind in an accepted file is named by both a weapon and an enemy.** That's proved.
- **The numbers in an accepted file fit the game's type.** That's proved for the steps, the elements, the
  enemies' levels and the ranges of attack, defense and level. The proof leaves out strength, a weapon's
  attack and an enemy's defense.

**Checked on every run.** The plain version works each example again before it's printed, and the program
stops if they disagree. For a stretch it tries every value, or 100,000 spread evenly if there are more. The
counts aren't worked again.

**Also only tested.** That an example is the first, worst or longest of its kind, the lists of places and
enemies, the range of the damage, and that a worked line reads back as a step. So are the count of enemies
outside the ranges, and the limit on an audit's combinations.

The tests compare SIMD with the plain version on made-up formulas, and whole audits with a slow model.
test/by_hand.py works out every finding in exact fractions, for ranges of up to 4,100 values, and compares
the built program's, on the real instructions and all cores. test/late_game.sh checks the findings for 8
billion combinations, and test/many_weapons.sh those for 198 million cases of upgrades. test/lost_output.py
tries a full disk, a report that's cut short, a slow reader and a closed pipe.

## The code

typing, formula and expression read the file. plain defines what it means, with the arithmetic in
numbers. program compiles it. blocks cuts up the ranges, audit goes through the blocks, and wavefront
shares them among the cores, each of which has a worker.

For each block, plan chooses instructions, using bounds, and layout places their results. machine runs
them on the SIMD kernels in rows and scale, a sheet at a time. marks compares each combination with the
three below it. faults, backward and stretches keep tallies of what's found, and packed holds what one
block hands to the next. report, worksheet and chart write the results.

upgrades runs the same machine for each weapon and enemy, and turns classes and counts the cases.

meaning, traces and execution never run. They define, for the claims, what a formula, a program's nodes
and a plan's instructions come to. A module's lemmas are in src/proofs/, and proofs/found/ has the
prover's longer searches.
