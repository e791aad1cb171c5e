# Damage Formula Auditor

`damage` runs a role-playing game's damage formula over every combination of attack, defense, level
and element in range, with SIMD on all cores. It compares each with the next step up, and reports:

- **Overflows** and divisions by zero, under the step that caused them.
- **Backward results:** less damage from more attack or level, or more damage from more defense.
- **Useless upgrades:** stretches of a stat along which the damage stays the same.
- **Charts** of how many hits each enemy takes.

Each backward result or overflow that it shows has its arithmetic written out, to check by hand.

## Running it

    stet build -o tmp/damage
    tmp/damage audit examples/sword.txt
    tmp/damage work examples/sword.txt --attack 501 --defense 480 --level 48 --element resist

`audit` exits with 1 if it finds an overflow, a division by zero or a backward result, and otherwise
with 0. `work` shows the steps for one combination. Both exit with 2 for bad input.

The example has 200 million combinations. Here's part of its report:

    One more attack gives less damage in 13,060 cases.
      184,882 combinations give less damage than some lower attack does.
      11,210 cases with no overflow, on reaching attack 501.
      In the worst, damage goes from 9938 to 9275:
        attack 500, defense 480, level 48, element resist
          edge     if 500 <= 500 then 500 else 495 + (500 - 500) * 3 / 4 = 500
          power    500 + (500 + 48) / 32 * (500 * 48 / 32) = 13250
          ...

## Speed

examples/late_game.txt has 8 billion combinations. On four cores with AVX-512 they take 0.26 s and
7 MB, or 0.29 s and 9 MB with a fall and some overflows. With only AVX2 they take 0.6 s. slow/load.sh
times both. It takes two or three times as long if `element` comes in an early step, since the
elements share the steps before it, or if most combinations have something wrong.

Memory grows in two ways. It takes from nothing to a few bytes for each combination of an element and
the two shorter ranges. And each core that's at work keeps up to three bits for each value of each
range, with as much again while they're added up, to list where the damage changes or falls. That only
shows on a huge range: `damage = attack` takes 100 MB for 400 million attacks, and 1 GB for all of
int32. With falls all along the range it takes twice that or more.

One long range beside two of under four values runs on a single core.

## Writing a formula

    numbers int32    # the game's type: int8, uint8, int16, uint16, int32 or uint32

    base    = max(attack * 2 + level - defense, 1)
    veteran = if level >= 50 then base * 5 / 4 else base
    damage  = min(round_up(veteran * element / 100), 999)

    range attack 1..255    # both ends are included
    range defense 0..255
    range level 1..99

    element neutral 100    # each is tried in turn as `element`
    element weak 150

    enemy "Slime" hp 300 defense 10 element weak

The file is UTF-8, and names may be Japanese. `numbers` comes first, and the last step is called
`damage`. Elements and enemies are optional. A step may use the stats, `element`, earlier steps and:

| Write | For |
|-|-|
| `+ - * /` and parentheses | Whole-number arithmetic. `/` rounds toward zero, as in C. For a multiplier of 1.5, write `* 3 / 2`. |
| `round_down(a / b)`, `round_up(a / b)` | A division that rounds to the lower or the higher number. |
| `round(a / b)` | A division that rounds to the nearest number, with a half going away from zero. |
| `min(a, b)`, `max(a, b)` | Caps and floors. |
| `if a < b then c else d` | A choice, with `<`, `<=`, `>`, `>=`, `==` or `!=`. Only the side that's taken can go wrong. |

Every operation is done in the game's type. An answer that doesn't fit is an overflow, and wraps.

## How sure it is

**Proved,** for all numbers:
- Wrapping gives the number of the game's type that the hardware would, and leaves one that fits alone.
- The plain version's division rounds correctly in each of the four ways.
- No operation's answer is outside the bounds worked out for it. Carrying those bounds from one
  operation to the next is only tested, and so is using them to leave out a check, a cap or one side
  of an `if`, and to choose a way to divide.
- For a given damage, the number of hits is the fewest that defeat the enemy. Laying out the chart is
  only tested.

**Checked on every run:** each example of an overflow, a division by zero or a backward result is
worked again by the plain version before it's printed, and so is every value along each example of a
stretch, or 100,000 of them spread evenly if it's longer. The program stops if they disagree.

**Only tested:**
- That SIMD damage matches the plain version exactly, and blames the same step. Made-up formulas are
  compared on every combination, and division and overflow are tried at the edges of the types.
- That every case is counted. Whole audits are compared with a slow model, and test/by_hand.py
  compares the built program's counts with its own, in exact fractions. test/late_game.sh checks the
  findings for 8 billion combinations.
- Reading the file, and wording the report.

## The code

formula and expression read the file. plain defines what it means, with the arithmetic in numbers.
program compiles it. blocks cuts up the ranges, audit goes through the blocks, and wavefront shares
them among the cores, each of which has a worker.

For each block, plan chooses instructions, using bounds, and layout places their results. machine runs
them on the SIMD kernels in rows and scale, a sheet at a time. marks compares each combination with the
three below it. faults, backward and stretches keep tallies of what's found, and packed holds what one
block hands to the next. report, worksheet and chart write the results.
