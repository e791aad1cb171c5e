# Reviews

## 2027-01-08, at e0b031b
Two small bugs. No count, chart or verdict was wrong by the rules in README.md and NOTES.md.

### What I tried
- 4,801 made-up files against a separate brute-force model: all six types, up to 10 steps and 50 million
  combinations, with weapons, and with enemies in and out of the ranges. Its counts of overflows, divisions
  by zero, backward results, stretches, upgrades' classes and turns all matched, as did every chart cell
  and exit code. It didn't compare the choice of examples, or the lists of places and enemies.
- About 100 odd inputs: Japanese and other names, `#` and keywords as names, malformed `levels`, stacked
  divisions, steps near the 500-term limit, other encodings and line ends, and one file twice over. Also a
  link, a pipe, a folder, a report piped back in, and a full disk.
- Large inputs: 59 made-up formulas of 8 billion combinations, all of uint32, 308 elements, 5,000 enemies
  with their own audits, and an enemy with a million levels. None panicked or took over 25 s.

### Bugs
1. **A failed audit's report can be lost or cut short with no warning.**
   - Input: `tmp/main audit examples/sword.txt > /dev/full`.
   - Right: a message that the report couldn't be written, since it's the only record of what to fix. An
     audit that passes does say so, and exits with 101.
   - Seen: nothing on standard error, and exit code 1, just as if the report had been saved. With a 2 KB
     limit on file size and its signal ignored, 2,048 of the 9,545 bytes were saved, also with no message.
2. **An audit where most combinations go wrong is much slower than README.md says.**
   - Input: examples/late_game.txt, with one of the changes below, on four cores with AVX-512.
   - Right: README.md says "two or three times as long". The unchanged file takes 0.6 s, so under 2 s.
   - Seen, in three runs of each:

     | Change | What goes wrong | Time |
     |-|-|-|
     | `115 / 100` to `1150000 / 1000000` | 93% overflow | 3.7 to 4.6 s |
     | `int32` to `int16`, and the cap to 9999 | 99% overflow | 4.8 to 6.4 s |
     | `(attack + defense)` to `(defense / 1000)` | All divide by zero | 12 to 17 s |

### For the owner to decide
Each of these follows the rules as written and ends in PASSED, but could hurt a designer. They all have
attack 1..99, defense 0..50 and level 1..20. The first two also have strength 5..10, and:

    damage = max(attack * 2 + level - defense, 1) * element / 100
    element neutral 100
    element weak 200
    enemy "Yeti" hp 900 defense 10 element neutral against fire weak

1. **Should a weapon be compared with those further back in its line?** Here Steel does less than Iron in
   every case, with the same element. But Iron to Flame is "120 better", and Flame to Steel is "120
   resisted". The report says "Resisted by Yeti", though the Yeti resists nothing: Steel only loses a bonus.

       weapon "Iron" attack 30
       weapon "Flame" attack 20 kind fire from "Iron"
       weapon "Steel" attack 21 from "Flame"

2. **Should a weapon's kind that no enemy names be pointed out?** This typo gives "120 better". Spelled
   `fire`, it gives "120 worse", and fails. The same typo after `against` is refused.

       weapon "Flame" attack 30 kind frie
       weapon "Inferno" attack 20 kind fire from "Flame"

3. **Should an enemy outside a range be compared with the end of that range?**
   - With `damage = if level > 20 then 1 else attack + level` and a boss with `levels 21..30`, damage falls
     from 119 to 1 at level 21. The report says "More level never gives less damage". With `levels 20..30`
     it fails.
   - With `damage = attack * (100 - defense) * (100 - defense) / 10000`, attack 99 does 24 at defense 50,
     and 237 to an enemy of defense 255. The report says of that enemy that "nothing goes wrong".
4. **Should elements that no step uses be pointed out?** Leave `* element / 100` out of the step above, and
   every element does the same, with no remark. Using `element` without listing any is refused.

## 2027-01-08, at b2c0995
No new bug. The code hasn't changed since the review above, so its two bugs and four questions still stand.

### What I tried
- 23,854 made-up files against a new brute-force model, this time line by line through the report. That
  takes in the choice of each example and its ties, each worked step's answer, the lists of places and
  enemies, the damage's range, and a chart's rows and marks, but not its bars. The ranges were often at
  the edges of a block or of the type. All matched.
- The same files on a `--no-avx512` build, with one to four cores. Every report was the same, byte for
  byte. That build takes 1.5 to 1.8 s on late_game.txt, against 0.7 to 0.9 s.
- About 660,000 worked lines from those reports, pasted back in as steps. Each gave the same answer.
- The two unproved ways of dividing: 14 billion quotients on each build, with every rounding and both signs,
  up to and around 2^22 and near int32's ends. Each was checked by its remainder, and none was wrong.
- About 50 odd steps, names, strikes and flags, lookup tables of up to 9,999 steps, and a stretch as long as
  uint32. None panicked.
- The slowest was `damage = -1000 / (attack / 1000000000)` over all of int32, with one defense and level. It
  took 185 s, and was right. I don't count it, since no game divides by zero at two billion attacks in a row.

### For the owner to decide
Each of these follows the rules as written, but could hurt a designer. They all have attack 1..99, defense
0..50 and level 1..20, and are in int32 unless they say otherwise.

1. **Should more healing count as a backward result?** NOTES.md allows negative damage "since an element may
   heal". But a stronger hero heals more, so such an element fails the audit, and can hide a real fall.

       edge   = if attack < 50 then attack else attack - 2
       damage = max(edge * 2 + level - defense, 1) * element / 100
       element neutral 100
       element absorb -100

   This ends in "FAILED: 271,611 backward results", and ends just the same with the `- 2` taken out. Every
   backward example is of `absorb`, and the place is "attack 2..99". Without that element, the report finds
   the mistake: 1,020 cases "on reaching attack 50".

2. **Should "Whatever the other stats are" take in enemies outside the ranges?**

       damage = min(max(attack * 4 - defense, 1), 99)
       enemy "Boss" hp 900 defense 255

   The report says "Whatever the other stats are, nothing changes along attack 38..99". Its own chart has
   the Boss going from 900 hits at attack 59 to 10 at attack 89. A designer could cut the very upgrades that
   beat the boss.

3. **Should a step that nothing uses be pointed out?** Here the last step names `base` in place of `floored`.
   It passes, and the only sign is "Damage runs from -47 to 218", though the file has no element to heal.

       base    = attack * 2 + level - defense
       floored = max(base, 1)
       damage  = min(base, 999)

4. **Should a turn that doesn't fit the game's type be pointed out?** NOTES.md says that a turn never wraps.
   In uint8, with `damage = attack` and strength 5..10, this is "120 better" and passes. Triple's turns do
   258 to 273, so a game that adds up its strikes in a byte would do 2 to 17, against Iron's 86 to 91.

       weapon "Iron" attack 81
       weapon "Triple" attack 81 strikes 3 from "Iron"
       enemy "Orc" hp 250 defense 1
