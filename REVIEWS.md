# Reviews

## 2027-01-08, at e0b031b
Two small bugs. No count, chart or verdict was wrong by the rules in README.md and NOTES.md.

### What I tried
- 4,801 made-up files against a separate brute-force model: all six types, up to 10 steps and 50 million
  combinations, with weapons, and with enemies in and out of the ranges. Its counts of overflows, divisions
  by zero, backward results, stretches, upgrades' classes and turns all matched, as did every chart cell
  and exit code. It didn't compare the choice of examples, or the lists of places and enemies.
- About 100 odd inputs: Japanese and other names, `#` and keywords as names, malformed `levels`, stacked
  divisions, steps near the 500-term limit, other encodings and line ends, and one file twice over. Also a
  link, a pipe, a folder, a report piped back in, and a full disk.
- Large inputs: 59 made-up formulas of 8 billion combinations, all of uint32, 308 elements, 5,000 enemies
  with their own audits, and an enemy with a million levels. None panicked or took over 25 s.

### Bugs
1. **A failed audit's report can be lost or cut short with no warning.**
   - Input: `tmp/main audit examples/sword.txt > /dev/full`.
   - Right: a message that the report couldn't be written, since it's the only record of what to fix. An
     audit that passes does say so, and exits with 101.
   - Seen: nothing on standard error, and exit code 1, just as if the report had been saved. With a 2 KB
     limit on file size and its signal ignored, 2,048 of the 9,545 bytes were saved, also with no message.
2. **An audit where most combinations go wrong is much slower than README.md says.**
   - Input: examples/late_game.txt, with one of the changes below, on four cores with AVX-512.
   - Right: README.md says "two or three times as long". The unchanged file takes 0.6 s, so under 2 s.
   - Seen, in three runs of each:

     | Change | What goes wrong | Time |
     |-|-|-|
     | `115 / 100` to `1150000 / 1000000` | 93% overflow | 3.7 to 4.6 s |
     | `int32` to `int16`, and the cap to 9999 | 99% overflow | 4.8 to 6.4 s |
     | `(attack + defense)` to `(defense / 1000)` | All divide by zero | 12 to 17 s |

### For the owner to decide
Each of these follows the rules as written and ends in PASSED, but could hurt a designer. They all have
attack 1..99, defense 0..50 and level 1..20. The first two also have strength 5..10, and:

    damage = max(attack * 2 + level - defense, 1) * element / 100
    element neutral 100
    element weak 200
    enemy "Yeti" hp 900 defense 10 element neutral against fire weak

1. **Should a weapon be compared with those further back in its line?** Here Steel does less than Iron in
   every case, with the same element. But Iron to Flame is "120 better", and Flame to Steel is "120
   resisted". The report says "Resisted by Yeti", though the Yeti resists nothing: Steel only loses a bonus.

       weapon "Iron" attack 30
       weapon "Flame" attack 20 kind fire from "Iron"
       weapon "Steel" attack 21 from "Flame"

2. **Should a weapon's kind that no enemy names be pointed out?** This typo gives "120 better". Spelled
   `fire`, it gives "120 worse", and fails. The same typo after `against` is refused.

       weapon "Flame" attack 30 kind frie
       weapon "Inferno" attack 20 kind fire from "Flame"

3. **Should an enemy outside a range be compared with the end of that range?**
   - With `damage = if level > 20 then 1 else attack + level` and a boss with `levels 21..30`, damage falls
     from 119 to 1 at level 21. The report says "More level never gives less damage". With `levels 20..30`
     it fails.
   - With `damage = attack * (100 - defense) * (100 - defense) / 10000`, attack 99 does 24 at defense 50,
     and 237 to an enemy of defense 255. The report says of that enemy that "nothing goes wrong".
4. **Should elements that no step uses be pointed out?** Leave `* element / 100` out of the step above, and
   every element does the same, with no remark. Using `element` without listing any is refused.
