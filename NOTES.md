# Notes

## Rules that must always hold
1. Every case in range where more attack gives less damage is counted, once. Any fall from a damage
   above 0 fails the audit, whatever heals.
2. Each example in a report comes out the same when it's worked by hand. The arithmetic of any worked line,
   copied into a file as a step, is accepted (unless it's too long for a step) and gives the same answer.
3. No overflow or division by zero is missed, whether it's in the ranges or a weapon meets it. Each fails
   the audit, and is reported under the step that caused it, not a later one that was handed a wrapped number.
4. The SIMD damage is exactly the plain version's, for every combination.
5. A stretch is only called useless if the damage is the same all along it. If an enemy leaves the
   ranges, the report says that it may be an exception.
6. A chart shows the fewest hits that defeat the enemy. Whatever it marks as wrong is explained in the
   report, and fails the audit.
7. A mistake in a file is refused with its line, and never audited as some other formula.
8. Typing spaces or digits full-width, outside enemies' and weapons' names, never changes a report.
9. An upgrade is compared exactly once for each enemy, strength and level at which that enemy is met, and
   at no other level. Each case is classed as working both weapons by hand would class it, and no audit
   passes with a worse case.
10. An audit that exits with 0 or 1 has written its whole report.

## Other rules that a user would notice

### Reading a file
- Lines end with LF or CR LF. Any other line break with text on both sides is refused, even in a comment.
- Full-width letters and `ー` are letters, so `ａｔｔａｃｋ` isn't `attack`, and `ー` isn't a minus sign.
- Elements are listed before enemies.
- An enemy's defense, and the stats given to `work`, may be outside the ranges, but have to fit the game's
  type. An enemy may have from 1 to 4,294,967,295 hp, whatever the type.
- Weapons' names are compared as typed, so `"剣２"` isn't `"剣2"`. Two enemies with one name are counted and
  listed separately.
- An unsigned game refuses a weapon with a negative attack, even if every sum with the strength would fit.
- A weapon that's in no upgrade is checked against the ranges too, and its kind may follow `against`.
  Strength may have a range in a file with no weapons.
- A step may have up to 500 terms, so that it fits on the stack. The ranges may have up to 2^63 - 1
  combinations, so that they can be counted. So may an enemy's own audit, counting the elements that it
  tries, and the first enemy with more is refused at its line.
- `work` refuses the same files as `audit`. A refusal has no line only if no one line is at fault: the file
  can't be opened, has no steps, lacks a range for attack, defense or level, or has too many combinations.
- Only one mistake is reported. A character that can't be read comes ahead of any other on its line. A
  weapon's kind that no enemy names comes after any other in the file, except an enemy with too many
  combinations.

### Findings
- After an overflow, the formula carries on with the wrapped number, so a game that saturates has to write
  its cap as a step. A combination counts once, for its first step that overflows, and fixing that step can
  uncover another.
- A division by zero ends the formula, so that combination has no damage. It ends a stretch, but a
  backward result is counted across it, from the nearest value below that has a damage. That's a case of
  healing if the combinations on both sides heal.
- Both readings of a "case" of more attack giving less damage are counted: the upgrades that do less than
  the attack just below, and the combinations that do less than any lower attack.
- A backward result is "with an overflow" if either of its two combinations had one in any step.
- A stretch is two or more values in a row. One that covers a whole range counts as reaching the top.
- "Whatever the other stats are, nothing changes" lets some combinations divide by zero all along the
  stretch, but not all of them.
- Elements have no order, so they aren't compared with each other. A stat whose range is a single value
  gets no lines on backward results or useless upgrades.
- An enemy's own audit tries each of its elements once, in the order of the `element` lines. It tries all of
  the enemy's levels, even those in range. Its problems aren't added to the ranges' counts, but they fail the
  audit, as in "problems with 1 enemy outside the level range". An enemy outside both ranges is only listed
  under defense.
- A turn's damage never wraps. A turn that does 0 or less never defeats the enemy, and never is more
  turns than any number, and equals never. Unknown cases have no turns to compare.

### What a report shows
- The example shown is the largest of its kind. A tie goes to the lowest value of the stat that's
  being raised, and then to the lowest attack, defense and level, and the first element. An upgrade's example
  is the worse case with the largest loss. A tie goes to the first enemy, then the lowest strength, and then
  the lowest level.
- A list has five items at most. Those of the places where results go backward, or where nothing changes,
  have the longest. An upgrade's lists of enemies have the most cases first, with ties in file order.
- A worked rounding function has the fewest parentheses that a step would need, whichever were typed:
  `round((90 / 2 * 5 / 4) / 3)`.
- An enemy's `levels` are printed after its defense whenever they were typed, even if they're the level
  range.
- A chart samples up to 11 attacks and 3 levels, so it can miss a fall that the audit counts. It shows
  damage of 0 or less as `never`, and a division by zero as `/0`.
