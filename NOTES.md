# Notes

## Open questions about the spec
None.

## Rules that must always hold
1. Every case in range where more attack gives less damage is counted, once. Any fall from a damage
   above 0 fails the audit, whatever heals.
2. Each example in a report comes out the same when I work it by hand.
3. No overflow is missed, and each one names the step that caused it, not a later step that was
   handed a wrapped number.
4. The SIMD damage is exactly the plain version's, for every combination.
5. A stretch is only called useless if the damage is the same all along it. If an enemy leaves the
   ranges, the report says that it may be an exception.
6. A chart shows the fewest hits that defeat the enemy. Whatever it marks as wrong is explained in the
   report, and fails the audit.
7. A mistake in my file is refused with its line, and never audited as some other formula.
8. The arithmetic of any worked line, copied into a file as a step, is accepted (unless it's too long
   for a step) and gives the same answer.
9. Typing spaces or digits full-width, outside enemies' and weapons' names, never changes a report.
10. Every case of every weapon upgrade is counted exactly once, as working both weapons by hand would
    class it, and no audit passes with a worse case.
11. Any overflow or division by zero that a weapon meets is reported under its step, and fails the audit.
12. An upgrade is compared exactly once for each enemy, strength and level at which that enemy is met,
    and at no other level.
13. An audit that exits with 0 or 1 has written its whole report.

## Other rules that a user would notice
- An overflow wraps, and the formula carries on with the wrapped number. A game that saturates has to
  write its cap as a step.
- Both readings of a "case" of more attack giving less damage are counted: the upgrades that do less than
  the attack just below, and the combinations that do less than any lower attack.
- A formula uses one type of 8, 16 or 32 bits. There's no 64-bit type.
- No combination is skipped. A block that's all at the floor or the cap is still compared lane by lane.
- Negative damage alone doesn't fail an audit, since an element may heal.
- A combination's overflow counts once, for its first step that overflows. Fixing that step can
  uncover another.
- A division by zero ends the formula, so that combination has no damage. It ends a stretch, but a
  backward result is still counted across it, from the nearest value below that has a damage.
- A fall across a division by zero is of healing if the combinations on both sides of it heal.
- A backward result is "with an overflow" if either of its two combinations had one in any step.
- The example shown is the largest of its kind. A tie goes to the lowest value of the stat that's
  being raised, and then to the lowest attack, defense and level, and the first element.
- A stretch is two or more values in a row. One that covers a whole range counts as reaching the top.
- "Whatever the other stats are, nothing changes" lets some combinations divide by zero all along the
  stretch, but not all of them.
- A list of the places where results go backward, or where nothing changes, has the five longest.
- A stat whose range is a single value gets no lines on backward results or useless upgrades.
- Elements have no order, so they aren't compared with each other. They're listed before enemies.
- A chart shows damage of 0 or less as `never`, and a division by zero as `/0`.
- A chart samples up to 11 attacks and 3 levels, so it can miss a fall that the audit counts.
- An enemy's defense and levels, and the stats given to `work`, may be outside the ranges, but have to fit
  the game's type. An enemy may have from 1 to 4,294,967,295 hp, whatever the type.
- An enemy's own audit tries just the levels where it's met, with each element that it names, once each,
  in the order of the `element` lines, and doesn't look for useless upgrades. Its problems aren't added to
  the ranges' counts, but they fail the audit. An enemy outside both ranges is only listed under defense.
- An enemy whose defense is in range, but whose levels aren't, is audited at all of its levels. If that
  finds something, the verdict has "problems with 1 enemy outside the level range".
- An enemy outside a range isn't compared with the end of that range.
- An enemy's `levels` are printed after its defense whenever they were typed, even if they're the level
  range.
- An unsigned game refuses a weapon with a negative attack, even if every sum with the strength would fit.
- A turn's damage never wraps. A turn that does 0 or less never defeats the enemy, and never is more
  turns than any number, and equals never. Unknown cases have no turns to compare.
- A weapon is only compared with the one that it replaces, and not with those further back in its line.
- There's no remark on a step or an element that nothing uses, or on a turn that doesn't fit the game's type.
- A weapon upgrade's lists of enemies have the most cases first, ties in file order, and five at most.
  Its example is the worse case with the largest loss. A tie goes to the first enemy, then the lowest
  strength, and then the lowest level.
- Weapons' names are compared as typed, so `"剣２"` isn't `"剣2"`. Two enemies with one name are still
  counted and listed separately.
- A weapon that's in no upgrade is still checked against the ranges, and its kind may follow `against`.
  Strength may have a range in a file with no weapons.
- A worked rounding function has the fewest parentheses that a step would need, whichever were typed:
  `round((90 / 2 * 5 / 4) / 3)`.
- Lines end with LF or CR LF. Any other line break with text on both sides is refused, even in a comment.
- A refusal has no line only if no one line is at fault: the file can't be opened, has no steps, lacks a
  range for attack, defense or level, or has too many combinations.
- A weapon's kind that no enemy names is reported after any other mistake in the file, but ahead of an
  enemy with too many combinations.
- A character that can't be read is reported ahead of any other mistake on its line.
- Full-width letters and `ー` are letters, so `ａｔｔａｃｋ` isn't `attack`, and `ー` isn't a minus sign.
- A step may have up to 500 terms, so that it fits on the stack. The ranges may have up to 2^63 - 1
  combinations, so that they can be counted. So may an enemy's own audit, counting the elements that it
  tries, and the first enemy with more is refused at its line. `work` refuses the same files as `audit`.
