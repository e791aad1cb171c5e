# Notes

## Open questions about the spec
- **What does the game do when a number overflows?** The spec doesn't say. We assume that it wraps
  around, as console integers do, and carry on with the wrapped number. A game that saturates has
  to write its cap as a step.
- **What is one "case" of more attack giving less damage?** We count both readings: the upgrades
  that do less than the attack just below, and the combinations that do less than any lower attack.
- **Is 64-bit arithmetic needed?** We assume not. A formula uses one type of 8, 16 or 32 bits.

## Rules that must always hold
1. Every case in range where more attack gives less damage is counted, once.
2. Each example in a report comes out the same when I work it by hand.
3. No overflow is missed, and each one names the step that caused it, not a later step that was
   handed a wrapped number.
4. The SIMD damage is exactly the plain version's, for every combination.
5. A stretch is only called useless if the damage is the same all along it.
6. A chart shows the fewest hits that defeat the enemy.
7. A mistake in my file is refused with its line, and never audited as some other formula.
