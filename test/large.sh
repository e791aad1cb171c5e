#!/bin/sh
# Audits more combinations than 32 bits can count, with a formula whose answers are known.
set -eu

# Damage falls once in each sweep of attack, at 5000, and is behind until it's back at 5008.
# `spike` overflows in the very last combination, and in no other.
cat > formula <<'END'
numbers int32
spike  = if attack + defense + level == 9999 + 4999 + 99 then attack * defense * level else 0
edge   = if attack < 5000 then attack else attack - 9
damage = edge * level - defense
range attack 1..9999
range defense 0..4999
range level 1..99
END

code=0
"$PROGRAM" audit formula > out || code=$?
[ "$code" = 1 ] || { echo "expected exit code 1, but got $code"; exit 1; }

while read -r line; do
  grep -qF -- "$line" out || { echo "expected '$line' in: $(cat out)"; exit 1; }
done <<'END'
Tried 4,949,505,000 combinations
Step `spike` (line 2) is the first to overflow in 1 combination.
First at attack 9999, defense 4999, level 99:
One more attack gives less damage in 495,000 cases.
3,960,000 combinations give less damage than some lower attack does.
More defense never gives more damage.
More level never gives less damage.
One more attack never leaves the damage the same.
END
