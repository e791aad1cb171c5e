#!/bin/sh
# Audits 8 billion combinations with a fall and overflows, on all cores. The findings are those of
# the auditor as it was before tuning, which swept each stat separately and had no blocks.
set -eu

cat > formula <<'END'
numbers int32
edge    = if attack <= 5000 then attack else 4950 + (attack - 5000) / 2
veteran = 100 + level * 3
power   = round(edge * veteran / 100)
pierced = power * attack / (attack + defense)
skilled = round_up(pierced * (level + 50) / 40)
combo   = round(skilled * 21160 / 18400)
warded  = round_down(combo * 9 / 10)
boosted = round(warded * element / 100)
damage  = min(max(boosted, 1), 99999)
range attack 1..9999
range defense 0..999
range level 1..99
element absorb -100
element immune 0
element resist 50
element neutral 100
element weak 150
element frail 200
element bane 300
element doom 400
END

cat > expected <<'END'
Tried 7,919,208,000 combinations in int32: attack 1..9999, defense 0..999, level 1..99, 8 elements.
Damage runs from 1 to 99999.
OVERFLOWS
  Step `combo` (line 7) is the first to overflow in 9,441,128 combinations.
    First at attack 8826, defense 0, level 99, element absorb:
               ^ overflow: 101492 * 21160 is 2147570720, which wraps to -2147396576
BACKWARD RESULTS
  One more attack gives less damage in 551,965 cases.
    47,076,229 combinations give less damage than some lower attack does.
    470,069 cases with no overflow, on reaching attack 5001.
    In the worst, damage goes from 99909 to 98901:
      attack 5000, defense 518, level 56, element bane
      attack 5001, defense 518, level 56, element bane
    81,896 cases with an overflow, on reaching attack 9478..9482, 9518..9582, 9602..9612, 9614..9672, 9674..9999, and 334 more.
    In the worst, damage goes from 99999 to 1:
      attack 8825, defense 0, level 99, element neutral
      attack 8826, defense 0, level 99, element neutral
                 ^ overflow: 101492 * 21160 is 2147570720, which wraps to -2147396576
  One more defense gives more damage in 149,867 cases.
    17,398,093 combinations give more damage than some lower defense does.
    149,867 cases with an overflow, on reaching defense 1..461, 478..491, 538..565, 570..588, 593..704, and 61 more.
    In the worst, damage goes from 1 to 99999:
      attack 8826, defense 0, level 99, element neutral
                 ^ overflow: 101492 * 21160 is 2147570720, which wraps to -2147396576
      attack 8826, defense 1, level 99, element neutral
  One more level gives less damage in 3,021,881 cases.
    7,206,797 combinations give less damage than some lower level does.
    3,021,881 cases with an overflow, on reaching level 94..99.
    In the worst, damage goes from 99999 to 1:
      attack 9860, defense 0, level 93, element neutral
      attack 9860, defense 0, level 94, element neutral
                 ^ overflow: 101492 * 21160 is 2147570720, which wraps to -2147396576
USELESS UPGRADES
  One more attack does nothing in 4,088,625,769 of 7,918,416,000 cases.
    591,864 stretches at the bottom of the range. The longest stays at 1 damage:
      attack 1..9997, defense 93, level 94, element absorb
    990,736,313 stretches in the middle of the range. The longest stays at 99999 damage:
      attack 1846..9997, defense 93, level 94, element doom
    766,645 stretches up to the top of the range. The longest stays at 1 damage:
      attack 1..9999, defense 0, level 1, element absorb
  One more defense does nothing in 3,502,203,706 of 7,911,288,792 cases.
    278,586 stretches at the bottom of the range. The longest stays at 99999 damage:
      attack 2385, defense 0..998, level 97, element doom
    286,619,463 stretches in the middle of the range. The longest stays at 99999 damage:
      attack 9992, defense 390..913, level 96, element neutral
    3,742,233 stretches up to the top of the range. The longest stays at 1 damage:
      attack 1, defense 0..999, level 1, element absorb
  One more level does nothing in 3,022,900,235 of 7,839,216,000 cases.
    901,793 stretches at the bottom of the range. The longest stays at 1 damage:
      attack 9, defense 307, level 1..98, element resist
    12,908,480 stretches in the middle of the range. The longest stays at 99999 damage:
      attack 8966, defense 0, level 27..98, element doom
    47,245,312 stretches up to the top of the range. The longest stays at 1 damage:
      attack 1, defense 0, level 1..99, element absorb
FAILED: 9,441,128 overflows, 3,723,713 backward results.
END

"$PROGRAM" audit formula | grep -v -e ' = ' -e '^$' | diff expected -
