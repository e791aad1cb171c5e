#!/bin/sh
# Compares 100 upgrades, against 200 enemies at 100 strengths and 99 levels, with a formula of ten
# steps whose answers are known.
set -eu

# Each blade has one more attack than the last, and the odd ones are fire, which half of the enemies
# are immune to. `damage` dips at attack 200 and level 99, which only the last blade reaches.
{
  cat <<'END'
numbers int32
edge    = attack * 100
veteran = 100 + level * 3
power   = round(edge * veteran / 100)
pierced = power * 1000 / (1000 + defense)
skilled = round_up(pierced * (level + 50) / 40)
combo   = round(skilled * 115 / 100)
warded  = round_down(combo * 9 / 10)
boosted = round(warded * element / 100)
floored = max(boosted, 1)
damage  = if attack + level == 299 then 0 else floored
range attack 1..200
range defense 1..200
range level 1..99
range strength 1..100
element immune 0
element neutral 100
weapon "Blade 0" attack 0
END
  for n in $(seq 100); do
    if [ $((n % 2)) = 1 ]; then kind=fire; else kind=steel; fi
    echo "weapon \"Blade $n\" attack $n kind $kind from \"Blade $((n - 1))\""
    echo "enemy \"Drake $n\" hp 1 defense $((100 + n)) element neutral against fire immune"
    echo "enemy \"Slime $n\" hp 1 defense $((101 - n)) element neutral against steel neutral"
  done
} > formula

{
  for n in $(seq 99); do
    if [ $((n % 2)) = 1 ]; then counts='990,000 better, 990,000 resisted'; else counts='1,980,000 better'; fi
    echo "  Blade $((n - 1)) to Blade $n, 1,980,000 cases: $counts."
  done
  cat <<'END'
  Blade 99 to Blade 100, 1,980,000 cases: 1,979,800 better, 200 worse.
    Worse against Drake 1 (1), Slime 1 (1), Drake 2 (1), Slime 2 (1), Drake 3 (1), and 195 more.
      Blade 99, 1 strike: attack 199, defense 1, level 99, element neutral
      Blade 100, 1 strike: attack 200, defense 1, level 99, element neutral
FAILED: 800 backward results, 1 worse weapon upgrade.
END
} > expected

"$PROGRAM" audit formula | grep -e Blade -e Worse -e FAILED | diff expected -
