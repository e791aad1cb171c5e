#!/bin/sh
# Writes the files that the auditor is tuned on to tmp/, and times $PROGRAM on them.
# From the project's top: stet build && PROGRAM=tmp/main slow/load.sh
set -eu

mkdir -p tmp
cp examples/late_game.txt tmp/clean.txt
for n in $(seq 200); do
  echo "enemy \"Enemy $n\" hp $((1000 + 37 * n * n)) defense $((5 * n - 5)) element weak"
done >> tmp/clean.txt

# Damage falls at attack 5001, and `combo` overflows in about one combination in a thousand.
sed 's|else 5000 +|else 4950 +|; s|\* 115 / 100|* 21160 / 18400|' tmp/clean.txt > tmp/buggy.txt

# The same, with 100 upgrades. Each meets a new element, so each case takes all three workings.
sed '/^enemy/s/$/ against k0 resist against k1 bane/' tmp/buggy.txt > tmp/armed.txt
{
  echo 'range strength 1..100'
  echo 'weapon "Blade 0" attack 0'
  for n in $(seq 100); do
    echo "weapon \"Blade $n\" attack $((98 * n)) strikes $((1 + n % 3)) kind k$((n % 2))" \
      "from \"Blade $((n - 1))\""
  done
} >> tmp/armed.txt

for name in clean buggy armed; do
  env time -q -f "$name: %e s, %M KB" "$PROGRAM" audit "tmp/$name.txt" | tail -n 1
done
