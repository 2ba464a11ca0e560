#!/bin/sh
set -e

# A seed gives the same chronicle in every run, printed or saved, and another seed gives another.
"$PROGRAM" 7 Mabel > printed
"$PROGRAM" 7 Mabel --out saved
cmp printed saved
grep -q Mabel printed
"$PROGRAM" 8 Mabel > other
if cmp -s printed other; then echo "seeds 7 and 8 gave the same chronicle"; exit 1; fi

for seed in -9223372036854775808 9223372036854775807 $(seq 0 300); do
  "$PROGRAM" "$seed" > annals
  grep -q 'THE RECKONING' annals
  words=$(grep -v -e '+--' annals | tr -d '|' | wc -w)
  if [ "$words" -gt 2000 ]; then echo "seed $seed has $words words"; exit 1; fi
done

# Names may be of any length.
long=$(printf '%050000d' 0)
"$PROGRAM" 1 "a$long" "b$long" "c$long" "d$long" "e$long" "f$long" > annals
grep -q 'THE RECKONING' annals
