#!/bin/sh
set -e

# A seed gives the same chronicle in every run, printed or saved, and another seed gives another.
"$PROGRAM" 7 Mabel > printed
"$PROGRAM" 7 Mabel --out saved
cmp printed saved
grep -q Mabel printed
"$PROGRAM" 8 Mabel > other
if cmp -s printed other; then echo "seeds 7 and 8 gave the same chronicle"; exit 1; fi

check_length() {
  "$PROGRAM" "$@" > annals
  grep -q 'THE RECKONING' annals
  words=$(grep -v -e '+--' annals | tr -d '|' | wc -w)
  if [ "$words" -gt 2000 ]; then echo "seed $1 has $words words"; exit 1; fi
}

# With one more letter, this is as long as a name can be: six words and 60 characters.
longest="$(printf '%049d' 0) b c d e f"
for seed in -9223372036854775808 9223372036854775807 $(seq 0 300); do
  check_length "$seed"
  check_length "$seed" "a$longest" "b$longest" "c$longest" "d$longest" "e$longest" "f$longest"
  check_length "$seed" "a$longest" "b$longest" "c$longest" "d$longest" "e$longest" "f$longest" \
    --child "g$longest"
done

# A huge name is refused like any other that's too long.
huge=$(printf '%050000d' 0)
status=0
"$PROGRAM" 1 "a$huge" "b$huge" "c$huge" "d$huge" "e$huge" "f$huge" > annals 2> error || status=$?
[ "$status" -eq 2 ]
[ ! -s annals ]
grep -q 'too long' error

# So is a huge name for the child.
status=0
"$PROGRAM" 1 --child "$huge" > annals 2> error || status=$?
[ "$status" -eq 2 ]
[ ! -s annals ]
grep -q "child's name is too long" error

# So is a huge name that no bird has, and nothing is saved.
status=0
"$PROGRAM" 1 --life "$huge" --out lives 2> error || status=$?
[ "$status" -eq 2 ]
[ ! -e lives ]
grep -q 'no bird' error

# Any number of lives can be asked for, with the longest names.
set --
for _ in $(seq 1000); do set -- "$@" --life "A$longest" --life "f$longest ii"; done
"$PROGRAM" 1 "a$longest" "b$longest" "c$longest" "d$longest" "e$longest" "f$longest" "$@" --out lives
[ "$(grep -c 'THE LIFE OF' lives)" -eq 2000 ]
