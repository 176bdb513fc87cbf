#!/bin/sh
# Four clerks record weighings at once, and the commands of a fifth are killed as they run.
set -eu

"$PROGRAM" add A 60000 > /dev/null 2>&1
"$PROGRAM" tare A 2026-03-01 20000 > /dev/null

clerks=
for clerk in 1 2 3 4; do
  for turn in $(seq 10 39); do "$PROGRAM" weigh A 2026-03-02 "7${clerk}0$turn"; done > "confirmed.$clerk" &
  clerks="$clerks $!"
done

for turn in $(seq 10 39); do
  timeout -s KILL "0.0$turn" "$PROGRAM" weigh A 2026-03-02 "750$turn" || test $? = 137
done > confirmed.5

for clerk in $clerks; do wait "$clerk"; done

# Every weighing that was confirmed is listed, under the entry number that its clerk was given.
"$PROGRAM" list A | awk '$2 == "2026-03-02" { print $1, $3 }' | sort > listed
cat confirmed.* | tr -d : | awk '{ print $3, $9 }' | sort > confirmed
test "$(wc -l < confirmed)" -ge 120
test -z "$(comm -23 confirmed listed)"

# Anything else is from a command that was killed, and nothing is there twice.
test -z "$(comm -13 confirmed listed | grep -v ' 750')"
test -z "$(cut -d ' ' -f 2 listed | sort | uniq -d)"
