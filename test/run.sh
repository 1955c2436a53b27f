#!/bin/sh
# Runs the built program, $PROGRAM, at full size and at the ends of its ranges.
set -eu

# Runs the program, saves what it prints in the files out and err, and checks its exit code.
expect_exit() {
  expected_code=$1
  shift
  code=0
  "$PROGRAM" "$@" > out 2> err || code=$?
  if [ "$code" != "$expected_code" ]; then
    echo "$*: expected exit code $expected_code, but got $code: $(cat err)"
    exit 1
  fi
}

expect_exit 0 --help
grep -q '^usage: settle' out
grep -q "showed the mark in every weighing that isn't an overload" out
grep -q '^Repeat --room to choose one setting for several rooms' out
grep -q '^A stability test may have a fourth part' out

# With no options, it tries the built-in candidates on 100 weighings.
expect_exit 0
grep -qx 'Recommended: --filter mean:0.5s:3 --test band:1s:1' out
mv out defaults
expect_exit 0 -n 100 -f mean:0.5s:2 -f mean:0.5s:3 -f lowpass:0.1s:4 -f adaptive:1.5s:50 \
  -t band:0.5s:1 -t band:1s:1 -t band:2s:1 -t trend:2s:1
cmp defaults out

# README.md's example of confirming that winner finds what the default run missed.
expect_exit 1 -f mean:0.5s:3 -t band:1s:1 --seed 2 -n 5000
[ "$(grep -c ' evaporating ' out)" = 4 ]
grep -q '^mean:0.5s:3  band:1s:1 .* 0  *4  *[0-9]*%$' out

# The weighings run on all cores, and a seed still gives the same report.
expect_exit 0 -n 2000
mv out first
expect_exit 0 -n 2000
cmp first out

# The recommended candidate missed no mark and isn't in the list of false approvals, and the list
# matches the counts.
awk '
  NF == 9 && $3 ~ /^[0-9]+$/ { listed[$1 " " $2]++; rows++ }
  NF == 9 && $9 ~ /^([0-9]+%|-)$/ { missed[$1 " " $2] = $7; counted[$1 " " $2] = $8 }
  $1 == "Recommended:" { best = $3 " " $5 }
  END {
    if (rows == 0 || !(best in counted) || (best in listed) || missed[best] != 0) exit 1
    for (candidate in counted) if (counted[candidate] != listed[candidate] + 0) exit 1
  }' out

# At that size too, a room has a plain run's rows, whatever room comes before it.
expect_exit 0 -n 2000 --room lab:vibration=20,share=1000 --room bench:share=0
grep -E '^(mean|lowpass|adaptive):' first | tr -s ' ' > plain_rows
sed -n 's/^bench  *//p' out | tr -s ' ' | cmp plain_rows -

# A mark that's off half the time says so, and is still recommended.
expect_exit 0 -n 1000 -f mean:0.4s:3 -t trend:0.75s:0
cat > expected <<'END'
Balance: 220g in steps of 0.1mg, servo 6 Hz, damping 0.8
Room:    vibration 60 um/s^2, draft 0.02mg, noise 0.1mg, evaporation up to 0.1mg/s
Trials:  1,000 weighings of 12s from seed 1, with a tolerance of 0.2mg

False approvals: none

Seconds until the stable mark, leaving out overloads:
filter       test           mean  median   95%  longest  no mark  false  held
mean:0.4s:3  trend:0.75s:0  2.66    2.50  3.70     7.00        0      0   50%

Recommended: --filter mean:0.4s:3 --test trend:0.75s:0
It marked 900 of 900 weighings, with a mean wait of 2.66 s and no false approval.
It could still be wrong in up to 0.34% of weighings that last 12s (95% confidence). More --weighings narrow that.
That is for a mix of samples. The bound is 0.50% for solids alone, and 1.00% for evaporating samples alone.
END
cmp expected out

# A long clean record doesn't promise that the candidate is never wrong.
for run in 70000:0.0048 23000:0.015; do
  expect_exit 0 -n "${run%:*}" --duration 0.1s --tolerance 1kg -f mean:50ms:1 -t band:50ms:99999999
  grep -qF "It could still be wrong in up to ${run#*:}% of weighings" out
done

# Many rooms each get their line and their row.
expect_exit 0 -n 1 -f mean:0.5s:3 -t band:1s:1 $(seq -f '--room r%g:share=1000' 2000)
[ "$(grep -c '^Room: ' out)" = 2000 ]
[ "$(grep -c '^r[0-9]' out)" = 2000 ]
grep -q '^It marked 2000 of 2000 weighings in working rooms' out

# A false approval that lasts for the longest duration is one row.
expect_exit 1 -n 1 --duration 3600s --step 1g --tolerance 0.1g -f mean:50ms:1 -t band:1s:0
grep -q ' 1  solid  *1.40  *3600.00 ' out

# A report that couldn't be written doesn't pass for a recommendation.
if [ -w /dev/full ]; then
  code=0
  "$PROGRAM" -n 3 > /dev/full 2> err || code=$?
  [ "$code" = 3 ]
  grep -q '^settle: the output is incomplete' err
fi

expect_exit 1 -n 10 --duration 3600s -f mean:3600s:16 -t trend:60s:0
expect_exit 1 -n 10 --capacity 1000kg --step 0.001ug --vibration 1000000 --servo 20 --damping 2 \
  --draft 1000kg --noise 1000kg --evaporation 1000kg -t trend:5s:9223372036854775807

# The smallest MASS on the largest balance takes the largest DIGITS past 64 bits.
expect_exit 1 -n 10 --capacity 1000kg --step 0.001ug --duration 120s -f mean:50ms:1 \
  --noise 1000kg -t band:60s:9223372036854775807:0.001ug -t trend:60s:9223372036854775807:0.001ug
[ "$(grep -c ':0.000001mg  *60.05  *60.05  *60.05  *60.05  *0 ' out)" = 2 ]

expect_exit 1 -n 10 --capacity 0.002ug --step 0.001ug --draft 1000kg --noise 1000kg
