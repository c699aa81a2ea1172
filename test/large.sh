#!/bin/sh
# Runs each command on far more than a lab would have: 200 schemes side by side, one more that's 100
# generations deep, and a journal of 5,000 vials and 40,000 collections.
set -eu

example=$(dirname "$0")/../example/crosses.txt
grep '^chromosome' "$example" > crosses.txt
for n in $(seq 200); do
  grep -v '^chromosome' "$example" | sed -E "s/(reporter|driver|combine|labeled)/\1$n/g"
done >> crosses.txt

awk 'BEGIN {
  print "cross g0\nvirgins 5 stock +\nmales 3 stock +/Y"
  for (n = 1; n <= 100; n++) {
    print "keep her" n ": +\nkeep him" n ": +/Y"
    print "cross g" n "\nvirgins 5 from her" n "\nmales 3 from him" n
  }
  print "keep 20 inbred: +"
}' >> crosses.txt

awk -v mother='w/w; CyO/Sp; TM3/TM6B; +/+' -v father='Y/w; +/+; GAL4/GAL4; +/+' \
  -v son='Y/w; +/Sp; GAL4/TM6B; +/+' 'BEGIN {
  printf "{\"entries\":["
  for (vial = 1; vial <= 5000; vial++) {
    printf "%s{\"event\":\"started\",\"vial\":%d,\"date\":\"2026-01-01\",", (vial > 1 ? "," : ""), vial
    printf "\"cross\":\"driver%d\",\"temperature\":\"25\",", vial % 200 + 1
    printf "\"mother\":\"%s\",\"father\":\"%s\",\"parents\":[]}\n", mother, father
    for (day = 11; day <= 18; day++) {
      printf ",{\"event\":\"collected\",\"vial\":%d,\"date\":\"2026-01-%d\",", vial, day
      printf "\"genotype\":\"%s\",\"count\":1}\n", son
    }
  }
  print "]}"
}' > vials.json

flies() { timeout 60 "$PROGRAM" --date 2026-01-18 "$@" > out; }

flies classes
test "$(grep -c '^Cross ' out)" = 701
flies today
test "$(grep -c 'expected by' out)" = 201
test "$(grep -c '200 in hand' out)" = 5000
flies vials
test "$(wc -l < out)" -eq 5001
flies start driver1
grep -q 'Label vial 5001' out
flies collect 200 driver1-males 100000
grep -q 'You have 100200 in hand' out
flies lose driver1-males 100000
grep -q 'You have 200 in hand' out
flies lose driver1-males 25 --collected 2026-01-18
grep -q 'You have 175 in hand' out
flies discard 200
flies undo
timeout 60 "$PROGRAM" --date 2026-01-05 flip 5000 > out
grep -q 'Label vial 5002' out

# The same, with the shortest week, a year away, and parents that keep as long as they can.
printf 'off Thu Fri Sat Sun\noff 2026-02-10 to 2027-02-10\nhold 100\n' >> crosses.txt
flies today
grep -q '^Bench list for Sun 2026-01-18 (day off)$' out
test "$(grep -cE 'expected by (Mon|Tue|Wed)' out)" = 201

# The same, once every vial has been flipped.
sed '$d' vials.json | sed '$d' > flipped
awk 'BEGIN {
  for (vial = 1; vial < 5000; vial++) {
    printf ",{\"event\":\"flipped\",\"vial\":%d,\"date\":\"2026-01-05\",", vial
    printf "\"fresh\":%d,\"temperature\":\"25\"}\n", vial + 5002
  }
  print "]}"
}' >> flipped
mv flipped vials.json
flies today
test "$(grep -c '^  Vial .*, day 13), until' out)" = 5000

# 200 schemes side by side, each with parents in hand that do better than a backup, and one more
# whose 100,000 virgins allow thousands of starts.
awk 'BEGIN {
  print "hold 5"
  for (n = 0; n <= 200; n++) {
    print "cross a" n "\nvirgins 5 stock +\nmales 3 stock +/Y\nkeep fa" n ": +"
    print "cross b" n " yield=30\nvirgins 5 from fa" n "\nmales 3 stock +/Y\nkeep fb" n ": +"
    print "cross c" n "\nvirgins 6 from fb" n "\nmales 3 stock +/Y"
    print "keep " (n ? 40 : 100000) " sons" n ": +/Y"
  }
}' > crosses.txt

awk -v female='+/+; +/+; +/+; +/+' -v male='+/Y; +/+; +/+; +/+' 'BEGIN {
  printf "{\"entries\":["
  for (n = 0; n <= 200; n++) {
    printf "%s{\"event\":\"started\",\"vial\":%d,\"date\":\"2026-01-01\",", (n ? "," : ""), n + 1
    printf "\"cross\":\"a%d\",\"temperature\":\"25\",", n
    printf "\"mother\":\"%s\",\"father\":\"%s\",\"parents\":[]}\n", female, male
    printf ",{\"event\":\"collected\",\"vial\":%d,\"date\":\"2026-01-18\",", n + 1
    printf "\"genotype\":\"%s\",\"count\":%d}\n", female, (n ? 5 : 100000)
  }
  print "]}"
}' > vials.json
flies today
test "$(grep -c '^  1 vial of b[1-9]' out)" = 200
test "$(grep -c 'backup' out)" = 0
