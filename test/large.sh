#!/bin/sh
# Runs registers the size of a whole country through each command.
set -e

# Writes a register of $1 villages in valleys of $2. In each valley they divide, merge with a
# neighbor's half in a ring, and pass land along, so a valley is one lineage whose lines must cross.
write_register() {
  awk -v count="$1" -v valley="$2" 'BEGIN {
    for (i = 0; i < count; i++) {
      next_one = i - i % valley + (i + 1) % valley
      print "1850-01-01 found Village" i
      print 1860 + i % 40 "-01-01 divide Village" i " -> Upper" i " + Lower" i
      print 1910 + i % 40 "-01-01 merge Lower" i " + Upper" next_one " -> Town" i
      print 1960 + i % 40 "-01-01 transfer Town" i " -> Town" next_one
    }
  }' > register
}

for valley in 10 3200; do
  write_register 3200 "$valley"
  lineages=$((3200 / valley))

  "$PROGRAM" compare register -o whole
  [ "$(grep -c '^Bracket' whole)" = "$lineages" ]

  "$PROGRAM" draw register --from 1900-01-01 --to 1950-01-01 -o picture.svg
  [ "$(grep -c "class='lineage" picture.svg)" = "$lineages" ]
  [ "$(grep -c 'class="bracket"' picture.svg)" = 3200 ]

  # However many changes a day has, a shelf writes its date only once.
  [ "$(grep -c '>1860-01-01</text>' picture.svg)" -le "$(grep -c "class='rule'" picture.svg)" ]

  # Village0's halves go to two towns, and each transfer in turn may pass its land further on.
  "$PROGRAM" trace register Village0 -o traced
  grep -q "^  On 19..-01-01: Town0 + Town$((valley - 1))$" traced

  "$PROGRAM" trace register Town0 --back -o traced
  grep -q '^  On 1850-01-01: Village0 + Village1$' traced

  "$PROGRAM" draw register --trace Town0 --back -o picture.svg
  [ "$(grep -c 'class="transfer followed"' picture.svg)" = "$(grep -c ' transfer ' traced)" ]
done

# The densest tangle: each village's halves go to the same two mergers, so that thousands of lines cross.
awk 'BEGIN {
  for (i = 0; i < 3200; i++) {
    print "1850-01-01 found Village" i
    print "1900-01-01 divide Village" i " -> Upper" i " + Lower" i
    uppers = uppers plus "Upper" i; lowers = lowers plus "Lower" i; plus = " + "
  }
  print "2000-01-01 merge " uppers " -> Upland"
  print "2000-01-01 merge " lowers " -> Lowland"
}' > register
"$PROGRAM" draw register --to 1950-01-01 -o picture.svg
[ "$(grep -c "class='edge'" picture.svg)" -ge 3199 ]
