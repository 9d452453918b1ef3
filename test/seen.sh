#!/bin/sh
# Has a real browser paint pictures, and checks that every line, arrow, bracket and name shows.
# Pointing at an arrow, a name or a dot has to show its entry.
set -e
here=$(dirname "$0")

if ! command -v chromium > /dev/null; then
  echo "it needs chromium" > "$SKIP_FILE"
  exit 0
fi

# Opens out.svg after the page $1, which has to say that all its shapes $2.
expect_report() {
  cat "$here/$1" out.svg > page.html
  timeout 300 chromium --headless --no-sandbox --disable-gpu --disable-background-networking \
    --user-data-dir=profile --virtual-time-budget=600000 --dump-dom page.html > report 2> log
  grep -q "^<html[^>]*>all [1-9][0-9]* shapes $2" report || { head -20 report log; exit 1; }
}

# Draws the register on standard input, with these options.
expect_seen() {
  "$PROGRAM" draw - "$@" -o out.svg
  expect_report seen.html "are seen"
  expect_report pointed.html "show their entries"
}

# One arrow is marked, and the other isn't.
expect_seen --trace Egg <<'END'
1850-01-01 found Au + Egg + Moos
1900-01-01 transfer Au -> Egg: a field
1910-01-01 transfer Egg -> Moos: the mill
END

expect_seen <<'END'
1850-01-01 found Au + Egg + Moos
1880-01-01 transfer Moos -> Egg
1900-01-01 merge Au + Egg -> Auegg
END

cat "$here/../examples/talberg.txt" "$here/tangle.txt" | expect_seen --from 1900-01-01 --to 1980-01-01

# This has both marks on lines and on branches, a marked crossing, and a followed arrow.
cat "$here/tangle.txt" - <<'END' | expect_seen --trace Talbergen --back
1960-01-01 transfer Riedtal -> Talbergen
END

# One day's changes: some that are level, and others that would hide each other if they were.
cat > reform <<'END'
1850-01-01 found Au + Egg + Moos + Ried + Wil + Zell + Berg + Tal
1900-01-01 transfer Moos -> Egg
1900-01-01 transfer Moos -> Ried
1900-01-01 merge Moos + Au -> Au
1900-01-01 merge Wil + Zell -> See
1900-01-01 rename See -> Seestadt
1900-01-01 transfer Ried -> Seestadt
1900-01-01 transfer Tal -> Berg
1900-01-01 transfer Berg -> Tal
1900-01-01 rename Berg -> Oberberg
END
expect_seen --to 1950-01-01 < reform

# The earlier transfers keep Egg in the middle, so a marked arrow passes its dot.
expect_seen --trace Au <<'END'
1850-01-01 found Au + Egg + Moos
1860-01-01 transfer Au -> Egg
1861-01-01 transfer Au -> Egg
1862-01-01 transfer Egg -> Moos
1863-01-01 transfer Egg -> Moos
1900-01-01 transfer Au -> Moos
1900-01-01 rename Egg -> Eck
END

# Several lines cross a long way, just below the brackets.
expect_seen --to 1950-01-01 < "$here/crossing.txt"

{
  for n in $(seq 12); do
    echo "1850-01-01 found Dorf$n"
    echo "1900-01-01 divide Dorf$n -> Oberdorf$n + Unterdorf$n"
  done
  for side in Ober Unter; do
    echo "2000-01-01 merge $(seq -s ' + ' -f "${side}dorf%g" 12) -> ${side}land"
  done
} | expect_seen --to 1950-01-01
