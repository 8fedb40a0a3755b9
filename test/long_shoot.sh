#!/bin/sh
# Reports on a shoot far longer than any real one: 20,000 scenes over 336 days, with 40,320 notes.
set -eu

mkdir -p film/notes
printf 'Title: Epic\nFrom: sam@example.com\nTo: lee@example.com\n' > film/production.txt
awk 'BEGIN {
  print "scene,eighths" > "film/breakdown.csv"
  for (scene = 0; scene < 20000; scene++) print scene ",11" > "film/breakdown.csv"

  # Each day completes the 50 scenes that the day before began, begins 50 and has 20 pickups.
  for (day = 0; day < 336; day++) {
    file = sprintf("film/notes/2027-%02d-%02d.csv", day / 28 + 1, day % 28 + 1)
    print "scene,pages,complete" > file
    for (n = 0; n < 50; n++) print day * 50 + n ",1,yes" > file
    for (n = 50; n < 100; n++) print day * 50 + n ",5/8,no" > file
    for (n = 0; n < 20; n++) print n ",0,yes" > file
    close(file)
  }
}'

"$PROGRAM" film --out day.eml

# The first 50 scenes have 8 eighths each, the next 16,750 have all 11, and the last 50 have 5.
for line in 'Day 336,' 'Today: 68 6/8' 'Shot so far: 23112 4/8' 'Remaining: 4387 4/8' \
  'Script total: 27500 0/8' 'Completed so far: 16800 of 20000'; do
  grep -qF "$line" day.eml || { echo "expected '$line' in: $(head -30 day.eml)"; exit 1; }
done

# The last day has 100 scenes and 20 pickups, and every one is listed.
listed=$(grep -c '^Scene ' day.eml)
[ "$listed" = 120 ] || { echo "expected 120 scenes to be listed, but got $listed"; exit 1; }
