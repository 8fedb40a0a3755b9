#!/bin/sh
# Reports on a shoot that's noted in parts: 20,000 scenes over 3 days, with 130,000 notes.
set -eu

mkdir -p film/notes
printf 'Title: Epic\nFrom: sam@example.com\nTo: lee@example.com\n' > film/production.txt
awk 'BEGIN {
  print "scene,eighths" > "film/breakdown.csv"
  for (scene = 0; scene < 20000; scene++) print scene ",11" > "film/breakdown.csv"

  # Each day finishes two parts of every scene, of 2/8 each. The last completes the even scenes.
  for (day = 1; day <= 3; day++) {
    file = "film/notes/2027-01-0" day ".csv"
    print "scene,eighths,complete" > file
    for (scene = 0; scene < 20000; scene++) print scene "pt,2,yes" > file
    for (scene = 0; scene < 20000; scene++) print scene " PT " day ",2,yes" > file
  }
  for (scene = 0; scene < 20000; scene += 2) print scene ",0,yes" > file
}'

"$PROGRAM" film --preview --out day.txt 2> warnings

# Every scene had 8 eighths, so it earns 3 of the last day's 4.
for line in 'Today: 7500 0/8' 'Before today: 20000 0/8' 'Remaining: 0/8' \
  'Completed so far: 10000 of 20000'; do
  grep -qxF "$line" day.txt || { echo "expected '$line' in: $(head -30 day.txt)"; exit 1; }
done

listed=$(grep -c '^Scene ' day.txt)
[ "$listed" = 20000 ] || { echo "expected 20000 scenes to be listed, but got $listed"; exit 1; }

# Each odd scene is warned of once, and nothing else is.
awk 'BEGIN {
  for (scene = 1; scene < 20000; scene += 2) {
    print "dpr: scene " scene ": \"yes\" on a part completes only that part"
  }
}' | cmp - warnings
