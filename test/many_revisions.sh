#!/bin/sh
# Reports on a script that's revised far more than any real one: 20,000 scenes, with a revision on
# each of 336 days, and 53,400 rows in all.
set -eu

mkdir -p film/notes film/revisions
printf 'Title: Epic\nFrom: sam@example.com\nTo: lee@example.com\n' > film/production.txt
awk 'BEGIN {
  print "scene,eighths" > "film/breakdown.csv"
  for (scene = 0; scene < 20000; scene++) print scene ",11" > "film/breakdown.csv"

  # Each day completes 50 scenes. The next morning, 25 of them are cut to a page, 25 are omitted,
  # and 50 new ones are added. But the last revision cuts every scene of the breakdown to 4/8.
  for (day = 0; day < 336; day++) {
    name = sprintf("2027-%02d-%02d.csv", day / 28 + 1, day % 28 + 1)
    file = "film/notes/" name
    print "scene,eighths,complete" > file
    for (n = 0; n < 50; n++) print day * 50 + n ",11,yes" > file
    close(file)

    file = "film/revisions/" name
    print "scene,eighths" > file
    if (day == 335) {
      for (scene = 0; scene < 20000; scene++) print scene ",4" > file
    } else if (day > 0) {
      for (n = 0; n < 50; n++) print (day - 1) * 50 + n (n < 25 ? ",8" : ",omit") > file
      for (n = 0; n < 50; n++) print (day - 1) * 50 + n "A,1" > file
    }
    close(file)
  }
}'

"$PROGRAM" film --preview --out day.txt

# Before the last revision, 8,350 scenes have 8 eighths of credit, 50 have 11, and 8,350 are
# omitted. It leaves those 8,400 with 4 each, and brings the omitted ones back, completed and with
# no credit.
for line in 'Today: 25 0/8' 'Before today: 8418 6/8' 'Taken back by revisions: 4218 6/8' \
  'Shot so far: 4225 0/8' 'Remaining: 7862 4/8' 'Completed so far: 16800 of 36700' \
  'The pages remaining include 4175 0/8 not shot in completed scenes.' \
  'Script was 14975 0/8, plus 4175 0/8, less 7062 4/8, now 12087 4/8.'; do
  grep -qxF "$line" day.txt || { echo "expected '$line' in: $(head -30 day.txt)"; exit 1; }
done

listed=$(grep -c ' on 2027-12-28, ' day.txt)
[ "$listed" = 20000 ] || { echo "expected 20000 rows to be listed, but got $listed"; exit 1; }
