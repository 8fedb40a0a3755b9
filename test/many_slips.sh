#!/bin/sh
# Looks for slips in files far larger than any real ones: 200,000 rows with quotes, 2,000 gaps
# between dates, and a draft whose first paragraph has 200,000 lines.
set -eu

expect_line() {
  grep -qF -- "$2" "$1" || { echo "expected '$2' in $1, but got: $(tail -3 "$1")"; exit 1; }
}

expect_refusal() {
  code=0
  "$PROGRAM" film --edit --out refused.eml 2> err || code=$?
  [ "$code" = "$1" ] || { echo "expected exit code $1, but got $code: $(tail -3 err)"; exit 1; }
  [ ! -e refused.eml ]
  expect_line err "$2"
}

mkdir -p film/notes film/revisions drafts
export TMPDIR="$PWD/drafts" EDITOR='cp typed'
unset VISUAL
printf 'Title: Epic\nFrom: sam@example.com\nTo: lee@example.com\n' > film/production.txt
awk 'BEGIN {
  print "scene,eighths,description" > "film/breakdown.csv"
  print "scene,eighths,complete,notes" > "film/notes/4027-01-04.csv"
  for (scene = 0; scene < 200000; scene++) {
    print scene ",11,\"INT. \"\"HALL\"\",\nDAY\"" > "film/breakdown.csv"
    print scene ",8,no" (scene == 199999 ? ",Rain" : "") > "film/notes/4027-01-04.csv"
    print "Line " scene > "typed"
  }

  print "Bcc: bond@example.com" > "typed"
  for (year = 2027; year < 4027; year++) {
    file = "film/revisions/" year "-01-04.csv"
    print "scene,eighths" > file
    close(file)
  }
}'

"$PROGRAM" film --preview --out day.txt 2> err
expect_line day.txt 'Today: 200000 0/8'
expect_line err 'only a column headed "remarks"'
gaps=$(grep -c 'so check the year' err)
[ "$gaps" = 2000 ] || { echo "expected 2000 gaps, but got $gaps"; exit 1; }

expect_refusal 1 'recipients go in production.txt'
grep -v '^dpr: ' err | grep . | cmp - typed

echo '200000,11,"' >> film/breakdown.csv
expect_refusal 2 'film/breakdown.csv: line 400002: a quote by itself looks like a ditto mark'
