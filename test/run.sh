#!/bin/sh
# Tests the output and exit codes of the built program, $PROGRAM. It runs in an empty folder.
set -eu

# Runs a command, saves what it prints in the files out and err, and checks its exit code.
expect_exit() {
  expected_code=$1
  shift
  code=0
  "$@" > out 2> err || code=$?
  if [ "$code" != "$expected_code" ]; then
    echo "$*: expected exit code $expected_code, but got $code: $(cat err)"
    exit 1
  fi
}

expect_text() {
  grep -qF -- "$2" "$1" || { echo "expected '$2' in $1, but got: $(cat "$1")"; exit 1; }
}

mkdir -p film/notes
printf 'Title: Home\nFrom: sam@example.com\nTo: lee@example.com\n' > film/production.txt
printf 'scene,eighths\n1,19\n2,4\n' > film/breakdown.csv
printf 'scene,pages,complete\n1,3,yes\n' > film/notes/2027-01-04.csv

expect_exit 0 "$PROGRAM" film
expect_text out 'Shot so far: 2 3/8'

expect_exit 2 "$PROGRAM" missing
expect_text err 'no such file or folder'

expect_exit 0 "$PROGRAM" --help
expect_text out usage

# The editor's files stay in this folder.
mkdir drafts
export TMPDIR="$PWD/drafts"
unset VISUAL EDITOR

# An editor that returns at once approves the draft, but not in silence.
expect_exit 0 env EDITOR=true "$PROGRAM" film --edit --out day.eml
expect_text day.eml 'Shot so far: 2 3/8'
expect_text err 'the draft is unchanged'
expect_text err 'has to be told to wait'

cat > amend <<'END'
#!/bin/sh
set -e
sed 's/^Subject: .*/Subject: Good news/' "$1" > amended
echo 'We wrapped early.' | cat amended - > "$1"
END
chmod +x amend

expect_exit 0 env EDITOR=./amend "$PROGRAM" film --edit --out day.eml
expect_text day.eml 'Subject: Good news'
expect_text day.eml 'Shot so far: 2 3/8'
expect_text day.eml 'We wrapped early.'
[ ! -s err ]
[ -z "$(ls -A drafts)" ]

# With --preview, the file is the text that the editor saved, byte for byte.
{ printf 'Caf\303\251\n.\n'; awk 'BEGIN { while (n++ < 5000) printf "x"; print " " }'; } > body
printf 'Subject: Good news\n\n' | cat - body > typed
expect_exit 0 env EDITOR='cp typed' "$PROGRAM" film --edit --preview --out day.txt
cmp day.txt body

# An abandoned edit leaves the last email as it was.
cp day.eml last.eml
expect_abandoned() {
  expect_exit 1 env EDITOR="$1" "$PROGRAM" film --edit --out day.eml
  expect_text err "$2"
  cmp day.eml last.eml
}

expect_abandoned '' 'neither VISUAL nor EDITOR names an editor'
expect_abandoned false 'the editor ended with an error, so nothing was written'
expect_abandoned 'cp /dev/null' 'the draft is empty'
printf 'Subject: Good news\n\nCaf\351\n' > latin1
expect_abandoned 'cp latin1' "didn't save the draft as UTF-8"

# Changes aren't lost when the editor or the save fails.
printf '#!/bin/sh\n./amend "$1"\nexit 1\n' > amend_and_fail
chmod +x amend_and_fail
expect_abandoned ./amend_and_fail "left your changes in $TMPDIR/"
expect_text drafts/*.txt 'We wrapped early.'

expect_exit 3 env EDITOR=./amend "$PROGRAM" film --edit --out nowhere/day.eml
expect_text err 'We wrapped early.'

# An editor draws on standard output, so the email can't go there, under any name.
printf '#!/bin/sh\necho drawn\n./amend "$1"\n' > draw_and_amend
chmod +x draw_and_amend
ln -s /dev/stdout screen
expect_nothing_piped() {
  { code=0; EDITOR=./draw_and_amend "$PROGRAM" film --edit --out "$1" 2> err || code=$?
    echo $code > code; } | cat > piped
  [ ! -s piped ] || { echo "--out $1 piped: $(head -3 piped)"; exit 1; }
  expect_text code 2
  expect_text err "$2"
}

expect_nothing_piped /dev/stdout '--edit needs --out'
expect_nothing_piped /dev/fd/1 '--edit needs --out'
expect_nothing_piped screen 'access is denied'

# A link may lead into notes/ before its file is there.
ln -s film/notes/2027-01-05.csv tomorrow
expect_exit 2 "$PROGRAM" film --out tomorrow
[ "$(ls film/notes)" = 2027-01-04.csv ]

# So may one into revisions/.
mkdir film/revisions
ln -s film/revisions/2027-01-05.csv rewrite
expect_exit 2 "$PROGRAM" film --out rewrite
[ -z "$(ls film/revisions)" ]
rmdir film/revisions

# A broken link isn't taken for a shoot with no revisions.
ln -s moved film/revisions
expect_exit 2 "$PROGRAM" film
expect_text err film/revisions
rm film/revisions

# Either folder may be a link to somewhere outside the shoot.
mv film/notes shared_notes
mkdir shared_revisions
printf 'scene,eighths\n2,12\n' > shared_revisions/2027-01-04.csv
ln -s ../shared_notes film/notes
ln -s ../shared_revisions film/revisions
expect_exit 0 "$PROGRAM" film
expect_text out 'Remaining: 1 4/8'

# A pipe is no input. This is how a shell passes --out >(sendmail -t -i).
"$PROGRAM" film --out /dev/fd/3 3>&1 > /dev/null | cat > piped
expect_text piped 'Shot so far: 2 3/8'
