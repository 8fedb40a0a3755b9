# dpr: the daily progress report

On a film shoot, the second assistant director sends the producers a progress report each evening.
`dpr` makes that report from the script breakdown and each day's scene notes. It credits the pages
that were shot to each scene, totals the day, the shoot so far and what remains, and writes the
result as an email that you can edit before you send it.

## Making the evening's report
Build the command, and try it on the two-day shoot in example/:

    stet build -o tmp/dpr
    tmp/dpr example --preview

It prints the report for the latest day that has notes. For an earlier day, add `--date 2027-01-04`.

    The Long Way Home
    Daily progress report
    Day 2, Tuesday 5 January 2027

    PAGES
    Today: 1 1/8
    Before today: 2 6/8
    Shot so far: 3 7/8
    Remaining: 4 1/8
    Script total: 8 0/8

    SCENES
    Completed today: 1
    Completed so far: 2 of 4

    TODAY'S SCENES
    Scene 2: EXT. PORCH - DAY
      Shot 3/8, credited 1/8. Complete, at 4/8 of 4/8.
    Scene 3: INT. TRUCK - DAY
      Shot 1 0/8, credited 1 0/8. Not complete, at 1 0/8 of 1 4/8.
      Lost the light

    ADDED SCENES (not in the breakdown, so no credit)
    Scene 2A
      Shot 5/8. Complete.
      Mara finds the key

    PICKUPS (completed on an earlier day, so no credit)
    Scene 1: INT. KITCHEN - DAY
      Shot 1/8.
      Insert of the kettle

Pages are counted in eighths, and a scene never earns more than its length. Scene 2 had earned 3/8
of its 4/8 the day before, so today it earns only 1/8. Marking a scene complete doesn't credit pages
that weren't noted as shot, so those stay in "Remaining", and the report says so.

A *pickup*, such as scene 1, was completed on an earlier day. An *added scene*, such as 2A, isn't in
the script as it stands that day. Neither earns credit. An added scene may just be a mistyped
number, so the command also prints a warning on standard error, apart from the report:

    dpr: scene 2A isn't in the breakdown, so it's listed as an added scene

## Making the email
The first of these commands saves the report as an email, and the second lets you edit it first.
Without `--preview` or `--out`, the email is printed.

    tmp/dpr example --out tmp/report.eml
    tmp/dpr example --edit --out tmp/report.eml

The command doesn't send anything. Open the .eml file in your mail program, or pass it to
`sendmail -t -i`. Without `-i`, sendmail ends the message at a line that has only a dot.

`--edit` needs `--out`, and opens the subject and the text in the editor that the variable VISUAL or
EDITOR names. Save the draft as UTF-8 and close the editor, and the email is written. To give up,
delete the text or quit with an error, as with vim's `:cq`. An editor with its own window has to be
told to wait, as with `EDITOR='code --wait'`. One that doesn't wait looks as if you had approved the
draft as it was, so an unchanged draft is written with a warning.

The command exits with 1 if the edit was given up, refused or failed, with 2 for a mistake in the
files or the options, with 3 if the email couldn't be saved, and with 141 if it prints to a closed
pipe.

## Keeping your own shoot
Copy example/ to start, and save the files as UTF-8. The command never changes them.

**production.txt** names the film and the sender, and has a `To:` line for each producer.

    Title: The Long Way Home
    From: Sam Okafor <sam@example.com>
    To: Priya Raman <priya@example.com>

**breakdown.csv** has a row for each scene in the script. The description is optional.

    scene,eighths,description
    1,19,INT. KITCHEN - DAY

Any sheet may have either an `eighths` column (`19`) or a `pages` column (`2 3/8`, `3/8` or `2`).
Use eighths if your spreadsheet turns 3/8 into a date.

**notes/** has a file for each shooting day, named like 2027-01-04.csv. The remarks are optional.
Keep every day's file, since the totals are worked out from them each time. To correct a day, change
its file.

    scene,pages,complete,remarks
    1,2 3/8,yes
    2,3/8,no,Rain after lunch

When you shoot only *part* of scene 4, note it as `4pt` or `4 pt 2`. Its pages are credited to scene
4, and listed in that scene's entry. To complete the scene, note plain `4` with "yes". If only a
part says "yes" on the report's day, the scene stays open and you get a warning. A name is a part
only if that day's script has the scene and not the whole name. So a breakdown's own 4pt is an
ordinary scene, and 9pt is an added scene if there's no 9.

**revisions/** is optional, and holds changes to the script. Once shooting has begun, add a revision
and leave the breakdown and the older revisions alone, since editing them changes days that were
already reported. A file such as 2027-01-05.csv applies from the start of its date, which needn't be
a shooting day, and the first report from then on lists it.

    scene,pages,description
    1,omit
    4,3 0/8
    2A,5/8,INT. HALL - DAY

A row gives a scene's new length, and adds the scene if the script lacks it. `omit` or `omitted`
removes the scene, and an empty description keeps the one that it has. A scene that's cut to less
than its credit loses the excess, and an omitted one loses all of it, which the report shows as
*taken back*. Adding or lengthening a scene credits nothing that was shot earlier, and a completed
scene stays completed.

## Slips, and which ones are caught
- **Missing files.** If iCloud has taken a day's notes or a revision off the disk, and the report
  needs it, the command stops and tells you to download it. A day whose file was deleted looks like
  a day off, and its pages drop out of the totals.
- **Wrong dates.** Last year's date puts a file before the whole shoot, so you get a warning
  wherever more than 180 days pass with no notes and no revision, up to the report's date. Other
  wrong dates go unnoticed. A revision that's dated on or before a day already reported changes
  "Before today" in the next report, without being listed there.
- **Notes in the wrong folder.** A revision with a `complete` heading is refused, since it looks
  like a day's notes.
- **Remarks under another heading.** Only a column headed `remarks` goes into the report. You get a
  warning if the day's notes have no such column, and have text in one that isn't read.
- **Rows of sums.** A row whose scene has "total" in it, in any case, is refused. A sum under
  another name, such as "All", is read as a scene.
- **Ditto marks.** A quote by itself in a cell is refused. So is an honest cell that begins with a
  separator or a line break, such as `", then wind"`, so begin it another way.
- **Other stray quotes.** Two of them, as in `"Cut` and `7"`, make one cell of all that's between
  them, so a cell of several lines is refused if it looks like rows. That refuses some honest cells,
  such as a list of cast numbers, which you can put on one line. It can also miss quotes that are on
  one row or in different columns, or a row that has a mistake of its own.
- **Recipients in the draft.** They belong in production.txt, and all see each other's addresses. A
  draft is refused if a line of its first paragraph begins with `To:`, `Cc:` or `Bcc:`, in any case,
  and is printed so that no typing is lost. Further down, such a line is ordinary text: everyone
  reads it, and its address gets no copy.

## What's proved
The compiler has proved that these hold for every report that's made. The proofs start from the
sheets' rows once they've been read, so a misread length would give wrong totals that still add up.

- **The right files count.** A report is made from the breakdown and from each day's notes and each
  revision up to its date, once each and in order. There's no report if one of them can't be read,
  is only in iCloud or has a ditto mark. Nor is there if a revision has a `complete` heading, omits
  a scene that the script lacks, or leaves no scenes.
- **Each scene gets the right credit.** Each day it earns just what was shot of it and its parts, up
  to its length, unless it was completed on an earlier day. A revision takes back just the credit
  beyond the new length, and never gives any.
- **Parts count once.** Each row's pages count for one scene, and a part never completes its scene.
- **The totals add up.** "Shot so far" is the sum of the scenes' credit, and with "Remaining" it
  makes the script's total. It's also "Before today", less what was taken back, plus "Today", and it
  becomes the next day's "Before today". The script's old total, plus what revisions added, less
  what they cut, is its new total.
- **The report lists everything once.** Each of the day's scenes is in just the right one of the
  three lists, and their credit adds up to "Today". Each row of the revisions since the previous day
  has one entry. Each page total is beside its own label, as whole pages and zero to seven eighths,
  or as just the fraction if it's under a page.
- **Your edit is what's written.** The email is made from the report, or with `--edit` from the
  draft that you saved. Nothing is written if the editor failed or left no text, or if the draft's
  first paragraph names a recipient. An untouched draft is never taken for an edited one.
- **The email goes where you asked.** It's from the sender and to every producer that was read from
  production.txt, and it's written at most once, to the place that you gave.

## What's only tested
These have been tried on examples, and many of them on generated shoots, but aren't proved.

- Good files get a report, and a mistake in a later day's files doesn't stop an earlier report.
- The right paths are opened, and production.txt and the sheets are read correctly. That includes
  their separators, capitals, spaces and page counts, and noticing rows of sums and stray quotes
  other than ditto marks.
- The rest of the report is worded correctly, including its heading, the counts of scenes, the
  remarks and most of each entry. Whole reports are compared with a simple model.
- Each warning is printed when it should be, and each message names the right file and line.
- The editor starts, its line endings are tidied, a draft that isn't UTF-8 is noticed, and a refused
  draft is printed.
- The whole email reaches its file, and a separate mail reader decodes it to the same subject and
  text. The names and the subject are also checked on every run.
- `--out` is refused if it would overwrite one of the shoot's files, or add to notes/ or revisions/.

Sending the email from a mail program is untested.

## Changing the program
NOTES.md has the finer rules. The rule of credit is in src/credit.stet, the warnings are in
src/warnings.stet, and the tests of the whole command are in src/end_to_end/. To check a change, run
`stet prove --thorough` and `stet test --thorough --scripts`.
