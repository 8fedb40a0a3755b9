# Notes

## Open questions
None.

## Rules that must always hold
1. No scene is credited with more than its revised length, or with more than was shot of it.
2. A scene that was marked complete on one day earns nothing on a later day, however it's revised.
3. The pages shot so far and the pages remaining add up to the script's revised total.
4. No page is counted twice or lost: before today, less what revisions took back, plus today, makes
   the shoot so far, however often the report is run. "Before today" is the previous day's total.
5. Every page count reads as whole pages and eighths, never with eight eighths, and as only the
   fraction when it's under one page.
6. The email says what the assistant director saved in the editor, and there's no email if the edit
   was abandoned.
7. Each of the day's scenes is listed once, and the credit on their lines adds up to the day's total.
8. No row with "total" in its scene is ever counted as a scene.
9. No report is made that leaves out a day whose iCloud placeholder is in notes/, unless `--date`
   asks for an earlier day. Nor does one leave out a revision up to its date that has one.
10. A revision never changes the report of a day before its date.
11. No revision gives credit, whether for pages shot earlier or for credit that was taken back.
12. A part's pages count once, for one scene, and never take it beyond its length.
13. A part never completes its scene.
14. A shoot whose notes have no parts gets the same reports as it did before there were parts.
15. No report is made from a sheet that has a ditto mark, or from a revision with a `complete`
    column.
16. No email is written from a draft whose first paragraph has a `To:`, `Cc:` or `Bcc:` line.

## Other rules
- Completing a scene credits only the pages noted as shot. A scene that's completed 3/8 short leaves
  those 3/8 in the pages remaining, and the report says so.
- Added scenes and pickups are worked out from the notes, and earn nothing. A pickup was completed
  on an earlier day. An added scene is any other that the script doesn't have that day, unless it's
  a part, and it leaves the script's total alone.
- The email is written and never sent.
- A count of whole pages reads "2 0/8", and a count of zero reads "0/8".
- With no `--date`, the report is for the latest day that has notes, whatever the clock says.
- A day's number counts the files in notes/ up to its date. A file with only headings is a day on
  which nothing was shot.
- A gap of more than 180 days is warned of at every report from then on, earliest first and before
  any other warning. A file with no rows counts as dated. A run that exits with 2 gives no warning.
- A file in notes/ or revisions/ that isn't named like 2027-01-04.csv is refused, whichever day is
  asked for, apart from hidden files and those that begin with `~$` or end with `~`.
- An iCloud placeholder is named exactly like .2027-01-04.csv.icloud. It's ignored beside that day's
  file, as other hidden files are. If several days need downloading, the message gives the earliest.
- A mistake in the notes or the revision of that day or an earlier one stops the report. Later ones
  aren't read.
- Several notes on one scene and its parts in a day are listed as one, where the first of them is,
  with their remarks in the order of the rows. Their pages add up, and a row that takes them past
  2^63 - 1 eighths is refused. The scene is complete if any note on its plain number says so. A
  later day's "no" doesn't reopen it.
- In the notes, a part is a scene's number, "pt" in any case and perhaps the digits 0 to 9, with or
  without a space before either. The script of that day has to have the scene, and not the whole
  name. So beside a breakdown's own 4pt, "4 pt" and 4pt2 are parts of 4, and 4ptpt is a part of 4pt.
- A 5pt that was an added scene on its day stays one, and earns nothing, if a later revision adds 5.
  Its "yes" doesn't complete 5, or make later parts of 5 into pickups.
- A part's digits mean nothing. One that said "yes" still earns if it's noted on a later day.
- A part of a scene that was completed on an earlier day is a pickup of that scene.
- A part's "yes" on the report's day gets one warning for its scene, even for a pickup, unless that
  day's notes also say "yes" for the plain number. These come after the added scenes' warnings.
- The warning about remarks comes once, after those about scenes. Text in a column with no heading
  counts, and a cell of only spaces doesn't. Even an empty `remarks` column silences it.
- Scene numbers ignore case and the spaces around them, and are otherwise exact, so 07 isn't 7.
  Each of the day's added scenes gets a warning, in case it's a slip.
- Each day is credited against the breakdown with the revisions up to that day. Editing the
  breakdown itself, or an earlier revision, still changes earlier totals.
- A scene that's cut to less than its credit loses the excess, and an omitted one loses all of it,
  and its description. A completed scene stays completed, even if it's omitted and added again.
- A scene that was completed as an added scene, and that a revision then adds, is a completed scene
  with no credit. To credit it, date the revision no later than the day it was shot.
- A report covers the revisions since the previous day with notes. Every row has an entry, even if
  its length is unchanged, with the row's description or else the one that the scene had.
- A revision may have no rows, but needs its headings. It can't list a scene twice, or omit one that
  the script doesn't have. It has to leave a scene, which is judged after its last row.
- A revision's row is refused if it takes the script's total, or a report's "plus" or "less", past
  2^63 - 1 eighths, as the breakdown's is.
- Something named revisions that can't be listed, such as a plain file or a broken link, stops the
  report.
- The breakdown needs at least one scene, and can't list one twice. A length may be 0.
- A fraction has to be in eighths, from 0/8 to 7/8. `complete` is yes, no, y or n, in either case.
- Sheets may be separated by commas, semicolons, tabs or bars. Columns may be in any order, and
  unknown ones are ignored, apart from a revision's `complete`. A stray quote, or a row that ends
  with CR alone, is a mistake.
- Only plain spaces may follow a ditto mark, and only that sheet's own separator counts. A CR or the
  file's end ends its line too. The first mark is named, unless a stray quote comes before it.
  One among the headings can hide the separator, and is then refused as a stray quote.
- A quoted cell may have several lines, but is refused if it looks like rows between two stray
  quotes: split at the separator, it has a page count, and in the notes also a yes or no. In a
  revision, "omit" or "omitted" counts as a page count.
- The counts of completed scenes leave out added scenes and omitted ones.
- `--out` replaces its file, even one that has an earlier edit.
- `--out` may be a pipe. It's refused for one of the inputs or a place in notes/ or revisions/, even
  through a link, and even if there's no revisions/ yet.
- `--edit` needs an `--out` that isn't standard output, where the editor draws.
- A draft counts as unchanged, and gets the warning, if only its line endings, a byte-order mark,
  the subject's spacing or the empty line after it differ. Removing the subject is an edit.
- If the draft's `Subject:` line is removed or blank, the usual one is used.
- A draft with a `To:`, `Cc:` or `Bcc:` line in its first paragraph is refused with `--preview` too.
  A line of only spaces is blank. One that's indented, or has a space before its colon, is text.
- If the editor fails after saving, the message says where the changes are. If the email can't be
  saved after an edit, the draft is printed on standard error.
- An edit that isn't saved as UTF-8 is refused, and printed on standard error without its accents.
  The sign of one is a NUL or a replacement character (U+FFFD), even a pasted one, so the editor is
  shown "?" for any U+FFFD in the report.
- In an edit and in production.txt, CR LF and CR end a line as LF does.
- An edited subject is tidied as a sheet's cells are: runs of spaces become one, and control
  characters become U+FFFD.
