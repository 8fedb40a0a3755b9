# Notes

## Open questions
None.

## Rules that must always hold
1. No scene is credited with more than its revised length, or with more than was shot of it.
2. A scene that was marked complete on one day earns nothing on a later day, however it's revised.
3. The pages shot so far and the pages remaining add up to the script's revised total.
4. No page is counted twice or lost: before today, less what revisions took back, plus today, makes
   the shoot so far, however often the report is run. "Before today" is the previous day's total.
5. Every page count reads as whole pages and eighths, never with eight eighths, and as only the
   fraction when it's under one page.
6. Each of the day's scenes is listed once, and the credit on their lines adds up to the day's
   total.
7. A part's pages count once, for one scene, and a part never completes its scene.
8. A revision never changes the report of a day before its date. It never gives credit, whether for
   pages shot earlier or for credit that was taken back.
9. No report leaves out a day whose iCloud placeholder is in notes/, unless `--date` asks for an
   earlier day. Nor does one leave out a revision up to its date that has one.
10. No report is made from a sheet that has a ditto mark or a row with "total" in its scene, or from
    a revision with a `complete` column.
11. The email says what the assistant director saved in the editor. There's no email if the edit was
    abandoned, or if the draft's first paragraph has a `To:`, `Cc:` or `Bcc:` line.

## Other rules
These are the ones that neither SPEC.md nor README.md gives.

### The folder
- A day's number counts the files in notes/ up to its date, and the clock plays no part. A file with
  only headings is a day on which nothing was shot.
- A file in notes/ or revisions/ that isn't named like 2027-01-04.csv is refused, whichever day is
  asked for, apart from hidden files and those that begin with `~$` or end with `~`.
- A mistake in the notes or a revision stops the reports from its date on. Later files aren't read.
- Something named revisions that can't be listed, such as a plain file or a broken link, stops the
  report.
- An iCloud placeholder is named exactly like .2027-01-04.csv.icloud, and is ignored beside its
  file. If several days need downloading, the message gives the earliest.

### The sheets
- Cells may be separated by commas, semicolons, tabs or bars. Columns may be in any order, and
  unknown ones are ignored. A row that ends with CR alone is a mistake, though in production.txt and
  in a draft, CR LF and CR end a line as LF does.
- Scene numbers ignore case and the spaces around them, and are otherwise exact, so 07 isn't 7.
- A fraction has to be in eighths, from 0/8 to 7/8. `complete` is yes, no, y or n, in either case.
- The breakdown needs at least one scene, and can't list one twice. A length may be 0.
- A row is refused if it takes a sum past 2^63 - 1 eighths: the script's total, a scene's pages in a
  day, or a report's "plus" or "less".
- A stray quote is a mistake, and the first one is named. It's a ditto mark if it opens a cell and
  only plain spaces follow, up to that sheet's own separator, a CR, an LF or the file's end. One
  among the headings can hide the separator, and then gets the message for any stray quote. A cell
  of several lines looks like rows if, split at the separator, it has a page count, and in the notes
  also a yes or no. In a revision, "omit" or "omitted" counts as a page count.

### Scenes and parts
- Several notes on one scene and its parts in a day are listed as one, where the first of them is,
  with their pages added up and their remarks in the order of the rows. The scene is complete if any
  note on its plain number says so. A later day's "no" doesn't reopen it.
- A part is a scene's number, "pt" in any case and perhaps the digits 0 to 9, with or without a
  space before either. So beside a breakdown's own 4pt, "4 pt" and 4pt2 are parts of 4, and 4ptpt is
  a part of 4pt. The digits mean nothing, and a part that said "yes" still earns on a later day. A
  part of a scene that was completed on an earlier day is a pickup of that scene.
- An added scene leaves the script's total alone, and is a pickup once it has been completed. If a
  later revision adds it, it's then a completed scene with no credit, so to credit it, date the
  revision no later than the day it was shot. A 5pt that was an added scene stays one if a later
  revision adds 5, and its "yes" neither completes 5 nor makes pickups of its later parts.

### Revisions
- A revision may have no rows, but needs its headings. It can't list a scene twice, or omit one that
  the script doesn't have. It has to leave a scene, which is judged after its last row.
- An omitted scene loses its description. If it was completed, it still is when it's added again.
- Every row has an entry in the report, even if its length is unchanged, with the row's description
  or else the one that the scene had.

### The report and its warnings
- A count of whole pages reads "2 0/8", and a count of zero reads "0/8".
- The counts of completed scenes leave out added scenes and omitted ones.
- The warnings come in this order: gaps between dates, earliest first, then added scenes, parts that
  say "yes", remarks, and last an unchanged draft. A run that exits with 2 gives none.
- A gap is warned of in every later report, and a file with no rows counts as dated.
- A part's "yes" gets one warning for its scene, even for a pickup.
- The warning about remarks comes once. Text in a column with no heading counts, and a cell of only
  spaces doesn't. Even an empty `remarks` column silences it.

### The draft and the email
- `--out` replaces its file, even one that has an earlier edit, and may be a pipe. It's refused for
  one of the inputs or a place in notes/ or revisions/, even through a link, and even if there's no
  revisions/ yet. With `--edit`, it can't be standard output, where the editor draws.
- A draft counts as unchanged if only its line endings, a byte-order mark, the subject's spacing or
  the empty line after it differ. Removing the subject is an edit.
- If the draft's `Subject:` line is removed or blank, the usual one is used. An edited one is tidied
  as a sheet's cells are: runs of spaces become one, and control characters become U+FFFD.
- A draft with a `To:`, `Cc:` or `Bcc:` line in its first paragraph is refused with `--preview` too.
  A line of only spaces is blank. One that's indented, or has a space before its colon, is text.
- The sign of a draft that isn't UTF-8 is a NUL or a replacement character (U+FFFD), even a pasted
  one, so the editor is shown "?" for any U+FFFD in the report. Such a draft is refused, and printed
  without its accents.
- If the editor fails after saving, the message says where the changes are. If the email can't be
  saved after an edit, the draft is printed on standard error, as a refused one is.
