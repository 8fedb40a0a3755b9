# Reviews

## 2027-01-07, of fc118ff
A second look at the same code, where the review of c0ca807 didn't look. One more bug, again with
ditto marks, and again on an unusual sheet. That review's bug is still there, since no code changed.

### Bug: ditto marks in different columns of two rows lose the second row, with no warning
breakdown.csv is:

    scene,eighths
    3,12
    4,29
    4A,8

notes/2027-01-04.csv is typed by hand, with ditto marks for scene 4's remark and 4A's set. Nobody
has filled in the last two columns:

    scene,set,pages,complete,remarks,takes,sound
    3,TRUCK,1,no,Rain
    4,PORCH,1,no,"
    4A,",1,yes

**The right answer** to `dpr shoot --preview` is to refuse the notes. NOTES.md says that a stray
quote is a mistake, and that no page is lost. With the two words written out, the report has
"Today: 3 0/8" and "Completed today: 1".

**The program** exits with 0, prints nothing on standard error, and has "Today: 2 0/8" and
"Completed today: 0". Scene 4A has no entry, and scene 4 gets the remark "4A,". Later totals stay a
page short, and 4A earns again on a later day, though it was marked complete. A scene 5 in 4A's
place is lost too.

The other sheets lose a row in the same way:
- In a breakdown headed `scene,set,eighths,description,cast`, the rows `4,PORCH,29,"` and `4A,",8`
  leave 4A out of the script and its total.
- In a revision headed `scene,set,pages,description,cast`, the rows `4,PORCH,2,"` and `4A,",omit`
  leave 4A in the script.

README.md says that the check can miss a row that has a mistake of its own, but 4A's scene, pages
and "yes" are all good. The notes are refused with only one of the marks, with both under `set`, or
without the two unfilled columns.

### For the owner to decide
Each of these was seen. None breaks a stated rule, but each could hurt a user.

Wrong figures, with no warning:
- **A revision that's dated for a day already reported is never listed to the producers,** as when
  a rewrite arrives after that evening's email. Monday's report says "Shot so far: 3 0/8". Add a
  revision with Monday's date that cuts the scene to a page, and Tuesday's says "Before today:
  1 0/8", with a smaller script, no revisions and nothing taken back.
- **Last year's date in a file's name,** an easy slip in January, puts it before the whole shoot.
  With notes/2026-01-06.csv for 2027-01-06, the report is for 5 January again, as day 3, and has the
  6th's pages in "Before today". A revision with that slip applies from day 1.
- **A day's notes that are saved in revisions/** are read as a revision, despite their `complete`
  column. The next report cuts each scene to the pages shot that day, and lists the cuts.
- **A comma for the space in a length,** as in `3,1,4/8` under `scene,pages,description`, makes a
  scene of one page that's described as "4/8".

Lost or changed words:
- **If the terminal is closed during an edit, or the command is killed,** the saved draft stays in
  the temporary folder, but nothing says so. The next `--edit` starts from the plain report.
- **A direction mark in a remark,** which Hebrew or Arabic text may have, goes to the producers as
  a replacement character (U+FFFD), with no warning.

Refused, or costly:
- **Some files that are hidden on other systems stop the report,** if they're in notes/: Windows's
  desktop.ini, and the Icon file of a Mac's folder. So does Emacs's `#2027-01-04.csv#`.
- **A breakdown of 1,000 scenes with 16,384 named, empty columns** takes 1.4 GB, and 2 seconds.

### What was tried
- vim and ed on a real terminal, with Ctrl-C, Ctrl-Z, shell commands, `:cq`, a hangup and a kill,
  and with `--out` as a pipe that nobody reads. No saved edit was lost. Also odd values of TMPDIR.
- 3,000 emails with generated titles and names, half of them edited, decoded by another mail reader.
  They had quotes, text like `=?utf-8?q?x?=`, words of 1,000 letters and control characters. The
  addresses, names, subjects and edited text all came back. Also 19 ways to write a `To:` line.
- A ditto mark on each of two rows, in every pair of optional columns, in three layouts.
- The shoot and `--out` spelled with `.`, `..`, links, spaces and bytes that aren't UTF-8, and an
  input given as a descriptor. Closed and full output streams, and time zones on both sides of UTC.
- A million blank rows, 200,000 added scenes, 50,000 producers and a remark of 15 MB on one line.
  Each took under a second.

## 2027-01-07, of c0ca807
One bug, which takes an unusual sheet to meet. None was found in parts, revisions, the email or the
edit.

### Bug: two ditto marks on one row give a scene the wrong length, with no warning
breakdown.csv is typed by hand, with ditto marks for scene 4's set and time:

    scene,set,time,eighths,cast
    3,TRUCK,DAY,12,1
    4,",",29,2

notes/2027-01-04.csv is:

    scene,pages,complete
    4,1 2/8,no

**The right answer** to `dpr shoot --preview` is to refuse line 3 of the breakdown. NOTES.md says
that a stray quote is a mistake, and that other columns are ignored. With the set and time written
out, the report has "Today: 1 2/8" and "Script total: 5 1/8".

**The program** exits with 0, prints nothing on standard error, and gives scene 4 a length of 2/8,
which is its cast number. The report has "Today: 2/8", "Script total: 1 6/8" and "Shot 1 2/8,
credited 2/8. Not complete, at 2/8 of 2/8." The same row in a revision cuts the scene from 3 5/8 to
2/8, and takes back its credit beyond that.

The row is valid CSV, but it isn't among the limits that README.md gives for the check on ditto
marks. With only one ditto mark, or without the `cast` column, the sheet is refused.

### For the owner to decide
Each of these was seen. None breaks a stated rule, but each could hurt a user.

Wrong figures, with no warning:
- **A scene that's omitted and then restored never earns again, if it was complete.** Its credit is
  taken back, a reshoot is a pickup, and every later report calls its pages "not shot in completed
  scenes". The same goes for a scene that's completed as an added scene before a revision adds it.
- **A row of sums under another name,** such as `All,5 7/8` in the breakdown, doubles the script.
- **Ditto marks can swallow a row that has a mistake of its own.** `3,1,no,"` followed by `4,1,,"`
  credits nothing to scene 4, whose row becomes a remark on scene 3.
- **Beside a breakdown's own 4pt, "4 pt" is credited to scene 4.** Only a "yes" gets a warning.
- **A folder named Revisions is passed over,** on a disk that tells it from revisions.
- **A day's notes that are copied to the next date, and left unchanged,** earn again in open scenes.

Lost words, with no warning:
- **Running again with the same `--out`** replaces an edited email with the plain report.
- **Remarks under another heading,** such as `notes`, are left out. So is the end of an unquoted
  `Rain, then wind`, if the sheet has an unfilled column after `remarks`.
- **A `Cc:` or `Bcc:` line that's typed under the draft's subject** goes into the email's text. The
  producers see the address, and it gets no copy.

Warned of, or refused:
- **"4 pt" with a no-break space** is an added scene, and earns nothing. The warning names "4 PT",
  which looks just like a part. "4 pt." and "4pt.2" are added scenes too. As with any mistyped
  number, only that day's report warns, and later totals stay short.
- **A day's notes or a revision that's a link out of its folder** stops the report with "access is
  denied", even if it leads elsewhere in the shoot. A paragraph about package.stet comes first.
  Links for the shoot, for notes/ itself and for breakdown.csv work.

### What was tried
- 11,223 reports on 2,000 random shoots, against a separate model written from the ticket and
  NOTES.md. They mixed parts, scenes with names like 4pt, revisions, omissions and pickups. The
  totals, the three lists, the order of remarks and the warnings all agreed.
- 1,673 reports on shoots with no parts, against the program as it was before parts. All were the
  same, byte for byte.
- Sheets that were empty, cut short, doubled, or had a byte-order mark, semicolons, CRs or stray
  quotes. Also counts of 2^63 - 1, the years 0000 and 9999, and one shoot inside another.
- `--out` as an input, a link, a hard link, a folder and a full disk, and eight runs saving to one
  file at once. No input was changed.
- Editors that were killed, deleted their file, moved or wrapped the subject, or changed the notes
  meanwhile. An email with odd names, accents and lone dots was decoded by another mail reader.
- 100,000 scenes with 2,000 days and 2,000 revisions, sheets of 16,384 columns, and a remark of
  500,000 lines. Each run took a second or less.
