# Reviews

## 2027-01-07, of c0ca807
One bug, which takes an unusual sheet to meet. None was found in parts, revisions, the email or the
edit.

### Bug: two ditto marks on one row give a scene the wrong length, with no warning
breakdown.csv is typed by hand, with ditto marks for scene 4's set and time:

    scene,set,time,eighths,cast
    3,TRUCK,DAY,12,1
    4,",",29,2

notes/2027-01-04.csv is:

    scene,pages,complete
    4,1 2/8,no

**The right answer** to `dpr shoot --preview` is to refuse line 3 of the breakdown. NOTES.md says
that a stray quote is a mistake, and that other columns are ignored. With the set and time written
out, the report has "Today: 1 2/8" and "Script total: 5 1/8".

**The program** exits with 0, prints nothing on standard error, and gives scene 4 a length of 2/8,
which is its cast number. The report has "Today: 2/8", "Script total: 1 6/8" and "Shot 1 2/8,
credited 2/8. Not complete, at 2/8 of 2/8." The same row in a revision cuts the scene from 3 5/8 to
2/8, and takes back its credit beyond that.

The row is valid CSV, but it isn't among the limits that README.md gives for the check on ditto
marks. With only one ditto mark, or without the `cast` column, the sheet is refused.

### For the owner to decide
Each of these was seen. None breaks a stated rule, but each could hurt a user.

Wrong figures, with no warning:
- **A scene that's omitted and then restored never earns again, if it was complete.** Its credit is
  taken back, a reshoot is a pickup, and every later report calls its pages "not shot in completed
  scenes". The same goes for a scene that's completed as an added scene before a revision adds it.
- **A row of sums under another name,** such as `All,5 7/8` in the breakdown, doubles the script.
- **Ditto marks can swallow a row that has a mistake of its own.** `3,1,no,"` followed by `4,1,,"`
  credits nothing to scene 4, whose row becomes a remark on scene 3.
- **Beside a breakdown's own 4pt, "4 pt" is credited to scene 4.** Only a "yes" gets a warning.
- **A folder named Revisions is passed over,** on a disk that tells it from revisions.
- **A day's notes that are copied to the next date, and left unchanged,** earn again in open scenes.

Lost words, with no warning:
- **Running again with the same `--out`** replaces an edited email with the plain report.
- **Remarks under another heading,** such as `notes`, are left out. So is the end of an unquoted
  `Rain, then wind`, if the sheet has an unfilled column after `remarks`.
- **A `Cc:` or `Bcc:` line that's typed under the draft's subject** goes into the email's text. The
  producers see the address, and it gets no copy.

Warned of, or refused:
- **"4 pt" with a no-break space** is an added scene, and earns nothing. The warning names "4 PT",
  which looks just like a part. "4 pt." and "4pt.2" are added scenes too. As with any mistyped
  number, only that day's report warns, and later totals stay short.
- **A day's notes or a revision that's a link out of its folder** stops the report with "access is
  denied", even if it leads elsewhere in the shoot. A paragraph about package.stet comes first.
  Links for the shoot, for notes/ itself and for breakdown.csv work.

### What was tried
- 11,223 reports on 2,000 random shoots, against a separate model written from the ticket and
  NOTES.md. They mixed parts, scenes with names like 4pt, revisions, omissions and pickups. The
  totals, the three lists, the order of remarks and the warnings all agreed.
- 1,673 reports on shoots with no parts, against the program as it was before parts. All were the
  same, byte for byte.
- Sheets that were empty, cut short, doubled, or had a byte-order mark, semicolons, CRs or stray
  quotes. Also counts of 2^63 - 1, the years 0000 and 9999, and one shoot inside another.
- `--out` as an input, a link, a hard link, a folder and a full disk, and eight runs saving to one
  file at once. No input was changed.
- Editors that were killed, deleted their file, moved or wrapped the subject, or changed the notes
  meanwhile. An email with odd names, accents and lone dots was decoded by another mail reader.
- 100,000 scenes with 2,000 days and 2,000 revisions, sheets of 16,384 columns, and a remark of
  500,000 lines. Each run took a second or less.
