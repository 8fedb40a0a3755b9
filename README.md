# dpr: the daily progress report

Turns a film shoot's scene notes into the daily progress report, and writes it as an email to the
producers. The report totals the pages for the day, the shoot so far and what remains, and lists the
day's scenes, added scenes and pickups, and any revisions to the script.

    stet build -o tmp/dpr

    tmp/dpr example --preview                     # read the latest day's report
    tmp/dpr example --date 2027-01-04             # print an earlier day's email
    tmp/dpr example --edit --out tmp/report.eml   # edit the draft, and save the email

It doesn't send anything. Open the .eml file in your mail program, or pass it to `sendmail -t -i`.
Without `-i`, sendmail ends the message at a line that has only a dot.

`--edit` opens the subject and the text in the editor that VISUAL or EDITOR names. To give up,
delete the text, or quit with an error, as with vim's `:cq`. Save it as UTF-8. An editor with
a window of its own has to wait until you close it, as with `EDITOR='code --wait'`. Closing the
editor without a change approves the draft, and the email is written. An editor that doesn't wait
looks just the same, so the command then warns on standard error that the draft is unchanged.

Recipients go in production.txt, and they all see each other's addresses. A draft is refused if a
line of its first paragraph, which is normally just the subject, begins with `To:`, `Cc:` or `Bcc:`,
in any case. It's then printed on standard error, so that no typing is lost. Such a line further
down is ordinary text: everyone reads it, and its address gets no copy.

It exits with 1 if the edit was given up, refused or failed, 2 for a mistake in the files or the
options, and 3 if the email couldn't be saved. If it prints to a pipe that's been closed, it exits
with 141.

## A shoot's folder
Copy example/ to start. The files are UTF-8, and the command never changes them.

**production.txt** has a `To:` line for each producer.

    Title: The Long Way Home
    From: Sam Okafor <sam@example.com>
    To: Priya Raman <priya@example.com>

**breakdown.csv** has a row for each scene in the script. The description is optional.

    scene,eighths,description
    1,19,INT. KITCHEN - DAY

**notes/2027-01-04.csv** is one day's notes, and the remarks are optional. Keep every day's file,
since the totals are worked out from them each time. To correct a day, change its file.

    scene,pages,complete,remarks
    1,2 3/8,yes
    2,3/8,no,Rain after lunch

Only a column headed `remarks` goes into the report. If the notes of the report's day have none, and
there's text in a column other than the scene, its pages and `complete`, the command warns on
standard error.

When only part of a scene is shot, note it as `4pt`, `4 PT`, `4pt2` or `4 pt 2`. Its pages are
credited to scene 4, up to the scene's length, and are listed in that scene's entry. A "yes" on a
part leaves the scene open, so to complete it, note plain `4` with "yes". If only a part says "yes"
on the report's day, the command warns on standard error. A name is a part only if the script has
the scene that day, and has no scene with the whole name. So a breakdown's own 4pt is a scene like
any other, and 9pt is an added scene if there's no 9.

If iCloud has taken a day's file off the disk, and left `.2027-01-04.csv.icloud` in its place, the
command stops and tells you to download it, unless `--date` asks for an earlier day. A day whose
file was simply deleted looks like a day off, and its pages drop out of the totals.

**revisions/2027-01-05.csv** changes the script from the start of that date, which needn't be a
shooting day. The folder is optional. Once shooting has begun, add a revision and leave the
breakdown alone, since editing it would change the days that were already reported.

    scene,pages,description
    1,omit
    4,3 0/8
    2A,5/8,INT. HALL - DAY

A row gives a scene's new length, and adds the scene if the script lacks it. `omit` or `omitted`
removes it. An empty description keeps the scene's own. A scene that's cut to less than its credit
loses the excess, and an omitted one loses all of it, which the report shows as *taken back*. Adding
or lengthening a scene credits nothing that was shot earlier, and a completed scene stays completed.
Each report lists the revisions since the previous day with notes, and doesn't read later ones. One
up to its date that's only in iCloud stops it, as a day's notes do. So does one with a `complete`
heading, since it looks like a day's notes that were saved in the wrong folder.

Check the date in each file's name, since last year's puts it before the whole shoot. Wherever more
than 180 days pass with no notes and no revision, up to the report's date, the command warns on
standard error. A long break can be real, so it still writes the report. Other wrong dates go
unnoticed. A revision that's dated on or before a day already reported changes "Before today" in the
next report, without being listed there.

Any sheet may have a `pages` column (`2 3/8`, `3/8` or `2`) or an `eighths` column (`19`). Use
eighths if your spreadsheet turns 3/8 into a date.

Leave sums out of all the sheets. A row whose scene has "total" in it, in any case, is refused as a
mistake, but a sum under another name, such as "All", is still read as a scene.

Don't use ditto marks. A quote that opens a cell, with nothing but spaces between it and the next
separator or the end of the line, is refused as one in any sheet. This also refuses an honest cell
that begins with a separator or a line break, such as `", then wind"`, so begin it another way.

Two other stray quotes, as in `"Cut` and `7"`, make one cell of all that's between them, so a cell
of several lines is refused if it looks like rows. That check has limits. It refuses some honest
cells, such as a list of cast numbers in the breakdown, which you can put on one line. And it can
miss quotes that are on one row or in different columns, or a row that has a mistake of its own.

A *pickup* is a scene that was completed on an earlier day, and an *added scene* is one that isn't
in the script as it stands that day, and isn't a part. Neither earns credit. Marking a scene
complete doesn't credit pages that weren't noted as shot.

## What's proved
These hold whenever a report is made. That good files do get a report is only tested.

The proofs start from the folders' listings, and from each sheet's rows once they've been read.
Reading the rows is only tested, so a length or a scene that's misread would give wrong totals that
still add up.

**The days.** The report has one day for each file in notes/ that's named for a date up to its own,
in order of date, and no others. Its date is the one in `--date`, or else the latest. If one of
those files can't be read, there's no report. No day that has an iCloud placeholder is left out,
unless `--date` asks for an earlier day. The script starts as the breakdown.

**The revisions.** In the same way, the report is worked out from each file in revisions/ that's
named for a date up to its own, and from no later one. Each applies after the notes of earlier dates
and before those of its own. None up to that date that has an iCloud placeholder is left out. No
revision is accepted that omits a scene the script doesn't have, or that leaves it with no scenes.
Nor is one with the heading "complete". That it's found in any case is only tested.

**Rows of totals.** Every scene in the script, the revisions and the notes has passed the check for
the word "total". That the check finds the word in any case, and that such a row stops the report,
is only tested.

**Ditto marks.** No sheet that a report is made from has one, going by the separator that it's read
with. Choosing that separator, and the line that the message names, are only tested.

**The parts,** on the report's day and on earlier ones:
- A name is a part just when it's a scene's number, "PT" and perhaps digits, with or without a space
  before either, and that day's script has the scene and not the whole name. That "pt" works in any
  case, and that extra spaces are ignored, is only tested.
- Each row's pages count once, for its scene. A part has no entry of its own.
- A scene is completed only by a "yes" under its own number, and never by a part.
- On a day with no parts, a scene's pages and its "yes" come only from the rows that name it.
- A scene is picked for the warning, once, just when a part says "yes" that day and its own number
  doesn't. Printing the warning is only tested.

**The credit,** for any breakdown, revisions and days of notes:
- Each day, a scene earns exactly what was shot of it and its parts, up to its length that day,
  unless it was completed on an earlier day. A revision takes back exactly the credit beyond the new
  length, which is all of it for an omitted scene.
- So a scene never has more than its revised length or than was shot, no revision gives credit, and
  a completed scene earns no more. One that no revision names has exactly what was shot of it
  through the day it was first completed, up to its length.
- The pages so far are the sum of the scenes' credit. With the pages remaining they make the revised
  total. Before today, less what was taken back, plus today, adds up to them. Those sums can't
  overflow.
- One day's "Shot so far" becomes the next day's "Before today", and its "Script total" becomes the
  next "Script was". A revision changes neither.
- The script's old total, plus what the revisions added, less what they cut, is its new total. The
  pages taken back are the sum of what each revised scene lost.
- The pages left in completed scenes are what those scenes lack of their lengths, and are never more
  than the pages remaining.

**The report's text.**
- Each of the day's scenes has one entry, in the right one of the three lists, and no other scene
  has one.
- The credit on the lines of today's scenes adds up to the day's total.
- Each row of the revisions since the previous day has one entry, in order, and no other row has
  one. With no such rows, there's no section for them.
- Each page total is printed beside its own label.
- A count is worded as its whole pages and zero to seven eighths, or under a page as the fraction.
  That's proved of the totals, and of the pages shot and credited under "Today's scenes". That the
  other counts are worded the same way is only tested.

**The edit and the email.**
- The editor is given the report, with "?" for any replacement character (U+FFFD). The draft is all
  that you saved: a `Subject:` line at the top gives its subject, and the rest, less one empty line,
  is its text. Tidying the line endings and the subject's spaces is only tested.
- An edit is refused if it has a replacement character, which is the sign of text that isn't UTF-8.
  So is one with a line in its first paragraph that begins with `To:`, `Cc:` or `Bcc:`, in any case.
  Otherwise it's refused only for a NUL, or if no text is left.
- The output is exactly the email that the mail library made from the draft, or with `--preview` the
  draft's text. Without `--edit`, the draft is the report. That all of the output reaches its file
  is only tested.
- It's written at most once, where you asked, and only after `--out` has been checked against the
  shoot's own files. With `--edit`, it's written only if the editor ended well and left some text.
- If the editor ends well and leaves its file as it was, nothing is written without the warning that
  the draft is unchanged. That warning is never given without `--edit`.
- The email is from the sender and to all of the producers that were read from production.txt.

## What's only tested
- Forming the files' paths, reading a sheet's rows, page counts and "omit", noticing other stray
  quotes, and reading production.txt.
- The rest of the wording: the subject and heading, the counts of completed scenes, descriptions,
  remarks, a scene's status and credit so far, and the lines of added scenes, pickups and revisions.
  Whole reports are compared with a simple model on generated shoots, with and without revisions and
  parts.
- That a shoot with no parts gets the same reports as before, word for word.
- That a later revision, even one with a mistake, doesn't stop an earlier day's report.
- Starting the editor, tidying what it saved, and that a save in Latin-1 or UTF-16 is noticed.
- Printing a draft that was refused.
- Finding the gaps of more than 180 days, and noticing remarks under another heading. Both are tried
  on generated shoots.
- Printing the warnings and the messages, such as the one that says which day to download.
- Telling a real edit from a draft that was only saved again.
- That the email decodes to the draft, and reaches its file whole. A separate mail reader decodes
  edited emails, with accents, very long lines, lone dots and generated text, and all of the subject
  and text is compared with what the editor saved.
- Telling whether `--out` is one of the inputs, is in notes/ or revisions/, or is standard output.

The mail library checks the names and the subject on every run, and the command would stop if one
weren't valid. Sending the email from a mail program is untested.
