# dpr: the daily progress report

Turns a film shoot's scene notes into the daily progress report, and writes it as an email to the
producers. The report totals the pages for the day, the shoot so far and what remains, and lists the
day's scenes, added scenes and pickups.

    stet build -o tmp/dpr

    tmp/dpr example --preview                     # read the latest day's report
    tmp/dpr example --date 2027-01-04             # print an earlier day's email
    tmp/dpr example --edit --out tmp/report.eml   # edit the draft, and save the email

It doesn't send anything. Open the .eml file in your mail program, or pass it to `sendmail -t -i`.
Without `-i`, sendmail ends the message at a line that has only a dot.

`--edit` opens the subject and the text in the editor that VISUAL or EDITOR names. To give up,
delete the text, or quit with an error, as with vim's `:cq`. Save it as UTF-8. An editor with
a window of its own has to wait until you close it, as with `EDITOR='code --wait'`. Closing the
editor without a change approves the draft, and the email is written. An editor that doesn't wait
looks just the same, so the command then warns on standard error that the draft is unchanged.

It exits with 1 if the edit was given up or failed, 2 for a mistake in the files or the options, and
3 if the email couldn't be saved. If it prints to a pipe that's been closed, it exits with 141.

## A shoot's folder
Copy example/ to start. The files are UTF-8, and the command never changes them.

**production.txt** has a `To:` line for each producer.

    Title: The Long Way Home
    From: Sam Okafor <sam@example.com>
    To: Priya Raman <priya@example.com>

**breakdown.csv** has a row for each scene in the script. The description is optional.

    scene,eighths,description
    1,19,INT. KITCHEN - DAY

**notes/2027-01-04.csv** is one day's notes, and the remarks are optional. Keep every day's file,
since the totals are worked out from them each time. To correct a day, change its file.

    scene,pages,complete,remarks
    1,2 3/8,yes
    2,3/8,no,Rain after lunch

If iCloud has taken a day's file off the disk, and left `.2027-01-04.csv.icloud` in its place, the
command stops and tells you to download it, unless `--date` asks for an earlier day. A day whose
file was simply deleted looks like a day off, and its pages drop out of the totals.

Either sheet may have a `pages` column (`2 3/8`, `3/8` or `2`) or an `eighths` column (`19`). Use
eighths if your spreadsheet turns 3/8 into a date.

Leave sums out of both sheets. A row whose scene has "total" in it, in any case, is refused as a
mistake, but a sum under another name, such as "All", is still read as a scene.

Two stray quotes, such as ditto marks, make one cell of the rows between them, so a cell of several
lines is refused if it looks like rows. That check has limits. It refuses some honest cells, such as
a list of cast numbers in the breakdown, which you can put on one line. And it can miss a swallowed
row that has a mistake of its own.

A *pickup* is a scene that was completed on an earlier day, and an *added scene* is one that isn't
in the breakdown. Neither earns credit. Marking a scene complete doesn't credit pages that weren't
noted as shot.

## What's proved
These hold whenever a report is made. That good files do get a report is only tested.

**The days.** The report has one day for each file in notes/ that's named for a date up to its own,
in order of date, and no others. Its date is the one in `--date`, or else the latest. If one of
those files can't be read, there's no report. No day that has an iCloud placeholder is left out,
unless `--date` asks for an earlier day. The proof starts from the folder's listing and from what
the sheet reader makes of each file. The script is what it makes of the breakdown.

**The scenes.** Neither the script nor any day has a scene that the check for "total" would refuse.
That the check finds the word in any case, and that its row stops the report, is only tested.

**The credit,** for any breakdown and any days of notes:
- A scene is credited with exactly what was shot of it through the day it was first completed, up to
  its length. So it never gets more than its length or than was shot, and earns nothing afterward.
- The pages so far are the sum of the scenes' credit. With the pages remaining they make the script's
  total, and the earlier days and today add up to them. Those sums can't overflow.
- The pages left in completed scenes are what those scenes lack of their lengths, and are never more
  than the pages remaining.

**The report's text.**
- Each of the day's scenes has one entry, in the right one of the three lists, and no other scene
  has one.
- The credit on the lines of today's scenes adds up to the day's total.
- Each page total is printed beside its own label.
- A count is worded as its whole pages and zero to seven eighths, or under a page as the fraction.

**The edit and the email.**
- The editor is given the report, with "?" for any replacement character. The draft's text is all
  that it saved, apart from a `Subject:` line at the top, which gives the subject, and an empty line
  after that. The proof takes as given how line endings and the subject's spaces are tidied.
- No draft is made from a save that came back with a replacement character, which is how bytes that
  aren't UTF-8 come back. A save is only turned down for that, for a NUL, or if no text is left.
- What's handed over to be saved or printed is exactly the email that the mail library made from
  that draft, or with `--preview` the draft's text. Without `--edit`, the draft is the report.
- That happens at most once, to the place that you asked for, and only if the check for an input
  has passed that place. With `--edit`, it doesn't happen unless the editor ended well and left some
  text.
- If the editor ends well and leaves its file as it was, nothing is written without the warning. The
  warning is never given without `--edit`.
- The email is from the sender and to all of the producers that were read from production.txt.

## What's only tested
- Forming the files' paths, reading a sheet's rows and page counts, noticing stray quotes, and
  reading production.txt.
- The rest of the wording: the subject and heading, the counts of completed scenes, descriptions,
  remarks, a scene's status and credit so far, and the lines of added scenes and pickups. Whole
  reports are compared with a simple model on generated shoots.
- Starting the editor, tidying what it saved, and that a save in Latin-1 or UTF-16 is noticed.
- Printing the warnings and the messages, such as the one that says which day to download.
- Telling a real edit from a draft that was only saved again.
- That the email decodes to the draft, and reaches its file whole. A separate mail reader decodes
  edited emails, with accents, very long lines, lone dots and generated text, and all of the subject
  and text is compared with what the editor saved.
- Telling whether `--out` is one of the inputs, or standard output.

The mail library checks the names and the subject on every run, and the command would stop if one
weren't valid. Sending the email from a mail program is untested.
