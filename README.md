# dpr: the daily progress report

Turns a film shoot's scene notes into the daily progress report, and writes it as an email to the
producers. The report totals the pages for the day, the shoot so far and what remains, and lists the
day's scenes, added scenes and pickups.

    stet build -o tmp/dpr

    tmp/dpr example --preview                     # read the latest day's report
    tmp/dpr example --date 2027-01-04             # print an earlier day's email
    tmp/dpr example --edit --out tmp/report.eml   # edit the draft, and save the email

It doesn't send anything. Open the .eml file in your mail program, or pass it to `sendmail -t -i`.
Without `-i`, sendmail ends the message at a line that has only a dot.

`--edit` opens the subject and the text in the editor that VISUAL or EDITOR names. To give up,
delete the text, or quit with an error, as with vim's `:cq`.

It exits with 1 if the edit was given up or failed, 2 for a mistake in the files or the options, and
3 if the email couldn't be saved.

## A shoot's folder
Copy example/ to start. The files are UTF-8, and the command never changes them.

**production.txt** has a `To:` line for each producer.

    Title: The Long Way Home
    From: Sam Okafor <sam@example.com>
    To: Priya Raman <priya@example.com>

**breakdown.csv** has a row for each scene in the script. The description is optional.

    scene,eighths,description
    1,19,INT. KITCHEN - DAY

**notes/2027-01-04.csv** is one day's notes, and the remarks are optional. Keep every day's file,
since the totals are worked out from them each time. To correct a day, change its file.

    scene,pages,complete,remarks
    1,2 3/8,yes
    2,3/8,no,Rain after lunch

Either sheet may have a `pages` column (`2 3/8`, `3/8` or `2`) or an `eighths` column (`19`). Use
eighths if your spreadsheet turns 3/8 into a date.

A *pickup* is a scene that was completed on an earlier day, and an *added scene* is one that isn't
in the breakdown. Neither earns credit. Marking a scene complete doesn't credit pages that weren't
noted as shot.

## What's proved
For any breakdown and any days of notes, once they've been read:
- A scene is credited with exactly what was shot of it through the day it was first completed, up to
  its length. So it never gets more than its length or than was shot, and earns nothing afterward.
- The pages so far are the sum of the scenes' credit. With the pages remaining they make the script's
  total, and the earlier days and today add up to them. Those sums can't overflow.
- A count is worded as its whole pages and zero to seven eighths, or under a page as the fraction.
- With `--edit`, nothing is written to `--out` unless the editor ended well.

## What's only tested
Reading the files, choosing the days, sorting scenes into the three lists, putting each number in
its place in the report, and carrying the report and your edits into the email. Whole reports are
compared with a simple model on generated shoots. Sending the email from a mail program is untested.
