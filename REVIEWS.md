# Reviews

## 2027-01-08, of c1c5361

I tried the built page in Chromium: renames and joins with Undo, Redo and a second tab, odd names,
extreme dates and scores, odd sheets, full storage, damaged saves, a phone's width and full logbooks.
On 14 random clubs full of ties, the standings in two tabs and the near champions agreed with a separate
model through some 300 steps of renaming, sitting out, undoing and redoing. A throwaway test put 32 odd
names through a download and back. I found no bug in renaming itself, or in the proved rules.

### Bugs, worst first

All three are small. The first two can be undone at once, and a rename mends the third.

1. **A no-break space after a heading makes an import ignore that column.** With the club of the ticket
   "Rename a performer everywhere at once", and Kick shown, import this, where `<NBSP>` is U+00A0:

       date,performer,score,event<NBSP>
       2020-01-25,Ann,11.9,Sprint

   - **Right:** Ann takes the Sprint record, as she does with a plain space there, or the sheet is
     refused. README.md says that an `event` column sends each row to that event.
   - **Seen:** 11.9 goes into Kick as centimeters, and Bo keeps Sprint. The form says "1 attempt found
     for Kick", but also shows "Ignore the event column" unticked. In a club with one event it gives no
     hint, and the rows of all events land in that one.
   - Likewise, the headings `Date`, `Name`, `Performer<NBSP>`, `Score` over `2020-01-25`, `Spring meet`,
     `Di`, `215` make "Spring meet" the champion, though a Performer column counts before a Name.

2. **An import that replaces the sample drops the chosen closing date, and doesn't say so.** On a first
   visit, set the closing date to 2020-01-31. Import `2020-01-01,Bo,200` and `2020-01-11,Cy,210`, with
   "Replace the sample" left ticked.
   - **Right:** Cy 20 days and Bo 10. Reigns stop at the chosen closing date (SPEC.md). For such a sheet
     "only the shown event's attempts go", and "the form says beforehand what will go" (README.md). The
     date is kept if the club was given a name first.
   - **Seen:** the form says only that Main's 277 attempts will go. The closing date goes back to today,
     and Cy has 2,554 days. The sample's name and unit go too, which looks meant.

3. **A Turkish name in capitals is a second performer.** In an empty club that closes on 2020-01-31,
   import `2020-01-01,Ayşe Yılmaz,200`, `2020-01-11,AYŞE YILMAZ,210` and `2020-01-19,Bo,220`.
   - **Right:** Ayşe Yılmaz 18 days and Bo 12. README.md says that names which differ only in case are
     one performer.
   - **Seen:** Bo leads with 12, ahead of Ayşe Yılmaz 10 and AYŞE YILMAZ 8.

### For the owner to decide

- **Should importing a sheet again, after a rename, double that performer's attempts?** Rename Bo to Zed,
  and import the club's running sheet, which still says Bo. His rows count as new. Renaming Bo to Zed
  once more leaves each of them twice, to be deleted by hand. It follows from the old name being
  forgotten, and the only hint is the form's count of new rows.
- **Should a correction in one tab sit somebody else out in another?** Sit Cy out in one tab. In a
  second, correct the name on his only attempt to Bo. The first tab now says "Without Bo", and leaves out
  all of Bo's attempts. Limits names this gap, but the ticket asks that correcting work as it did.
- **Are Weiss and Weiß one performer?** They are now: Weiß's imported attempt is credited to Weiss without
  a word, and a club can't have both. De Vries and DeVries are two, though README.md says that names
  which differ only in spacing are one.
- **Should a club with events but no attempts be replaced without a warning?** "Go back to the sample"
  doesn't ask, and "Start a new club" doesn't warn. Undo brings the events back until a reload.
- **Is the worst case too slow?** With 3,000 attempts by 3,000 successive champions, the page took 13 s
  to open and 8 s to rename someone, and its heap reached 1.4 GB. With 200 performers and scattered
  scores, each took under 2 s.

## 2027-01-08, second review, of 8e2cda3

I looked where the review above didn't, in the built page in Chromium: pointing, tapping and held keys at
widths from 320 to 1,434 px, Logbook's search, sorts and filter, right-to-left names, other locales and
time zones, files in other encodings and of nearly 3 MB, ditto marks, blocked storage, Back, 103 changes
undone, changes during a replay, and 3,000 equal scores. On 30 random clubs full of ties, with dates round
1970 and scores round zero, Rivals agreed with a separate model, and so did the standings and Stairs on
every terrace, each wound back to a random day. I found no bug in the proved rules. The code hasn't
changed since the review above, so its bugs are still open.

### Bugs, worst first

1. **On a phone or in a narrow window, pressing Correct deletes the attempt.** In an empty club that closes
   on 2020-01-31, import `2020-01-01,Bo,200`, `2020-01-11,Cy,210` and `2020-01-21,Di,205`. Make the window
   768 px wide or less, open Logbook, and click the middle of the pencil in Cy's row.
   - **Right:** "Correct an attempt" opens and nothing is saved, as at 769 px.
   - **Seen:** "Deleted Cy’s attempt.", and the saved club has two attempts. The bin is drawn over half of
     the pencil. With an emulated touch screen at 390 px the icons look apart, but a tap on the pencil
     2, 3 or 5 px right of its middle deletes too. "Put it back" and Undo are offered, but not after a
     reload.

2. **Two ditto marks can make an import drop a row without a word.** In an empty club that closes on
   2020-01-31, import:

       date,performer,score,place
       2020-01-01,Bo,200,Voss
       2020-01-11,Cy,210,"
       2020-1-21,Di,215,"

   - **Right:** the sheet is refused, as it is with `2020-01-21`. README.md says that an import takes
     every row or none.
   - **Seen:** "2 attempts found", and Import saves Bo and Cy. Di's record is lost, so Cy has 20 days and
     not 10. `21.01.2020` does the same. It takes both the dittos and a mistyped date, so it's rare.

3. **With Hebrew or Arabic names, the rival and the near champion change places.** Use the club of bug 1,
   with Bo, Cy and Di called `אבי` (Avi), `דנה` (Dana) and `משה` (Moshe).
   - **Right:** the sentence reads "Without Dana, Moshe would have reigned for 10 days instead of none."
   - **Seen:** on the screen Moshe's name follows "Without", and Dana's comes just before "would have
     reigned", which says the opposite. It's so beside the picture, on the card and in "The longest of
     all". The page's text is in the right order, so it shows only in a screenshot or in the names'
     positions.

4. **Pointing at a dot can name somebody else's attempt.** In the sample, at 1,434 by 900 px on 2027-01-08,
   point at the middle of Amir Haddad's dot at 280 cm on May 9, 2026, near the top right.
   - **Right:** the tip names that attempt. README.md says "Point at a dot or a stair to see whose it is."
   - **Seen:** "Sunniva Berg, 279 cm, Apr 23, 2026 · terrace 4", which is a separate dot just beneath.
     The middles of 15 of the sample's 277 dots give a neighbor, and 6 more give the stair on or above
     them. Also, a stair below the top terrace gives no tip, except at its dot.

### For the owner to decide

- **Should `1.500` be 1.5 in a sheet that has decimal commas?** Import `date;performer;score`,
  `2020-01-01;Bo;980,5` and `2020-01-11;Cy;1.500`. Cy's fifteen hundred is stored as 1.5 without a warning,
  and Bo keeps the record. Yet `1,500` is refused because it could mean either. So is `12,345` in such a
  sheet, by a message that says three decimals are allowed.
- **Should deleting someone's attempts end their sitting out?** Sit Cy out, and delete his only attempt.
  The page goes back to "As it happened". Enter his attempt again, and it says "A record for Cy!" but is
  "Without Cy" once more, so the record isn't drawn until he's brought back.
- **Should a sheet that's pasted twice into one import count twice?** It does, even with its heading
  repeated, since copies are counted. Each row is then in the logbook twice, and the only hint is the
  form's count.
