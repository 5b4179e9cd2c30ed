# Reviews

## 2027-01-08, of c1c5361

I tried the built page in Chromium: renames and joins with Undo, Redo and a second tab, odd names,
extreme dates and scores, odd sheets, full storage, damaged saves, a phone's width and full logbooks.
On 14 random clubs full of ties, the standings in two tabs and the near champions agreed with a separate
model through some 300 steps of renaming, sitting out, undoing and redoing. A throwaway test put 32 odd
names through a download and back. I found no bug in renaming itself, or in the proved rules.

### Bugs, worst first

All three are small. The first two can be undone at once, and a rename mends the third.

1. **A no-break space after a heading makes an import ignore that column.** With the club of the ticket
   "Rename a performer everywhere at once", and Kick shown, import this, where `<NBSP>` is U+00A0:

       date,performer,score,event<NBSP>
       2020-01-25,Ann,11.9,Sprint

   - **Right:** Ann takes the Sprint record, as she does with a plain space there, or the sheet is
     refused. README.md says that an `event` column sends each row to that event.
   - **Seen:** 11.9 goes into Kick as centimeters, and Bo keeps Sprint. The form says "1 attempt found
     for Kick", but also shows "Ignore the event column" unticked. In a club with one event it gives no
     hint, and the rows of all events land in that one.
   - Likewise, the headings `Date`, `Name`, `Performer<NBSP>`, `Score` over `2020-01-25`, `Spring meet`,
     `Di`, `215` make "Spring meet" the champion, though a Performer column counts before a Name.

2. **An import that replaces the sample drops the chosen closing date, and doesn't say so.** On a first
   visit, set the closing date to 2020-01-31. Import `2020-01-01,Bo,200` and `2020-01-11,Cy,210`, with
   "Replace the sample" left ticked.
   - **Right:** Cy 20 days and Bo 10. Reigns stop at the chosen closing date (SPEC.md). For such a sheet
     "only the shown event's attempts go", and "the form says beforehand what will go" (README.md). The
     date is kept if the club was given a name first.
   - **Seen:** the form says only that Main's 277 attempts will go. The closing date goes back to today,
     and Cy has 2,554 days. The sample's name and unit go too, which looks meant.

3. **A Turkish name in capitals is a second performer.** In an empty club that closes on 2020-01-31,
   import `2020-01-01,Ayşe Yılmaz,200`, `2020-01-11,AYŞE YILMAZ,210` and `2020-01-19,Bo,220`.
   - **Right:** Ayşe Yılmaz 18 days and Bo 12. README.md says that names which differ only in case are
     one performer.
   - **Seen:** Bo leads with 12, ahead of Ayşe Yılmaz 10 and AYŞE YILMAZ 8.

### For the owner to decide

- **Should importing a sheet again, after a rename, double that performer's attempts?** Rename Bo to Zed,
  and import the club's running sheet, which still says Bo. His rows count as new. Renaming Bo to Zed
  once more leaves each of them twice, to be deleted by hand. It follows from the old name being
  forgotten, and the only hint is the form's count of new rows.
- **Should a correction in one tab sit somebody else out in another?** Sit Cy out in one tab. In a
  second, correct the name on his only attempt to Bo. The first tab now says "Without Bo", and leaves out
  all of Bo's attempts. Limits names this gap, but the ticket asks that correcting work as it did.
- **Are Weiss and Weiß one performer?** They are now: Weiß's imported attempt is credited to Weiss without
  a word, and a club can't have both. De Vries and DeVries are two, though README.md says that names
  which differ only in spacing are one.
- **Should a club with events but no attempts be replaced without a warning?** "Go back to the sample"
  doesn't ask, and "Start a new club" doesn't warn. Undo brings the events back until a reload.
- **Is the worst case too slow?** With 3,000 attempts by 3,000 successive champions, the page took 13 s
  to open and 8 s to rename someone, and its heap reached 1.4 GB. With 200 performers and scattered
  scores, each took under 2 s.
