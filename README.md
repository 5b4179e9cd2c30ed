# The Staircase of Records

This web page draws a club's results as a mountain. It shows who held the record and for how long, and
it finds the people who would have been champions but for one rival. It opens on a made-up folk dance
club's hat kicks, but any dated scores will do.

The page and this file use a few words in their own way.

- An **attempt** is one performer's score on one date. The club's **logbook** has all of its attempts.
- A **record** is an attempt that strictly beats every earlier one, so a tie leaves the holder in
  place. Its holder is a **champion**, whose **reign** lasts until the next record. The page draws each
  attempt as a dot, and each reign as a stair.
- The **closing date** is the day on which the last reign stops. The **standings** add up each
  champion's reigns in whole days.
- A **terrace**, or layer, is one staircase of the mountain. The records are the top terrace. If you
  **peel** them off, the records of what's left are the second, and so on down.
- **Sitting someone out** leaves out all of their attempts, to show what would have happened without
  them. It changes nothing that's saved.
- A **near champion** is someone who lost more days to one rival than they really held the record for.
- An **event** is one kind of contest, such as a kick or a sprint. Each has its own mountain.

## Starting the page

The page is written in Stet, whose pages are experimental, and it has only been tried in Chromium. You
need `stet`, and Node 22.15 or later.

    stet run --watch    # serves the page at the address that it prints
    stet test           # runs the tests, some of them in Chromium
    stet prove          # proves the claims
    stet release        # writes the site to site/dist

## A first example

1. On a first visit, open **Your own scores** and choose **Import from a spreadsheet…**.
2. Paste these rows, leave **Replace the sample** ticked, and press **Import**.

       2020-01-01,Bo,200
       2020-01-11,Cy,210
       2020-01-21,Di,205

3. Press **Closing date: today**, enter January 31, 2020, and press **Set the date**.

The standings, headed **Days as champion**, now give Cy 20 days and Bo 10. Di's 205 beat Bo's score but
came after Cy's 210, so it's on the second terrace. Di is the one near champion:

> Without Cy, Di would have reigned for 10 days instead of none.

Press **Show me** to sit Cy out. Bo then has 20 days, and Di has 10.

## The rules and limits

[SPEC.md](SPEC.md) is the brief. This section has all the rules that it doesn't give.

### Reading the results

- On one day, better scores count as earlier, and only equal ones go by their order of entry. That
  holds on every terrace, whoever is sitting out.
- The standings put the longest total first. Of two that are level, the one who held a record first
  stands higher.
- Each near champion is listed once, with the rival who cost them most. The greatest loss is first.
- **Rivals** says who would have reigned longest without each champion, adding up all of their reigns.
  If two are level, it names the one who gains more from the rival's absence, and then the one who held
  a record first. If two gain equally, **Gains most** names the one who would have stood higher.
- **Stairs** lists the stairs of the terrace that's shown. **Logbook** lists the attempts, and puts a
  day's last entry first. **Record board** has each event's holder at the closing date.
- Colors are dealt within an event, and its first twelve real champions all have different ones.
- Where there's room, each champion is named on the picture before any other stair is labeled. A name
  that won't fit above its stair goes beneath it, and a run of stairs with one holder is named once.

### Exploring the mountain

- You can sit a champion out in the standings, or by clicking their stair.
- **Peel a layer** lifts off the top terrace, whoever holds it. Attempts on the lower terraces hang as
  mist, and **Raise the mountain** turns the rest of that into terraces.
- The play button replays history, and its slider goes to any day.
- The picture, the standings and Stairs follow the slider, the peeling and who's sitting out. The near
  champions, Rivals, Logbook and Record board always start from what really happened.
- Pointing at a dot or a stair shows a tip that says whose it is. Only the terrace that's shown has
  tips along its stairs. The pointer passes through a tip in the picture.
- Where dots overlap, the one with the nearest middle gets the tip. A dot wins over any stair but its
  own, and a click there sits nobody out.
- Deleting someone's attempts doesn't end their sitting out.

### Setting the closing date

- The closing date is today until you choose one, and it covers all events.
- It stays until you change it, or until the whole club is replaced by a download, a new club or the
  sample. No other import changes it.
- A record that's set on the closing date reigns for 0 days. A later attempt has a terrace and is in
  the logbook, but it isn't drawn or counted.

### Adding, correcting and deleting attempts

- **Add an attempt** adds one to the event that's shown, even if it repeats another. In Logbook, the
  pencil corrects an attempt and the bin deletes it.
- Scores are exact, with up to three decimals. A point is always a decimal point, so `1.500` is 1.5. A
  comma can be one too, but `1,500` is refused because it could mean either.
- An unlikely year, such as 0215, is taken.
- A correction keeps the attempt's order of entry, even if it moves the attempt to another event.
- Correcting a name to another spelling of itself respells all of that performer's attempts, as one
  step of Undo, and someone who's sitting out stays out. Correcting it to somebody else's name moves
  only that attempt, which takes their spelling.
- A club holds up to 3,000 attempts across all of its events. A full logbook can take two or three
  seconds to draw without a GPU, and its replay is jerky. Thousands of different champions, on
  different days, may be slow.

### Typing names

- Two names match if they differ only in case, in the kind or number of their spaces, or in marks that
  don't show. Matching names are one performer, who keeps one spelling in all events.
- Accents and punctuation count, so O'Brien and O’Brien are two performers. So are De Vries and DeVries,
  and Yılmaz and YILMAZ. Weiss and Weiß are one.
- A byte order mark (U+FEFF) doesn't show, but inside a name it's read as a space.
- In a sentence, a Hebrew or Arabic name stands where an English one would, and is spelled in its own
  direction. So does an event's name, the club's name or a unit. This doesn't change what's saved or
  downloaded.

### Renaming a performer

- **Rename a performer…**, in Your own scores, lists everyone in the club alphabetically, and counts
  the chosen one's attempts and events. The command is off if the club has no attempts.
- The new name is read as in Add an attempt. It goes on all the attempts that the performer has when
  you save, in every event and after the closing date, and on nobody else's. Each attempt keeps its
  event, date, score, order of entry and terrace.
- Renaming someone to somebody else's name joins the two, in the spelling that's already there. The
  form says so before you save, and Undo parts them again.
- A rename is one step of Undo, or none if the name is just as it was.
- The old name isn't remembered, so an import counts rows that have it as new.
- The shown event, the day and the peeled layers stay. Someone who's sitting out stays out, in every
  tab, and through Undo and Redo. Two who are joined sit out if either did, until Undo parts them.

### Setting up a club and its events

- Your own scores can start a new club, change the club's settings or go back to the sample. A club
  that has no attempts is replaced without a warning.
- A club's name is one line of 1 to 60 characters.
- A club has 1 to 50 events, which are listed alphabetically. A new club and the sample begin with one
  called Main, and so does a club that was saved before there were events.
- An event has a name, a unit of up to 12 characters, and a direction, which says whether the highest
  or the lowest score wins. Its name is one line of 1 to 40 characters. Events' names match as
  performers' do, and no two may match.
- **Edit events** adds, renames, changes or deletes an event, as one step of Undo. Deleting asks first,
  and takes the event's attempts too. The last event can't be deleted.
- You choose the event that's shown above the picture. The picture, the standings, the near champions,
  Rivals, Stairs and Logbook follow it, and so do the unit and the direction in **Club settings**.
- Switching events saves nothing. It brings everyone back, puts back the peeled layers and winds to the
  closing date.
- The page opens on the first event. It goes there if the shown one disappears, and stays there if Undo
  brings that back. It stays on an event that's renamed, and goes to one that you add.

### Downloading a backup

- **Download the logbook** gives a CSV file of the whole club. If you import it in place of any club,
  you get back the same events, settings, attempts and records.
- Each row has an attempt's `date`, `performer` and `score`. Then come `club name`, the event's
  `score unit` and `best score is` (highest or lowest), `closing date` (blank for today) and `event`.
  After the attempts, each empty event has a row with no date, performer or score.
- A download's names are read like any others. So if an early version of the page saved a no-break
  space in one, it comes back as a plain space, and a name that shows as blank has to be corrected.

### Importing a sheet

You can paste a sheet, or open a file of under 3 MB, which any download is.

- A row has a date like 2024-05-17, a performer and a score. Under headings, they can be in any order.
- Headings match as names do. A Performer column counts before a Name column. A sheet with two columns
  of dates, performers, scores or events is refused.
- An `event` column sends each row to that event, and without one the rows go to the shown event. A
  tick box ignores the column, and with it a download's rows for empty events.
- One bad row refuses the whole import, and the form gives its line. That includes a row with a bad or
  blank event, or with a 51st event. But the lines between two ditto marks can pass for one note, and be
  lost, if none of them has a valid date.
- Any sheet with the headings `club name`, `score unit`, `best score is` and `closing date` counts as a
  download. It's refused, by its line, if the club's name or closing date differs between rows, if a
  unit or a direction differs within an event, or if the club's forms wouldn't take a setting.

An import either adds to the club or replaces something, and the form says beforehand what will go.

| The sheet | If it's added | If it replaces |
|-|-|-|
| It's a download. | Nothing goes, and no setting changes. But if no event has attempts, it replaces. | The whole club goes. A download with no `event` column becomes Main. |
| It's another sheet that names events. | Nothing goes, except a club's only event, if that's empty and the sheet names only others. | Every attempt goes. Just the sheet's events are left, and those that existed keep their settings. |
| It's any other sheet. | Nothing goes. | Only the shown event's attempts go. |

- When a sheet other than a download replaces the untouched sample, the club becomes My club, and loses
  its unit unless the sheet names events. The sample is untouched while nothing but its closing date
  has been changed. Any other club keeps its name.
- The form lists each new event. Its unit and direction come from a download. Otherwise you set them
  there, and they start from the shown event's.
- An import that adds skips the rows that are already there, by event, date, performer and score. Only
  the new rows need room, and Import is off if no row or event is new.
- Copies are counted. If the sheet has three of a row and the logbook has one, the first is skipped and
  two are added. So a sheet that's pasted twice into one import counts twice.
- An import is one step of Undo, and afterward the page shows its first row's event.

### Saving, Undo and other tabs

- One club is saved, in the browser only. A browser that's killed may lose its last minute of changes.
- Undo goes back up to 100 changes. It lasts until a reload, or until another tab changes the club.
- A form that would replace attempts or events stops and says so if the club has changed since the form
  opened. Deleting an event stops if its attempts have changed meanwhile.
- If another tab deletes a form's event, the form says so and saves nothing. The rename form does the
  same if another tab has left nobody of the old name, or has brought in someone of the new name whom
  the form hadn't mentioned.
- Another tab sees only the saved club, where correcting just the name on someone's only attempt looks
  like a rename. So if they're sitting out in that other tab, they stay out under the new name.
- If the saved club can't be read, the page warns and shows the sample. You can download its exact text
  beside the warning, and from Your own scores for as long as the browser keeps it. If that has happened
  more than once, the menu offers each text, with the latest last.
- A tab that's still running the page from before there were events can't read a club that has them,
  and warns so until it's reloaded.

## What's proved

`stet prove` proves these for every logbook. The proofs cover calls that return, so they don't rule out
a panic or a long wait. Overflow and indexes are checked at run time where they aren't proved.

- **Records.** The records are just the attempts that strictly beat everything earlier, in either
  direction, and a tie lands beneath the holder. The one that stands at the closing date is a real one
  that nobody has beaten by then, and its days run to that date. There's none only if no attempt had
  been made.
- **Terraces.** Every attempt is on exactly one, once. Each has just the records of what's left when
  those above it have gone. None is empty, and none has two attempts from one day.
- **Reigns.** Each stair lasts for whole days until the next, and together they add up to the days from
  the first record to the closing date.
- **Standings.** They list each holder once and nobody else, with the sum of their reigns, in the order
  given above.
- **Sitting out.** It removes all of that performer's attempts, and keeps each other attempt once. If
  they were never champion, it changes no record.
- **Rivals.** The longest reign without one rival is one that someone would have had, and nobody's is
  longer with any one champion left out. Gains most names whoever gains most, and says "Nobody" only if
  nobody gains. Both settle ties as described above.
- **Near champions.** All of them are listed as described above, and nobody else is.
- **Events.** Their number stays within its limits, and every attempt is in exactly one. The attempts
  that are picked out for an event are all of its own, each once, and no others. Adding, changing or
  deleting an event leaves the others and their attempts alone, and a deleted event's attempts go with
  it. The logbook refuses only a name that's taken, one event too many, an event that has gone, or
  deleting the last one.
- **Attempts.** Adding stores them all if there's room and their events are there, and otherwise stores
  none. Adding and correcting store what was given, with the spellings and the order of entry described
  above. Deleting removes that attempt. None of the three changes anything else.
- **Renaming.** A rename changes just the name on just that performer's attempts, and misses none. Each
  stays on the terrace that it has when nobody is sitting out. The logbook refuses only a performer who
  has no attempts.
- **Names.** Once a saved club has been read, names that match have one spelling, and giving them that
  spelling changes nothing else. Adding, correcting and renaming keep it so. No two events' names match
  then either, and changes to events and imports keep it so.
- **Repeated rows.** Of the rows that an import hands to the logbook, it adds just those that aren't
  there yet. If they fit, the logbook then has as many copies of each as it or the sheet had, whichever
  is more, so a second import of them adds nothing.
- **Imports.** An import loses no attempt unless it's asked to replace. One that adds to a club with
  attempts keeps every event, and one that replaces the shown event's attempts keeps all the others.
  Unless a download replaces the whole club, the closing date stays, and so do the club's name and the
  settings of each event that's left. When the untouched sample is replaced, only the part about the
  closing date is proved.
- **Old clubs.** A club from before there were events keeps its name, its closing date and each
  attempt, and its one event has its unit and direction.

The compiler also checks that the page saves only through three functions, for a change, an Undo and a
Redo. Each time that a saved club is read, the page checks that its ids count up, that it's within the
limits on attempts and events, that its events' names differ, and that each attempt has one of them.

## What's only tested

The proofs begin once text has been parsed, and end with the rules' answers. The rest is only tested.

- **Reading and writing.** Tests cover typed names, dates and scores, an old club's saved text, headings
  and CSV, and that a download restores its club. They also cover which names match, and every rule
  about a performer or an event's name relies on that.
- **Imports.** Tests check that all of a sheet's rows reach the logbook, each for the right event. They
  cover which kind of import a sheet makes, when it's refused, which club is the untouched sample, what
  new events are set to, which copies are skipped, and the order of the rest.
- **Using the rules.** Tests check that the page gives the rules the right club, event, attempts,
  direction, terrace, day and people, and knows which day today is. They check that an event shows just
  what a club with only that event would, and where the order of entry matters.
- **Forms.** Tests cover their refusals, the rename form's list, counts and warnings, and that someone
  who's renamed stays sitting out.
- **Saving.** Tests cover Undo's history, two tabs at once, full storage and unreadable clubs, and check
  that exploring saves nothing.
- **What the page shows.** Tests compare its figures, tables and SVG paths, and the example above, with
  answers that were worked out by hand. In Chromium, they check which dot the pointer means, and that
  Correct and Delete are apart and on the screen at 14 widths from 320 px, by mouse and by touch. They
  look for the marks round right-to-left names, but don't see where the letters are drawn.

Peeling, reigns and near champions are also compared with slow, plain models, on generated histories
full of ties. So is the page itself, as a generated visitor sits people out, peels and winds back.
Imports are compared with a plain model too.

## Finding your way in the code

The code is in site/src/. A file's tests and styles are beside it, as .tests and .css. Start at
app.stet, which lays out the page.

The rules are in rules/, and have no state or views. Their claims are written with them, and
rules/proofs/ has the lemmas. Each spec function and slow model is kept apart from the code that it
checks, however alike they look, so that one slip can't change both.

| To learn about | Read these files in rules/ |
|-|-|
| Records, terraces and reigns | attempt, peel, reigns, records and standings |
| Rivals and near champions | rivals |
| The club and its logbook | club, with its parts events, performers and before_events |
| Typed names and scores | names and scores |
| Sheets and downloads | sheet_reading and sheet_writing |
| What an import does | importing, and sample for the made-up club |
| Undo, and sitting out through a rename | undo_history and absence |
| Putting any name in a sentence | right_to_left |

The page is built on those in layers, and none imports one that comes after it here.

1. calendar.stet has today's date, and bench.stet has who's sitting out.
2. store.stet saves the club, with Undo and Redo, and tells the bench of each rename. edits.stet has
   each change that a visitor can make, and unreadable.stet rescues a club that can't be read.
3. shown.stet, replay.stet and explore.stet have the event, the day and the terrace that are on show.
4. The other files are the views, the forms and their wording. scene/ is the picture, where dots.stet
   places the dots, scene.stet draws them and pointing.stet finds the one under the pointer.

The tests share their clubs in rules/examples.tests, and their steps on the page in helpers.tests.

The page uses Stet's look, data table, undo, dialogs, toasts, tabs, menus, tooltips, combobox, uploads
and icons. It leaves out extra/zoomable, since the picture has to stay lined up with the ribbons and
the day slider beneath it. It leaves out widgets/shortcuts, since there are few commands and each has a
button. Events are chosen with a plain select, since 50 would be too many for tabs. An import's new
events are a list of fields, and not a data table. The performer to rename is chosen with a plain
select, and not the combobox, since it lists everyone and a phone has its own picker for it.
