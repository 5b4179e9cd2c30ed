# The Staircase of Records

A web page that raises a club's records out of a mist of attempts, and finds the near champions who
were hidden by one great result. It opens on a made-up folk dance club's hat kicks, but any dated
scores will do. It's written in Stet, whose pages are experimental, and has only been tried in Chromium.

    stet run --watch    # serves the page, and needs Node 22.15 or later
    stet test           # runs the tests, some of them in Chromium
    stet prove          # proves the claims
    stet release        # writes the site to site/dist

## Using it

- **Sit a champion out,** in the standings or by clicking their stair, to see the staircase beneath.
- **Peel a layer** lifts off all the records at once. **Raise the mountain** turns the rest of the
  mist into terraces.
- **Point at a dot,** or at a stair of the terrace that's shown, to see whose it is. Where dots overlap,
  the nearest middle wins. A dot wins over any stair but its own, and a click there sits nobody out.
- **The play button** replays history, and its slider goes to any day.
- **The near champions** and **Rivals** say who would have reigned without whom.
- **Event,** above the picture, goes to another event's mountain. **Record board** has them all.
- **Add an attempt,** or use **Your own scores** to start a club, import rows of date, performer and
  score, or download them as CSV. In **Logbook,** the pencil corrects an attempt and the bin deletes it.
- **Rename a performer…,** in **Your own scores,** changes a name on all of their attempts at once.

One club is saved, in the browser only. Undo goes back up to 100 changes, and lasts until a reload, or
until another tab changes the club. A form that would replace attempts or events stops and says so if
the club has changed since the form opened.

If the saved club can't be read, the page warns and shows the sample. Its exact text can be downloaded
beside the warning, and from **Your own scores** for as long as the browser keeps it. If that has
happened more than once, the menu offers each text, with the latest last.

## Events

- **A club has 1 to 50 events,** listed alphabetically. Each has a name, a unit, and highest or lowest
  wins. A name is one line of 1 to 40 characters. Names match as performers' do, and no two may match.
- The club's name, its closing date, its performers' spellings and its limit of 3,000 attempts cover
  all events. A new club, the sample and a club saved before there were events begin with Main.
- **Choose the event above the picture.** The picture, the standings, the near champions, the record
  books, **Add an attempt** and the unit and direction in **Club settings** follow it.
- Switching saves nothing. It brings everyone back, puts back peeled layers and winds to the closing
  date. The page opens on the first event, goes there if the shown one disappears, and stays there if
  Undo brings that back. It stays on an event that's renamed, and goes to one that you add.
- **Edit events** adds, renames, changes and deletes them, each as one step of Undo. Deleting asks
  first, and stops if the event's attempts change meanwhile. The last event can't be deleted.
- Correcting an attempt can move it to another event, where it keeps its order of entry.
- If another tab deletes a form's event, the form says so and saves nothing.
- **Record board** has each event's real holder at the closing date, whoever is sitting out.

## Renaming a performer

- **A rename reaches all of that performer's attempts,** in every event and after the closing date, and
  nobody else's. Each keeps its event, date, score, order of entry and terrace.
- **A rename to somebody else's name joins the two.** The form says so before saving, the spelling
  that's already there is kept, and Undo parts them again.
- The form lists everyone in the club alphabetically, and counts the chosen one's attempts and events.
  The new name is read as in **Add an attempt**. With no attempts in the club, the command is off.
- It's one step of Undo, or none if the name is just as it was. The old name isn't remembered.
- The shown event, the day and the peeled layers stay. Someone who's sitting out stays out, in every
  tab, and through Undo and Redo. Two who are joined sit out if either did, until Undo parts them.
- It renames the attempts that are there when it's saved. If another tab has left nobody of the old
  name, or has brought in someone of the new name that the form hadn't mentioned, the form says so and
  saves nothing.

## Downloads and imports

- **A download is a whole backup.** Beside its attempt, each row has `club name`, its event's
  `score unit` and `best score is` (highest or lowest), `closing date` (blank for today) and `event`.
  After the attempts, each empty event has a row with no date, performer or score. Imported in place
  of any club, a download gives back the same events, settings, attempts and records.
- **Any sheet with those first four headings counts as a download.** It's refused, by its line, if the
  club's name or closing date differs between rows, if a unit or direction differs within an event, or
  if the club's forms wouldn't take a setting. A club's name is one line of 1 to 60 characters, and a
  unit has up to 12.
- **Headings match as names do,** whatever their case, their kind of spaces or their marks that don't
  show. So none of those changes where a row goes.
- **An `event` column sends each row to that event.** A bad or blank name, or a 51st event, refuses the
  import by its line. Without the column, rows go to the shown event. A tick box ignores the column,
  and with it a download's rows for empty events.
- The form lists each new event. Its unit and direction come from a download. Otherwise they're set
  there, and start from the shown event's.
- **An import that adds skips the rows that are already there,** by event, date, performer and score.
  Copies are counted, so if the sheet has three and the logbook one, the first is skipped and two are
  added. Only new rows need room, and if no row or event is new, Import is off. **Add an attempt**
  takes repeats.
- **The closing date stays through every import,** except a download that replaces the whole club.
  Replacing the untouched sample makes it My club, and clears its unit unless the sheet names events.
- The form says beforehand what will go. An import is one step of Undo, and then shows its first
  row's event.

| The sheet | If it's added | If it replaces |
|-|-|-|
| A download | Nothing goes, and no setting changes. But if no event has attempts, it replaces. | The whole club goes. One with no `event` column becomes Main. |
| Another that names events | Nothing goes, except a club's only event, if that's empty and the sheet names only others. | Every attempt goes. Just the sheet's events are left, and those that existed keep their settings. |
| Any other | Nothing goes. | Only the shown event's attempts go. |

## Where the brief was silent

- On one day, better scores count as earlier, and only equal ones go by their order of entry. That
  holds on every terrace, whoever sits out. A record that's set on the closing date reigns for 0 days.
  Logbook lists a day's attempts with the last entered first.
- "Reigned longest" adds up all of a performer's reigns. If two are level, the one who gains more
  from the rival's absence is named, and then the one who held a record first.
- If two gain equally, "Gains most" names the one who would have stood higher in the standings.
- Sitting out removes all of one performer's attempts. Peeling removes one layer, whoever holds it.
- A near champion lost more days to one rival than they really held the record for.
- The closing date is today until one is chosen. That stays until it's changed, or the whole club is
  replaced by a download, a new club or the sample. A later attempt has a layer and is in the logbook,
  but isn't drawn or counted.
- The picture, the standings and Stairs follow the day slider, the peeling and who's sitting out. The
  near champions, Rivals and Logbook always start from what really happened.
- A club can have the lowest score win. Scores are exact, with up to three decimals.
- Names that differ only in case, in the kind or number of their spaces, or in marks that don't show are
  one performer, within the limits below. Accents and punctuation count, so O'Brien and O’Brien are two.
- In a sentence, a Hebrew or Arabic name stands where an English one would, and is spelled in its own
  direction. So does an event's or the club's name, or a unit. What's saved and downloaded is unchanged.
- Correcting a name to another spelling of itself respells all of that performer's attempts, as one
  step of Undo, and someone who's sitting out stays out. Correcting it to somebody else's moves only
  that attempt, and takes their spelling.
- Where there's room, each champion is named on the picture before any other stair is labeled. A name
  that won't fit above its stair goes beneath it, and a run of stairs with one holder is named once.
- Colors are dealt within an event, and its first twelve real champions all differ.
- One bad row refuses a whole import, but see the limit on ditto marks. Its dates are written like
  2024-05-17. A Performer column counts before a Name, and a sheet with two columns of dates, performers,
  scores or events is refused.

## Limits

- A point is always a decimal point, so `1.500` is 1.5.
- Lines between two ditto marks can pass for one note, and be lost, if none has a valid date.
- Weiss and Weiß are one performer. De Vries and DeVries are two, and so are Yılmaz and YILMAZ.
- A byte order mark (U+FEFF) inside a name is read as a space.
- An unlikely year such as 0215 is taken.
- A sheet that's pasted twice into one import counts twice.
- Deleting someone's attempts doesn't end their sitting out.
- A club with no attempts is replaced without a warning.
- Only the terrace that's shown has tips along its stairs.
- A logbook holds up to 3,000 attempts. A full one took two or three seconds to draw without a GPU,
  and its replay is jerky.
- A file to import has to be under 3 MB, which any download is.
- A tab that's still running the page from before there were events can't read a club that has them,
  and warns so until it's reloaded.
- Another tab sees only the saved club, where correcting just the name on someone's only attempt looks
  like a rename. So if they're sitting out in that other tab, they stay out under the new name.
- Thousands of different champions, on different days, may be slow.
- A download's names are read like any others. So if an early version of the page saved a no-break
  space in one, it comes back as a plain space, and a name that shows as blank has to be corrected.
- A killed browser may lose its last minute of changes.

## The rules, and what's proved

The rules are in site/src/rules/. These are proved for every logbook.

- **A record strictly beats everything earlier,** and every attempt that does so is a record. To beat
  a score is to be higher, or lower if the club has chosen that. A tie lands beneath the holder.
- **Every attempt is in exactly one layer,** and is there once. Each layer has just the records of
  what's left once those above it have gone, and none is empty.
- **No layer has two attempts from one day.**
- **Reigns are whole days, and stop at the closing date.** Each stair lasts until the next one, and
  together they add up to the days from the first record to the closing date.
- **The standings** list each holder once and nobody else, with the sum of their reigns. The longest
  is first, and of two that are level, the one who held a record first.
- **Sitting out** removes all of that performer's attempts, and keeps each other attempt once. If
  they were never champion, it changes no record.
- **The longest reign without one rival** is one that someone would have had, and nobody's is longer
  with any one champion left out. Level reigns are decided as described above.
- **"Gains most"** names whoever gains most from that rival's absence, and of two who gain as much, the
  one who'd stand higher. It says "Nobody" only if nobody gains.
- **The near champions** are all those who lost more days to one rival than they held, and nobody
  else. Each comes once, with the rival who cost them most, and the greatest loss is first.
- **Every attempt is in exactly one event,** and a club has 1 to 50. The attempts that are picked out
  for an event are all of its own, each once, and no others.
- **Adding, changing or deleting an event** leaves the other events and their attempts alone. A deleted
  event's attempts go with it. The logbook refuses only a name that's taken, a 51st event, an event that
  has gone, or deleting the last one.
- **No two events' names match** once a saved club has been read, and those changes and imports keep
  it so.
- **The record that stands** at the closing date is a real one, nobody has beaten it by then, and its
  days run to that date. There's none only if no attempt had been made.
- **Adding attempts** stores them all if there's room and their events are there, and otherwise none.
  Each has the event, date, score and name that were given, but a known performer keeps their spelling.
- **Correcting an attempt** stores it in the same way, and keeps its order of entry. A new spelling of
  its own performer's name goes on all of their attempts. **Deleting** removes that attempt. Adding,
  correcting and deleting change nothing else.
- **A rename misses none of that performer's attempts, and changes nobody else's.** Each of theirs gets
  the new name. If that's already somebody else's, their spelling is used. The logbook refuses only a
  performer who has no attempts. Every attempt keeps its event, date, score and order of entry, and the
  terrace that it has when nobody is sitting out.
- **Of the rows that an import hands to the logbook, it adds just those that aren't there yet.** If they
  fit, the logbook then has as many copies of each as it or the sheet had, whichever is more, so a second
  import of them adds nothing. But once someone is renamed, rows with their old name count as new.
- **An import loses no attempt unless it's asked to replace.** One that replaces the shown event's
  attempts keeps all the others. In a club that has attempts, one that adds also keeps every event. In a
  club that has none, it can replace events, as the table above says.
- **An import keeps the club's name and closing date, and the settings of each event that stays,** unless
  a download replaces the whole club. In replacing the sample, the page may first reset the name and the
  unit, so of these only the closing date is proved to stay.
- **A club from before there were events** keeps its name, its closing date and each attempt, and has
  one event, Main, with its unit and direction. That its saved text is read that way is only tested.
- **Names that match have one spelling** once a saved club has been read, and adding, correcting or
  renaming keeps it so. Giving them that spelling changes nothing else.

The compiler also checks that the page saves only through three functions, for a change, an undo and
a redo. That those keep the right history is only tested.

Each time a saved club is read, it's checked for ids that count up, for at most 3,000 attempts, for 1
to 50 events with names of their own, and that each attempt has one of them.

### Where the proofs stop

They cover calls that return, so they don't rule out a panic or a long wait. Overflow and indexes are
checked at run time where they aren't proved. The proofs begin once the text has been parsed, and end
with the rules' answers, so these are only tested.

- Reading a typed name, date or score, matching headings, and reading and writing CSV.
- Deciding which names match. Every rule about a performer, or about an event's name, relies on that.
- That an import hands all of a sheet's rows to the logbook, each for the right event.
- Which kind of import a sheet makes, when it's refused, what its new events are set to, which copies
  are skipped, and the order of the rest.
- That the page gives the rules the right club, event, attempts, goal, layer and day, and the right
  people to rename or sit out, and that it knows which day today is.
- The forms' own refusals, as of a blank name, or after a change in another tab.
- That an event shows just what a club with only that event would.
- That the order of entry changes no terrace, standing or rival, except between equal scores on one day.
- The rename form's list, counts and warnings, and that someone who's renamed stays sitting out.
- That a download restores its club, and that an unreadable club stays on offer.
- Saving, undo, two tabs at once, full storage, and that exploring the mountain saves nothing.
- All that the page draws and says. Page tests read back its figures, tables and SVG paths, and
  compare them with answers that were worked out by hand.
- Which dot the pointer means, and that Correct and Delete are apart and on the screen, at 14 widths
  from 320 px. These are tested in Chromium, the buttons with a mouse and a touch screen.
- That right-to-left names keep their places. The tests look for the marks that tell a browser so, and
  don't see where the letters are drawn.

Peeling, reigns and near champions are also compared with slow, plain versions, on generated histories
full of ties. So is the page itself, as a generated visitor sits people out, peels and winds back.
Imports are compared with a plain model too.

## The code

In site/src/, store.stet has what's saved, and shown.stet, explore.stet and replay.stet have what's
being looked at. The store tells explore.stet of each rename, so that it can follow who's sitting out.
scene/ draws the picture, and app.stet puts the other views round it. rules/proofs/ has the lemmas that
the rules' claims need, and the proof that names decide no terrace. A name that's put in a sentence goes
through `isolated`, in rules/direction.stet.

The page uses Stet's look, data table, undo, dialogs, toasts, tabs, menus, tooltips, combobox, uploads
and icons. It leaves out extra/zoomable, since the picture has to stay lined up with the ribbons and
the day slider beneath it, and widgets/shortcuts, since there are few commands and each has a button.
Events are chosen with a plain select, since 50 would be too many for tabs. An import's new events are a
list of fields, and not a data table. The performer to rename is chosen with a plain select, and not the
combobox, since it lists everyone and a phone has its own picker for it.
