# The Staircase of Records

A web page that raises a club's records out of a mist of attempts, and finds the near champions who
were hidden by one great result. It opens on a made-up folk dance club's hat kicks, but any dated
scores will do. It's written in Stet, whose pages are experimental, and has only been tried in Chromium.

    stet run --watch    # serves the page, and needs Node 22.15 or later
    stet test           # runs the tests, some of them in Chromium
    stet prove          # proves the claims
    stet release        # writes the site to site/dist

## Using it

- **Sit a champion out,** in the standings or by clicking their stair, to see the staircase beneath.
- **Peel a layer** lifts off all the records at once. **Raise the mountain** turns the rest of the
  mist into terraces. Point at a dot or a stair to see whose it is.
- **The play button** replays history, and its slider goes to any day.
- **The near champions** and **Rivals** say who would have reigned without whom.
- **Add an attempt,** or use **Your own scores** to start a club, import rows of date, performer and
  score, or download them as CSV. Correct or delete an attempt in **Logbook**.

One club is saved, in the browser only. Undo lasts until a reload, or until another tab changes the club.

## Where the brief was silent

These are decisions that the owner may want to change.

- Attempts on one day count in their order of entry. So a record can reign for 0 days, as does one
  that's set on the closing date.
- "Reigned longest" adds up all of a performer's reigns. If two are level, the one who gains more
  from the rival's absence is named, and then the one who held a record first.
- Sitting out removes all of one performer's attempts. Peeling removes one layer, whoever holds it.
- A near champion lost more days to one rival than they really held the record for.
- The closing date is today until one is chosen. A later attempt has a layer and is in the logbook,
  but isn't drawn or counted.
- The picture, the standings and Stairs follow the day slider, the peeling and who's sitting out. The
  near champions, Rivals and Logbook always start from what really happened.
- A club can have the lowest score win. Scores are exact, with up to three decimals.
- Names that differ only in case or spacing are one performer.
- An import takes every row or none, and its dates are written like 2024-05-17.
- A logbook holds up to 3,000 attempts. A full one took two or three seconds to draw without a GPU,
  and its replay is jerky. The worst case that was tried, 3,000 different champions, took 25 seconds.

## The rules, and what's proved

The rules are in site/src/rules/. These are proved for every input, for calls that return.

- **A record strictly beats everything earlier.** An attempt is in the first layer in which it beats
  every earlier attempt that's left. One that ties an earlier score always lands beneath it.
- **Every attempt is in exactly one layer,** and is there once.
- **Reigns are whole days, and stop at the closing date.** Each stair lasts until the next one, and
  together they add up to the days from the first record to the closing date.
- **The standings** list the holders and nobody else, with the sum of their reigns, longest first.
- **The longest reign without one rival** is at least as long as anyone's with any one champion left out.
- **The logbook** takes all of a batch or none of it, and adding, correcting or deleting an attempt
  loses no other.

These are only tested.

- That leaving out someone who was never champion changes no record.
- That the list of near champions is complete and in order, and how level reigns are ranked.
- That an entry is stored as it was typed, and that a deleted one goes.
- Matching names, reading and writing CSV, saving, undo, and two tabs at once.
- All that the page draws and says. Page tests read back its figures, tables and SVG paths, and
  compare them with answers that were worked out by hand.

Peeling and reigns are also compared with slow, plain versions, on generated histories full of ties.

## The code

In site/src/, store.stet has what's saved, and explore.stet and replay.stet have what's being looked
at. scene/ draws the picture, and app.stet puts the other views round it.

The page uses Stet's look, data table, undo, dialogs, toasts, tabs, menus, tooltips, combobox, uploads
and icons. It leaves out extra/zoomable, since the picture has to stay lined up with the ribbons and
the day slider beneath it, and widgets/shortcuts, since there are few commands and each has a button.
