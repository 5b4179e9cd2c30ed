// Names in Hebrew and Arabic. A browser draws a run of such names from the right, with the commas
// and figures among them, unless each is in a <bdi> or between U+2068 and U+2069.
import test_tabs { css }
import ./helpers { download, january_club, open_club }

with test_tabs

const avi = "אבי"
const dana = "דנה"
const moshe = "משה"

fn apart(name: Str) -> Text { "\u{2068}{name}\u{2069}" }

test "the rival and the near champion keep their places, and their names are saved as they are" {
  set_time_limit(120s)
  tab = open_club(january_club([(avi, 0, 200), (dana, 10, 210), (moshe, 20, 205)]))
  story = "Without {apart(dana)}, {apart(moshe)} would have reigned for 10 days instead of none."
  expect tab.texts(css(".teaser p, .near:first-child .story")) == [story, story]
  expect tab.texts(css(".verdict")) == [
    "The longest of all. Without {apart(dana)}, {apart(avi)} would have reigned for 20 days instead of 10.",
  ]
  file = download(tab)
  expect file.lines()[1..].map(line => Text(line.split(',').list()[1])) == [avi, dana, moshe]
}
