import test_tabs { css }
import ../helpers { open_club, small_club }

with test_tabs

test "each layer is drawn as a staircase" {
  tab = open_club(small_club())
  expect tab.count(css(".terrace")) == 3
  expect tab.attribute(css(".grid + .terrace .edge"), "d") == "M46 426H146V56H1046"
  expect tab.attribute(css(".grid + * + .terrace .edge"), "d") == "M246 241H746V56H1046"
  expect tab.attribute(css(".grid + * + * + .terrace .rock"), "d") == "M546 352H1046V470H546Z"
  expect tab.texts(css(".scores text")) == ["10", "12", "14", "16", "18", "20"]
  expect tab.texts(css(".dates text")) == ["Jan 2020", "Feb 2020", "Mar 2020", "Apr 2020"]
}

test "each attempt is drawn once, at its date and score" {
  tab = open_club(small_club())
  expect tab.count(css(".attempt")) == 5
  expect tab.attribute(css(`.attempt[transform="translate(246 241)"] circle`), "data-tip")
    == "Cy, 15 cm, Jan 21, 2020 · terrace 2"
}

test "the hat stands at the end of the highest stair" {
  tab = open_club(small_club())
  expect tab.attribute(css(".hat"), "transform") == "translate(1044 53)"
}
