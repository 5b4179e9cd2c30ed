import test_tabs { css }
import ../helpers { club_of, open_club, small_club }

with test_tabs

test "each layer is drawn as a staircase" {
  tab = open_club(small_club())
  expect tab.count(css(".terrace")) == 3
  expect tab.attribute(css(".grid + .terrace .edge"), "d") == "M46 426H146V56H1046"
  expect tab.attribute(css(".grid + * + .terrace .edge"), "d") == "M246 241H746V56H1046"
  expect tab.attribute(css(".grid + * + * + .terrace .rock"), "d") == "M546 352H1046V470H546Z"
  expect tab.texts(css(".scores text")) == ["10", "12", "14", "16", "18", "20"]
  expect tab.texts(css(".dates text")) == ["Jan 2020", "Feb 2020", "Mar 2020", "Apr 2020"]
}

test "each attempt is drawn once, at its date and score" {
  tab = open_club(small_club())
  expect tab.count(css(".attempt")) == 5
  expect tab.attribute(css(`.attempt[transform="translate(246 241)"] circle`), "data-tip")
    == "Cy, 15 cm, Jan 21, 2020 · terrace 2"
}

test "the hat stands at the end of the highest stair" {
  tab = open_club(small_club())
  expect tab.attribute(css(".hat"), "transform") == "translate(1044 53)"
}

test "large scores that are close together can be read off the axis" {
  set_time_limit(120s)
  tab = open_club(club_of([("Ann", 0, 100_001), ("Bo", 1, 100_002)]))
  expect tab.texts(css(".scores text"))
    == ["100001.0", "100001.2", "100001.4", "100001.6", "100001.8", "100002.0"]
  edge = tab.bounding_box(css(".scene")).x
  expect tab.bounding_boxes(css(".scores text")).all(label => label.x >= edge)
}

test "after a peel, the ribbons name their terrace" {
  tab = open_club(small_club())
  tab.click("Peel a layer")
  expect tab.texts(css(".ribbon text")) == ["Terrace 2 · As it happened"]
  tab.click("Sit out Di")
  expect tab.texts(css(".ribbon text")) == ["Terrace 2 · As it happened", "Terrace 2 · Without Di"]
  tab.click("Put one back")
  expect tab.texts(css(".ribbon text")) == ["As it happened", "Without Di"]
}
