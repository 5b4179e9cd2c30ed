import test_tabs { role }
import ./helpers { open_club, rows }
import ./rules/examples { club_of, small_club }

test "the table lists the stairs of the terrace that's on top" with test_tabs {
  tab = open_club(small_club())
  tab.click(role(:tab, "Stairs"))
  expect rows(tab, 5) == [
    "Ann | 10 cm | Jan 1, 2020 | Jan 11, 2020 | 10",
    "Bo | 20 cm | Jan 11, 2020 | Still stands | 89",
  ]
  tab.click("Peel a layer")
  expect rows(tab, 5) == [
    "Cy | 15 cm | Jan 21, 2020 | Mar 11, 2020 | 50",
    "Di | 20 cm | Mar 11, 2020 | Still stands | 29",
  ]
}

test "the last of many stairs and rivals can be reached" with test_tabs {
  tab = open_club(club_of(List.filled_by(26, i => ("Dancer {i}", i, i))))
  tab.click("Next page")
  expect rows(tab, 1) == ["Dancer 24"]
  tab.click(role(:tab, "Stairs"))
  tab.click("Next page")
  expect rows(tab, 1) == ["Dancer 25"]
}
