import ./rivals { near_champions, rivalries }

test "the guest's one kick hides the greatest near champion" {
  attempts = sample.logbook.attempts
  expect attempts.count(one => one.performer == "Torleif Haugen") == 1
  closing = time.Date { year: 2027, month: 1, day: 1 }
  greatest = near_champions(rivalries(attempts, :highest, closing.day_number()))[0]
  expect (greatest.standing.performer, greatest.rival) == ("Ingrid Solheim", "Torleif Haugen")
}
