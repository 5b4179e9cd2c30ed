// How figures are written on the page.
import locale
import time
import ./rules/attempt { Attempt, Score }

pub fn days(count: Int) -> Text {
  "{count.with_commas()} {if count == 1 { "day" } else { "days" }}"
}

pub fn date(day: time.DayNumber) -> Text { locale.date(time.Date.from_day_number(day)) }

pub fn score(amount: Score, unit: Str) -> Text {
  if unit.is_empty() { locale.number(amount) } else { "{locale.number(amount)} {unit}" }
}

pub fn describe(attempt: Attempt, unit: Str) -> Text {
  "{attempt.performer}, {score(attempt.score, unit)}, {locale.date(attempt.date)}"
}
