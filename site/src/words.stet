// How figures, names and lists are written on the page.
import locale
import time
import ./rules/attempt { Attempt, Score }
import ./rules/names { looks_blank }
import ./rules/right_to_left { isolated }

pub fn days(count: Int) -> Text {
  "{count.with_commas()} {if count == 1 { "day" } else { "days" }}"
}

pub fn date(day: time.DayNumber) -> Text { locale.date(time.Date.from_day_number(day)) }

pub fn score(amount: Score, unit: Str) -> Text {
  if unit.is_empty() { locale.number(amount) } else { "{locale.number(amount)} {isolated(unit)}" }
}

pub fn describe(attempt: Attempt, unit: Str) -> Text {
  "{isolated(attempt.performer)}, {score(attempt.score, unit)}, {locale.date(attempt.date)}"
}

pub fn signed(count: Int) -> Text {
  "{if count < 0 { "−" } else { "+" }}{count.abs().with_commas()}"
}

// Names one or two people, and counts any more.
pub fn people(names: [Text]) -> Text {
  if names.size <= 2 { return names.map(name => isolated(name)).join(" and ") }
  "{isolated(names[0])} and {names.size - 1} others"
}

pub fn possessive(name: Str) -> Text {
  "{isolated(name)}{if name.ends_with("s") { "’" } else { "’s" }}"
}

pub fn list(items: [Text]) -> Text {
  if items.size < 2 { return items.join("") }
  "{items[..items.size - 1].join(", ")} and {items[items.size - 1]}"
}

// Says why `read_name` refused a name. Each form asks for a missing one in its own words.
pub fn name_problem(typed: Str, if_blank: Str) -> Text {
  if looks_blank(typed) { if_blank } else { "That name is too long." }
}
