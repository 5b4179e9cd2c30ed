// Where days and scores fall in the picture. The better score is always the higher one.
import time { DayNumber }
import ../rules/attempt { Attempt, Goal, Score }
import ../rules/reigns { Stair }

pub const left_margin = 46.0
const right_margin = 18.0
const sky = 56.0
const foothills = 44.0

pub data Frame {
  width: F64,
  height: F64,
  first_day: DayNumber,
  last_day: DayNumber,
  worst: F64,
  best: F64,
}

pub data Tick { at: F64, label: Text }
pub data Bar { x: F64, y: F64, width: F64, height: F64 }

// Where a bar can be pointed at, which is more than is drawn.
pub fn Bar.reach(self) -> Bar { Bar { ..self, y: @y - 6.0, height: @height + 9.0 } }

pub fn Bar.has(self, x: F64, y: F64) -> Bool { @x <= x <= @x + @width and @y <= y <= @y + @height }

// Fits the attempts into a picture that ends on the closing day.
pub fn Frame.around(attempts: [Attempt], goal: Goal, closing: DayNumber, width: F64) -> Frame {
  scores = attempts.map(attempt => as_float(attempt.score))
  (low, high) = (scores.min() else 0.0, scores.max() else 0.0)

  // If every score is the same, that one goes halfway up.
  slack = if low == high { max(1.0, low.abs() / 100.0) } else { 0.0 }
  Frame {
    width,
    height: (width * 0.5).clamp(330.0, 470.0).round(),
    first_day: attempts.map(attempt => attempt.day()).min() else closing,
    last_day: closing,
    worst: if goal == :highest { low - slack } else { high + slack },
    best: if goal == :highest { high + slack } else { low - slack },
  }
}

pub fn Frame.right(self) -> F64 { @width - right_margin }

// The left edge of a day. The closing day has its width too, so that a record set on it shows.
pub fn Frame.x(self, day: Int) -> F64 {
  share = F64(day - @first_day) / F64(@last_day + 1 - @first_day)
  to_tenths(left_margin + share * (@right() - left_margin))
}

pub fn Frame.y(self, score: Score) -> F64 { @level(as_float(score)) }

fn Frame.level(self, score: F64) -> F64 {
  to_tenths(sky + (@best - score) / (@best - @worst) * (@height - sky - foothills))
}

// Where a stair's tread starts and ends.
pub fn Frame.span(self, stair: Stair) -> (F64, F64) {
  (@x(stair.attempt.day()), @x(if stair.is_beaten { stair.until } else { stair.until + 1 }))
}

// The bar that's drawn along a stair, which is wide enough to see however short the reign.
pub fn Frame.tread(self, stair: Stair) -> Bar {
  (from, to) = @span(stair)
  Bar { x: from, y: @y(stair.attempt.score) - 3.0, width: max(to - from, 3.0), height: 6.0 }
}

// An SVG path along the treads and risers.
pub fn Frame.outline(self, stairs: [Stair]) -> Text {
  var path = ""
  for stair in stairs {
    ((from, to), y) = (@span(stair), @y(stair.attempt.score))
    path.add(if path.is_empty() { "M{from} {y}H{to}" } else { "V{y}H{to}" })
  }

  path
}

// An SVG path round all the rock beneath a staircase.
pub fn Frame.rock(self, stairs: [Stair]) -> Text {
  first = stairs.first() else return ""
  "{@outline(stairs)}V{@height}H{@span(first).0}Z"
}

// Round scores, at steps of 1, 2 or 5 times a power of ten.
pub fn Frame.score_ticks(self) -> List<Tick> {
  (low, high) = (min(@worst, @best), max(@worst, @best))
  var step = 0.001, growths = 0
  while (high - low) / step > 6.0 {
    step *= if growths % 3 == 1 { 2.5 } else { 2.0 }
    growths += 1
  }

  first = (low / step).ceil()
  scores =
    List.filled_by(7, i => (first + F64(i)) * step).filter(score => score <= high + step / 100.0)
  scores.map(score => Tick {
    at: @level(score),
    label: short_number(score, max(0, 3 - growths / 3)),
  })
}

// The starts of years, of months or of days, whichever there's room for.
pub fn Frame.date_ticks(self) -> List<Tick> {
  room = (@width / 80.0).to_int_clamped(2, 20)
  (first, last) = (time.Date.from_day_number(@first_day), time.Date.from_day_number(@last_day))
  days = @last_day + 1 - @first_day
  marks = if days > 900 {
    List
      .filled_by(last.year + 1 - first.year, i => first.year + i)
      .filter_map(year => (try time.Date.of(year, 1, 1), "{year}"))
  } else if days > 70 {
    first.year_month()
      .through(last.year_month())
      .map(month => (month.first_day(), "{month_name(month.month)} {month.year}"))
  } else {
    first.through(last).map(date => (date, "{month_name(date.month)} {date.day}"))
  }

  ticks = marks
    .filter(((date, _)) => date >= first)
    .map(((date, label)) => Tick { at: @x(date.day_number()), label })
  ticks.chunks(max(1, ticks.size.ceil_div(room))).map(group => group[0])
}

fn month_name(month: time.Month) -> Str { time.month_names[month - 1].first_bytes(3) }

// The margin has room for about five digits.
fn short_number(number: F64, places: Int) -> Text {
  in_full = number.to_fixed(places)
  if with_letter(number) is some(short) and short.size < in_full.size { short } else { in_full }
}

fn with_letter(number: F64) -> Text? {
  if number.abs() >= 1e9 { return "{number / 1e9}B" }
  if number.abs() >= 1e6 { return "{number / 1e6}M" }
  if number.abs() >= 1e5 { return "{number / 1e3}K" }
  none
}

fn as_float(score: Score) -> F64 { F64(score.units) / 1000.0 }

fn to_tenths(pixels: F64) -> F64 { (pixels * 10.0).round() / 10.0 }
