// A score as it's typed in a form, or written in a sheet.
import ./attempt { Score }

// A comma can be a decimal mark, except in a number such as 1,500, which could mean either.
pub fn read_score(text: Str) -> Score? {
  if text.cut(',').1?.size == 3 { return none }
  Score.read(text.replace(",", "."))
}

// In much of Europe, a spreadsheet would take 281.000 for 281 thousand.
pub fn plain_score(score: Score) -> Text {
  text = score.text()
  text.strip_suffix(".000") else (text.strip_suffix("00") else (text.strip_suffix("0") else text))
}
