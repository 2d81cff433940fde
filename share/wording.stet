// Figures in words, for both the screens and the server's refusals.
import time { YearMonth }

pub fn month_name(month: YearMonth) -> Text { "{time.month_names[month.month - 1]} {month.year}" }

// To the minute. It's in UTC, so that a screen and a refusal give the same time.
pub fn moment(at: Moment) -> Text {
  (day, clock) = (time.date(at), time.time_of_day(at))
  "{day.day} {month_name(day.year_month())}, {clock.hour.zero_pad(2)}:{clock.minute.zero_pad(2)} UTC"
}

pub fn wait(stretch: Str, end: Moment) -> Text {
  "{stretch} was taken from its editor, so it can give nothing until {moment(end)}."
}

pub fn report_first(month: YearMonth) -> Text {
  "Hand in your report for {month_name(month)} before you give lines."
}

pub fn only_spare(spare: Int) -> Text {
  "You have {lines(spare)} to spare. The rest are used, or reserved for unwritten entries."
}

pub fn lines(count: Int) -> Text { count.with_noun("line", "lines") }

pub fn entries(count: Int) -> Text { count.with_noun("entry", "entries") }

// To the nearest tenth of a page.
pub fn pages(count: Int, lines_per_page: Int) -> Text {
  "{tenths((count * 20 + lines_per_page) / (lines_per_page * 2))} pages"
}

pub fn tenths(count: Int) -> Text { "{(count / 10).with_commas()}.{count % 10}" }

// An average length, which there may be no entries to give.
pub fn length(average: Int?) -> Text { average.map(it => tenths(it)) else "–" }

pub fn overrun(count: Int) -> Text {
  if count == 0 { return "An exact fit" }
  "{lines(count.abs())} {if count > 0 { "over" } else { "under" }}"
}

pub fn no_pace(entry_count: Int, line_count: Int) -> Text {
  (have, are) = if entry_count == 1 { ("has", "is") } else { ("have", "are") }
  "{entries(entry_count)} {have} no pace yet and {are} taken to fill {lines(line_count)}."
}

pub fn left_out(count: Int) -> Text {
  "These figures leave out {lines(count)} used but not yet accepted."
}

expect no_pace(1, 4) == "1 entry has no pace yet and is taken to fill 4 lines."
expect overrun(1) == "1 line over" and overrun(-20) == "20 lines under" and length(none) == "–"
expect pages(200, 120) == "1.7 pages" and tenths(12_340) == "1,234.0"
expect month_name(YearMonth { year: 2027, month: 1 }) == "January 2027"
expect moment(Moment.epoch() + 9h + 5m) == "1 January 1970, 09:05 UTC"
expect lines(1_200) == "1,200 lines" and entries(1) == "1 entry"
