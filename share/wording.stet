// Figures in words, for both the screens and the server's refusals.
import time { YearMonth }

pub fn month_name(month: YearMonth) -> Text { "{time.month_names[month.month - 1]} {month.year}" }

pub fn lines(count: Int) -> Text { count.with_noun("line", "lines") }

pub fn entries(count: Int) -> Text { count.with_noun("entry", "entries") }

// To the nearest tenth of a page.
pub fn pages(count: Int, lines_per_page: Int) -> Text {
  "{tenths((count * 20 + lines_per_page) / (lines_per_page * 2))} pages"
}

pub fn tenths(count: Int) -> Text { "{(count / 10).with_commas()}.{count % 10}" }

// An average length, which there may be no entries to give.
pub fn length(average: Int?) -> Text { average.map(it => tenths(it)) else "–" }

pub fn overrun(count: Int) -> Text {
  if count == 0 { return "An exact fit" }
  "{lines(count.abs())} {if count > 0 { "over" } else { "under" }}"
}

expect overrun(1) == "1 line over" and overrun(-20) == "20 lines under" and length(none) == "–"
expect pages(200, 120) == "1.7 pages" and tenths(12_340) == "1,234.0"
expect month_name(YearMonth { year: 2027, month: 1 }) == "January 2027"
expect lines(1_200) == "1,200 lines" and entries(1) == "1 entry"
