// Figures in words, for both the screens and the server's refusals.
import time { YearMonth }

pub fn month_name(month: YearMonth) -> Text { "{time.month_names[month.month - 1]} {month.year}" }

pub fn lines(count: Int) -> Text { count.with_noun("line", "lines") }

pub fn entries(count: Int) -> Text { count.with_noun("entry", "entries") }

expect month_name(YearMonth { year: 2027, month: 1 }) == "January 2027"
expect lines(1_200) == "1,200 lines" and entries(1) == "1 entry"
