// What a chief editor decides about a volume. A form shows the message that follows each `where`.
import time { YearMonth }
import ./alphabet { Span }

// These limits are several times the size of the largest dictionary in print.
pub type Lines = Int where 1 <= it <= 10_000_000, "Enter from 1 to 10,000,000 lines."
pub type Entries = Int where 1 <= it <= 1_000_000, "Enter from 1 to 1,000,000 entries."

pub type Title = Text
  where not it.is_blank() and it.char_count() <= 100, "Enter a title of up to 100 characters."

pub data VolumeTerms {
  title: Title,
  total: Lines,
  minimum: Lines,  // reserved for each unwritten entry
  lines_per_page: Lines,
  first_month: YearMonth,  // the earliest that can be reported
}

pub data StretchTerms { span: Span, editor_id: Text, entries: Entries, lines: Lines }
