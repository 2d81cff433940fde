// The values that people enter. A form shows the message that follows each `where`.
import time { YearMonth }
import ./alphabet { Span }

// These limits are several times the size of the largest dictionary in print.
pub type Lines = Int where 1 <= it <= 10_000_000, "Enter from 1 to 10,000,000 lines."
pub type Entries = Int where 1 <= it <= 1_000_000, "Enter from 1 to 1,000,000 entries."

pub type Title = Text
  where not it.is_blank() and it.char_count() <= 100, "Enter a title of up to 100 characters."

pub data VolumeTerms {
  title: Title,
  total: Lines,
  minimum: Lines,  // reserved for each unwritten entry
  lines_per_page: Lines,
  first_month: YearMonth,  // the earliest that can be reported
}

// The terms that can still be corrected once a volume is open.
pub data Heading { title: Title, first_month: YearMonth }

pub fn VolumeTerms.heading(self) -> Heading {
  claim result.title == @title and result.first_month == @first_month

  Heading { title: @title, first_month: @first_month }
}

pub data StretchTerms { span: Span, editor_id: Text, entries: Entries, lines: Lines }

pub type Count = Int where 0 <= it <= 10_000_000, "Enter a whole number from 0 to 10,000,000."

pub type Note = Text where it.char_count() <= 1_000, "Keep this to 1,000 characters."

// One month's work: the entries finished, and the lines used.
pub data Figures { entries: Count, lines: Count }
