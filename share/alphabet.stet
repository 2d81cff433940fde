// Stretches of the alphabet. Languages order their letters differently, so these are compared by
// their lower-case code points, which puts å, é and þ after z.
import unicode { name_key }

pub type Letters = Text where not it.is_blank() and it.char_count() <= 30, "Enter up to 30 letters."

// This includes every word that begins with `last`, so A–C has "czar".
pub data Span { first: Letters, last: Letters }

pub fn Span.sort_key(self) -> Text { name_key(@first) }

pub fn Span.label(self) -> Text {
  (first, last) = (unicode.trim(@first), unicode.trim(@last))
  if name_key(first) == name_key(last) { "{first}" } else { "{first}–{last}" }
}

fn Span.ends_before(self, other: Span) -> Bool {
  (end, start) = (name_key(@last), name_key(other.first))
  end < start and not start.starts_with(end)
}

pub fn Span.is_backward(self) -> Bool { @ends_before(self) }

pub fn Span.overlaps(self, other: Span) -> Bool {
  not @ends_before(other) and not other.ends_before(self)
}

// A–C contains B–Cm, but A–Cm doesn't contain B–C, which has "czar".
pub fn Span.contains(self, part: Span) -> Bool {
  (end, part_end) = (name_key(@last), name_key(part.last))
  name_key(@first) <= name_key(part.first)
    and (part_end.starts_with(end) or (part_end < end and not end.starts_with(part_end)))
}
