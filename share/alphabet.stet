// Stretches of the alphabet. Languages order their letters differently, so these are compared by
// their lower-case code points, which puts å, é and þ after z.
import unicode

pub type Letters = Text where not it.is_blank() and it.char_count() <= 30, "Enter up to 30 letters."

// This includes every word that begins with `last`, so A–C has "czar".
pub data Span { first: Letters, last: Letters }

fn folded(letters: Str) -> Text { unicode.lower(letters.trim()) }

pub fn Span.sort_key(self) -> Text { folded(@first) }

pub fn Span.label(self) -> Text {
  if folded(@first) == folded(@last) { "{@first.trim()}" } else { "{@first.trim()}–{@last.trim()}" }
}

fn Span.ends_before(self, other: Span) -> Bool {
  (end, start) = (folded(@last), folded(other.first))
  end < start and not start.starts_with(end)
}

pub fn Span.is_backward(self) -> Bool { @ends_before(self) }

pub fn Span.overlaps(self, other: Span) -> Bool {
  not @ends_before(other) and not other.ends_before(self)
}
