// Stretches of the alphabet. Languages order their letters differently, so these are compared by
// their lower-case code points, which puts å, é and þ after z.
import unicode { name_key }
import ./visible

pub type Letters = Text where not it.is_blank() and it.char_count() <= 30, "Enter up to 30 letters."

// This includes every word that begins with `last`, so A–C has "czar".
pub data Span { first: Letters, last: Letters }

pub fn Span.sort_key(self) -> Text { name_key(@first) }

pub fn Span.label(self) -> Text {
  (first, last) = (unicode.trim(@first), unicode.trim(@last))
  if name_key(first) == name_key(last) { "{first}" } else { "{first}–{last}" }
}

fn Span.ends_before(self, other: Span) -> Bool {
  (end, start) = (name_key(@last), name_key(other.first))
  end < start and not start.starts_with(end)
}

pub fn Span.has_invisible(self) -> Bool {
  visible.has_invisible(@first) or visible.has_invisible(@last)
}

pub fn Span.is_backward(self) -> Bool { @ends_before(self) }

pub fn Span.overlaps(self, other: Span) -> Bool {
  not @ends_before(other) and not other.ends_before(self)
}

// A–C contains B–Cm, but A–Cm doesn't contain B–C, which has "czar".
pub fn Span.contains(self, part: Span) -> Bool {
  (end, part_end) = (name_key(@last), name_key(part.last))
  name_key(@first) <= name_key(part.first)
    and (part_end.starts_with(end) or (part_end < end and not end.starts_with(part_end)))
}

// These two say why a stretch can't have these letters, in a plan or by a split.
pub fn Span.invisible_fault(self) -> Text? {
  if not @has_invisible() { return none }
  "There's an invisible character in these letters. Type them again."
}

pub fn Span.backward_fault(self) -> Text? {
  if @is_backward() { "“{@last}” comes before “{@first}”." } else { none }
}

// Whether a word is among the span's, given the word's `name_key`.
spec fn Span.has(self, word: Str) -> Bool {
  name_key(@first) <= word and (word <= name_key(@last) or word.starts_with(name_key(@last)))
}

// The rules only compare spans, so these say what that means for a dictionary's words.
pub proof fn spans_apart_share_no_word(a: Span, b: Span, word: Str) {
  claim if a.has(word) and b.has(word) { a.overlaps(b) }
}

pub proof fn a_part_has_no_new_word(whole: Span, part: Span, word: Str) {
  claim if whole.contains(part) and part.has(word) { whole.has(word) }
}
