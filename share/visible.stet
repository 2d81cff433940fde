// An invisible character makes two names, or two stretches' letters, differ though they look the
// same. This isn't in their types, since those that an earlier release saved have to load.
import unicode

// This skips what `unicode.name_key` ignores at either end.
pub fn has_invisible(text: Str) -> Bool {
  unicode.trim(text).chars.any(it => {
    unicode.category(it) is :control or unicode.is_default_ignorable(it)
  })
}
