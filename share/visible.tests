// The rules and the mutations both call `has_invisible`, so only these would notice a mistake.

// The control characters, and then Default_Ignorable_Code_Point as Unicode 17 lists it.
const listed: List<(u32, u32)> = [
  (0x0, 0x1f), (0x7f, 0x9f), (0xad, 0xad), (0x34f, 0x34f), (0x61c, 0x61c), (0x115f, 0x1160),
  (0x17b4, 0x17b5), (0x180b, 0x180f), (0x200b, 0x200f), (0x202a, 0x202e), (0x2060, 0x206f),
  (0x3164, 0x3164), (0xfe00, 0xfe0f), (0xfeff, 0xfeff), (0xffa0, 0xffa0), (0xfff0, 0xfff8),
  (0x1bca0, 0x1bca3), (0x1d173, 0x1d17a), (0xe0000, 0xe0fff),
]

test "of all characters, just the listed ones are invisible, unless they're ignored at an end" {
  set_time_limit(2m)
  for code in u32(0)..=0x10ffff {
    character = Char.of(code) else continue
    is_listed = listed.any(((first, last)) => first <= code <= last)
    expect has_invisible("a{character}b") == is_listed
    for text in ["{character}a", "a{character}"] {
      expect has_invisible(text) == (is_listed and unicode.name_key(text) != "a")
    }
  }
}
