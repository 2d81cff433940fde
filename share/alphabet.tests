fn span(first: Letters, last: Letters) -> Span { Span { first, last } }

test "a span has every word that begins with its last letters, in either case" {
  expect span("A", "C").overlaps(each(span("ch", "D"), span("B", "B"), span(" c", "c")))
  expect not span("D", "F").overlaps(each(span("A", "c"), span("g", "H"), span("Þ", "Þ")))
  expect not span("S", "Sm").overlaps(span("Sn", "Sz"))
}

test "the same letters overlap, however they were typed or pasted" {
  expect span("Α", "ΑΣ").overlaps(each(span("ΑΣΤ", "Β"), span("ασ", "β")))
  expect span("É", "É").overlaps(span("E\u{301}", "E\u{301}"))
  expect span("A", "C").overlaps(span("\u{a0}B", "\u{a0}B"))
  expect span("A", "Ch").overlaps(span("C\u{a0}", "D"))
  expect span("\u{a0}A", "Bl\u{a0}").label() == "A–Bl"
  expect not span("E", "E").overlaps(span("E\u{301}", "É"))
}

test "a span runs forward" {
  expect span("D", "b").is_backward()
  expect not span("Sn", "S").is_backward()
}

expect span("A ", "Bl").label() == "A–Bl" and span("Q", "q").label() == "Q"
