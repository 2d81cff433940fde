fn span(first: Letters, last: Letters) -> Span { Span { first, last } }

test "a span has every word that begins with its last letters, in either case" {
  expect span("A", "C").overlaps(each(span("ch", "D"), span("B", "B"), span(" c", "c")))
  expect not span("D", "F").overlaps(each(span("A", "c"), span("g", "H"), span("Þ", "Þ")))
  expect not span("S", "Sm").overlaps(span("Sn", "Sz"))
}

test "a span runs forward" {
  expect span("D", "b").is_backward()
  expect not span("Sn", "S").is_backward()
}

expect span("A ", "Bl").label() == "A–Bl" and span("Q", "q").label() == "Q"
