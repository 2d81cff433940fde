fn span(first: Letters, last: Letters) -> Span { Span { first, last } }

test "a span has every word that begins with its last letters, in either case" {
  expect span("A", "C").overlaps(each(span("ch", "D"), span("B", "B"), span(" c", "c")))
  expect not span("D", "F").overlaps(each(span("A", "c"), span("g", "H"), span("Þ", "Þ")))
  expect not span("S", "Sm").overlaps(span("Sn", "Sz"))
}

test "the same letters overlap, however they were typed or pasted" {
  expect span("Α", "ΑΣ").overlaps(each(span("ΑΣΤ", "Β"), span("ασ", "β")))
  expect span("É", "É").overlaps(span("E\u{301}", "E\u{301}"))
  expect span("A", "C").overlaps(span("\u{a0}B", "\u{a0}B"))
  expect span("A", "Ch").overlaps(span("C\u{a0}", "D"))
  expect span("\u{a0}A", "Bl\u{a0}").label() == "A–Bl"
  expect not span("E", "E").overlaps(span("E\u{301}", "É"))
}

test "a span runs forward" {
  expect span("D", "b").is_backward()
  expect not span("Sn", "S").is_backward()
}

expect span("A ", "Bl").label() == "A–Bl" and span("Q", "q").label() == "Q"

// Every text of up to `size` letters from a, b and c.
fn words(size: Int) -> List<Letters> {
  letters: List<Letters> = ["a", "b", "c"]
  if size == 1 { return letters }
  letters + words(size - 1).flat_map(word => letters.map(it => Letters("{word}{it}")))
}

test "spans contain and overlap each other just as their lists of words do" {
  // The words go on past the spans' own letters, as a dictionary's would.
  dictionary = words(2).flat_map(it => [Text(it), "{it}0", "{it}z"])
  spans = words(2).flat_map(a => words(2).map(b => span(a, b))).filter(it => not it.is_backward())
  lists = spans.map(it => dictionary.filter(word => {
    it.first <= word and (word <= it.last or word.starts_with(it.last))
  }))

  for i, whole in spans {
    for j, part in spans {
      expect whole.contains(part) == lists[j].all(it => lists[i].has(it))
      expect whole.overlaps(part) == lists[j].any(it => lists[i].has(it))
    }
  }
}
