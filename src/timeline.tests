test "a span is two times in order, within a day" {
  expect parse_span("0-86400000") == Span { from: 0, to: max_duration }
  text = each("", "5", "5-", "-5", "5-5", "6-5", "1-2-3", "-1-2", "1.5-2", "0-86400001")
  expect parse_span(text) is none
}
