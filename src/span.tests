import ./state { march }

test "a span's answers agree with its list of days" {
  (span, day) = (Span { first: march(3), until: march(6) }, march(each(1..=8)))
  days = span.days()
  expect days == [march(3), march(4), march(5)]
  expect span.has(day) == days.has(day)
  expect span.overlaps(Span { first: day, until: day_after(day) }) == days.has(day)
  expect (span.part_before(day)?.days() else []) == days.filter(it => it < day)
}
