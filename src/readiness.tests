type Day = Int where 0 <= it < 40
type Length = Int where 1 <= it <= 40

test "the days to fill are counted as if each span were asked about each lost day" (
  drawn: List<(Day, Length)>,
  completed: Set<Day>,
) {
  spans = drawn.map(((after, length)) => Span { after, through: after + length })
  var expected = List<LostDay>(), complete = List<time.DayNumber>()
  for day in 0..80 {
    merchants = spans.count(span => span.after < day <= span.through)
    if completed.has(day) {
      complete.push(day)
    } else if merchants > 0 and completed.any(later => later > day) {
      expected.push(LostDay { day: Date.from_day_number(day), merchants })
    }
  }

  var cover = Cover {}
  for span in spans { cover.add(span) }
  expect cover.lost_days(complete) == expected.sorted_by(entry => (-entry.merchants, entry.day))
}
