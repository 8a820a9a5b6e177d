import ./helpers { answers, dated }

fn drawn(columns: Int, told: [question.Question], next: Years? = none) -> List<Text> {
  var frame = Frame.new((columns, 3))
  draw_years(edit frame, Timeline([dated(1940, 1969)], answers(told)), next)
  frame.text().split('\n').map(line => Text(copy line.trim_end()))
}

test "the strip shows the stories, the gaps and the next question" {
  expect drawn(30, [dated(1942, 1946), dated(1946, 1947)], Years { first: 1960, last: 1962 })
    == ["                    ▾▾▾", "··▄▄▄▄▆▄······················", "1940      1950      1960"]
}

test "a gap of one year shows at any width" {
  year = each(1941..1969)
  expect drawn(each(1, 7, 29, 45, 200), [dated(1940, year - 1), dated(year + 1, 1969)])[1]
    .contains("·")
}
