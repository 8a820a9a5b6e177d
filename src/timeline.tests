import ./helpers { about, answers, dated }

fn stretch(first: Year, last: Year, stories: Int) -> Stretch {
  Stretch { years: Years { first, last }, stories }
}

test "stories split her life into stretches" {
  life = Timeline([dated(1940, 1990)], answers([dated(1952, 1960), dated(1945, 1952)]))
  expect life.stretches == [
    stretch(1940, 1944, 0),
    stretch(1945, 1951, 1),
    stretch(1952, 1952, 2),
    stretch(1953, 1960, 1),
    stretch(1961, 1990, 0),
  ]
  expect life.thinnest(Years { first: 1944, last: 1960 }) == stretch(1940, 1944, 0)
  expect life.thinnest(Years { first: 1944, last: 1961 }) == stretch(1961, 1990, 0)
  expect life.thinnest(Years { first: 1952, last: 1952 }) == stretch(1952, 1952, 2)
}

test "a story counts even if its question has left the file" {
  life = Timeline([dated(1950, 1951)], answers([dated(1940, 1941)]))
  expect life.span() == Years { first: 1940, last: 1951 }
}

expect Timeline([about("songs")], answers([about("songs")])).span() is none

type NearYear = Int where 1950 <= it <= 1960

test "each year has the count of the stories that take it in" (ends: List<(NearYear, NearYear)>) {
  told = answers(ends.map(((a, b)) => dated(min(a, b), max(a, b))))
  life = Timeline([dated(1950, 1960)], told)
  for year in 1950..=1960 {
    expect life.thinnest(Years { first: year, last: year }).stories
      == ends.count(((a, b)) => (a - year) * (b - year) <= 0)
  }
}
