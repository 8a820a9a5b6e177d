import ./helpers { about, answers, hour, journal_of }

test "a story runs from its question, and counts its good moments" {
  log = journal_of([
    (1m, :started(hour)),
    (2m, :asked(about("school"))),
    (3m, :good_moment),
    (4m, :asked(about("work"))),
    (5m, :good_moment),
    (6m, :declined(about("money").subjects())),
  ])
  progress = Progress.of(log)
  expect progress.current() == Story {
    description: Description.of(about("work")),
    origin: :asked(5),
    sitting: 1,
    start: 3m,
    good_moments: 1,
  }

  expect progress.told() == answers([about("school"), about("work")])
}

test "a question that she declined hasn't been told" {
  war = about("war", :difficult)
  log = journal_of([
    (0s, :started(hour)),
    (1m, :asked(about("school"))),
    (2m, :asked(war)),
    (3m, :refused(war.subjects())),
  ])
  progress = Progress.of(log)
  expect progress.told() == answers([about("school")])
  expect progress == Progress {
    sittings: 1,
    plan: hour,
    stories: progress.stories,
    declined_questions: answers([war]),
  }
}

test "only what was told outlasts a sitting" {
  log = journal_of([(0s, :started(hour)), (1m, :asked(about("school"))), (2m, :ended)])
  progress = Progress.of(log)
  expect progress.told() == answers([about("school")])
  expect progress == Progress { sittings: 1, stories: progress.stories }
}
