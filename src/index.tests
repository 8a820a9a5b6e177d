import ./helpers { about, family_questions, hour, journal_of, story_on }
import ./question { Question }
import ./subject { Subject }

test "each sitting has its own section, timed by its own recording" {
  war = family_questions()[1]
  log = journal_of([
    (0s, :declined([Subject("money")])),
    (10m, :started(hour)),
    (11m, :asked(war)),
    (12m + 5s, :good_moment),
    (13m, :paused),
    (20m, :refused(war.subjects())),
    (30m, :resumed),
    (90m, :ended),
    (24h, :reopened(Subject("money"))),
    (25h, :started(hour)),
    (25h + 7s, :reopened(Subject("Josef"))),
    (25h + 9s, :asked(Question { ..about("Why"), topics: [] })),
  ])
  expect render(log, Zone.new_utc()) == """
    Interview index. Times are on the recording, with pauses left out.

    Sitting 1, 1970-01-01 00:10 UTC
    0:00:00  Start
    0:01:00  Question  war? [1944–1945, war, Josef]
    0:02:05  * Good moment
    0:03:00  Pause
    0:03:00  Declined  war, Josef
    1:03:00  End

    Sitting 2, 1970-01-02 01:00 UTC
    0:00:00  Start
    0:00:07  Reopened  Josef
    0:00:09  Question  Why?

    """
}

expect timestamp(1h - 1us) == "0:59:59"
expect timestamp(100h + 1s) == "100:00:01"

test "a timestamp reads back as its whole seconds" (ms: u32) {
  parts = timestamp(1ms * Int(ms)).split(':').filter_map(part => part.to_int())
  expect parts[0] * 3600 + parts[1] * 60 + parts[2] == ms / 1000 and parts[1] < 60 and parts[2] < 60
}

test "what's marked after a sitting was closed later isn't on its recording" {
  log = journal_of([
    (0s, :started(hour)),
    (1m, :paused),
    (1m, :end_not_marked),
    (24h, :declined([Subject("money")])),
  ])
  expect render(log, Zone.new_utc()).ends_with("0:01:00  Pause\n0:01:00  End not marked\n")
}

test "a description rewords its story's line, even from a later sitting, and adds none" {
  log = journal_of([
    (0s, :started(hour)),
    (1m, :own_story),
    (2m, :own_story),
    (2m, :described(1, story_on("The storm", ["rain"]), [])),
    (3m, :ended),
    (24h, :started(hour)),
    (24h, :described(1, story_on("The flood", ["the river"]), [])),
  ])
  expect render(log, Zone.new_utc()).lines().filter(line => line.starts_with("0:")) == [
    "0:00:00  Start",
    "0:01:00  Story  The flood [the river]",
    "0:02:00  Story  (untitled)",
    "0:03:00  End",
    "0:00:00  Start",
  ]
}
