import ./helpers { at, hour, journal_of }

test "the recording's time stands still in a pause, and starts again in each sitting" {
  log = journal_of([
    (5m, :started(hour)),
    (7m, :paused),
    (27m, :resumed),
    (28m + 1ms, :good_moment),
    (29m, :paused),
    (40m, :ended),
    (24h, :started(hour)),
    (25h, :good_moment),
  ])
  expect log.entries.map(entry => entry.position) == [0s, 2m, 2m, 3m + 1ms, 4m, 4m, 0s, 1h]
}

test "a moment that isn't on the recording can't be marked" {
  var log = Journal.new()
  expect not log.add(:good_moment, at(0s))
  log = journal_of([(0s, :started(hour)), (1m, :paused)])
  expect not log.add(each(:good_moment, :own_story, :paused, :started(hour)), at(2m))
  expect log.entries.size == 2
}

test "an event can share its time with the last one, but can't come before it" {
  var log = journal_of([(1m, :started(hour))])
  expect log.add(:good_moment, at(1m))
  expect not log.add(:good_moment, at(59s))
}

test "a sitting can have an earlier date than the last one, and is timed from its own start" {
  log = journal_of([(48h, :started(hour)), (49h, :ended), (24h, :started(hour))])
  expect log.position(at(24h + 1m)) == 1m
}

test "a subject stays declined in later sittings, until that very subject is reopened" {
  var log = journal_of([
    (0s, :started(hour)),
    (1m, :refused([Subject("the war"), Subject("Josef")])),
    (2m, :ended),
    (24h, :started(hour)),
  ])
  expect log.is_declined(Subject("The War")) and log.is_declined(Subject("josef"))
  expect not log.is_declined(Subject("Anna"))
  expect log.add(:reopened(Subject("JOSEF")), at(25h))
  expect log.is_declined(Subject("the war")) and not log.is_declined(Subject("Josef"))
}

test "a subject can be declined off the record" {
  log = journal_of([
    (0s, :declined([Subject("money")])),
    (1m, :started(hour)),
    (2m, :paused),
    (3m, :declined([Subject("Anna")])),
  ])
  expect log.is_declined(Subject("money")) and log.is_declined(Subject("Anna"))
  expect log.recorder is :paused and log.position(at(9m)) == 1m
}

type Button = start | pause | resume | mark | stop

test "times agree with a tape that moves on each second that it's rolling" (
  steps: List<(u8, Button)>,
) {
  var log = Journal.new(), now = at(0s), tape = 0s, is_loaded = false, is_rolling = false
  for (seconds, button) in steps {
    for _ in 0..seconds {
      now += 1s
      if is_rolling { tape += 1s }
    }

    event: Event = match button {
      :start => :started(hour)
      :pause => :paused
      :resume => :resumed
      :mark => :good_moment
      :stop => :ended
    }

    match button {
      :start => if not is_loaded { (tape, is_loaded, is_rolling) = (0s, true, true) }
      :pause => is_rolling = false
      :resume => is_rolling = is_loaded
      :mark => {}
      :stop => (is_loaded, is_rolling) = (false, false)
    }

    if log.add(event, now) { expect log.entries.last()?.position == tape }
    expect log.position(now) == tape
  }
}
